// Packs phrases into the toy's ROM, and reads them back.
//
//   4 bytes   "VBX1"
//   then      each phrase, as any name, a byte for each frame or blank, and a byte for its ending
//   4 bytes   the CRC-32 of all that came before, low byte first
//
// In a frame, the low six bits are the sound's position in `Sound`. The top two are 0 if the frame
// continues a syllable, or else 1, 2 or 3 to start a weak, stressed or emphatic one. In an ending,
// the low six bits are all set, and the top two are its position in `Ending`.
//
// A blank is the byte 0x7e. A name is in ASCII, and is followed by the byte 0x3e. No sound has the
// low six bits of those two. No character of a name is also an ending, so the endings alone divide
// a ROM into its phrases.
//
// A ROM has at least one phrase, and each is one that a line of text could give, as `Entry` says.
must not panic

import crc
import ./entries { Entry, Name, Slot, has_repeated_name, is_name }
import ./phrases { Ending, Frame, Stress }
import ./sounds { Sound }

pub const capacity = 4096

const magic = "VBX1"
const checksum_size = 4
const sound_codes = 64
const ending_code = sound_codes - 1
const blank_byte: u8 = 0x7e
const name_end: u8 = 0x3e

// The most frames and blanks that a phrase can have. It then fills a ROM, with one byte for its
// ending.
pub const max_slots = capacity - magic.size - checksum_size - 1

pub type Unpackable = no_phrases | too_large(fitting: Int, given: Int)

pub Unpackable is Shown {
  fn text(self) -> Text {
    match self {
      :no_phrases => "there are no phrases to pack"
      :too_large(fitting, given) =>
        "only the first {fitting} of {given} phrases fit in {capacity} bytes"
    }
  }
}

pub table Damaged | message: Str {
  not_a_rom       | "it isn't a voice box ROM"
  checksum        | "its checksum is wrong, so it's damaged"
  bad_phrase      | "it has a frame or a name that makes no sense"
  no_phrases      | "it has no phrases"
  repeated_name   | "two of its phrases have the same name"
}

pub fn pack(stored: [Entry]) -> List<u8> {
  // A ROM takes 8 bytes besides its phrases. It's refused only past 4,096, or if there are none.
  spec size = 8 + stored.sum(cost)
  claim fails == (stored.is_empty() or size > 4096)
  claim if succeeds { result.size == size }
  claim if succeeds { holds(result, stored) and is_sealed(result) }

  if stored.is_empty() { fail Unpackable.no_phrases }

  var image = copy magic.bytes
  for index, entry in stored {
    invariant image.size == 4 + stored[..index].sum(cost)
    invariant image.size + checksum_size <= capacity

    name_size = if entry.name is some(name) { name.size + 1 } else { 0 }
    if image.size + name_size + entry.slots.size + 1 + checksum_size > capacity {
      fail Unpackable.too_large(index, stored.size)
    }

    if entry.name is some(name) {
      image.extend(name)
      image.push(name_end)
    }

    image.extend(entry.slots.map(slot_byte))
    image.push(ending_byte(entry.ending))
  }

  image.put_le32(crc.crc32(0, image))
  image
}

// A phrase takes a byte for each frame or blank, and one for its ending. A name takes its length
// and one more.
spec fn cost(entry: Entry) -> Int {
  entry.slots.size + 1 + if entry.name is some(name) { name.size + 1 } else { 0 }
}

pub fn unpack(image: [u8]) -> List<Entry> {
  // A ROM is accepted exactly if it's what some phrases with different names would be packed as.
  claim if succeeds {
    is_sealed(image) and holds(image, result) and not has_repeated_name(result)
  }

  claim every stored: List<Entry> {
    if is_sealed(image) and holds(image, stored) and not has_repeated_name(stored) {
      succeeds and result == stored
    }
  }

  if not image.starts_with(magic) { fail Damaged.not_a_rom }
  if not (magic.size + checksum_size <= image.size <= capacity) { fail Damaged.not_a_rom }

  end = image.size - checksum_size
  if image.load_le32(end) != crc.crc32(0, image[..end]) { fail Damaged.checksum }
  stored = read_entries(image[magic.size..end]) else fail Damaged.bad_phrase
  if stored.is_empty() { fail Damaged.no_phrases }
  if has_repeated_name(stored) { fail Damaged.repeated_name }
  stored
}

fn read_entries(bytes: [u8]) -> List<Entry>? {
  claim if result is some(found) { bytes_of(found) == bytes }
  claim every stored: List<Entry> {
    if bytes_of(stored) == bytes { result == stored }
  }

  var read = List<Entry>(), start = 0
  for at, byte in bytes {
    invariant 0 <= start <= at and bytes_of(read) == bytes[..start]
    invariant every stored: List<Entry> {
      if bytes_of(stored) == bytes { read.size <= stored.size and read == stored[..read.size] }
    }

    if ending_from(byte) is some(ending) {
      prove every stored: List<Entry> {
        if bytes_of(stored) == bytes {
          read.size < stored.size
            and body_of(stored[read.size]) == bytes[start..at]
            and stored[read.size].ending == ending
        }
      } by {
        if bytes_of(stored) == bytes { ends_at_first_ending(stored, read.size, start, at) }
      }

      read.push(try read_entry(bytes[start..at], ending))
      start = at + 1
    }
  }

  prove every stored: List<Entry> {
    if bytes_of(stored) == bytes { read.size == stored.size and start == bytes.size }
  } by {
    if read.size < stored.size { lies_after_earlier_ones(stored, read.size) }
  }

  if start == bytes.size { read } else { none }
}

// Reads all of a phrase that comes before its ending.
fn read_entry(bytes: [u8], ending: Ending) -> Entry? {
  claim if result is some(found) { body_of(found) == bytes and found.ending == ending }
  claim every entry: Entry {
    if body_of(entry) == bytes and entry.ending == ending { result == entry }
  }

  (label, some(rest)) = bytes.cut(name_end)
    else return Entry { name: none, slots: try read_slots(bytes), ending }
  name = try Name.of(try label.utf8())
  Entry { name, slots: try read_slots(rest), ending }
}

fn read_slots(bytes: [u8]) -> List<Slot>? {
  claim if result is some(found) {
    found.map(slot_byte) == bytes and entries.can_be_written(found)
  }

  claim every written: List<Slot> {
    if written.map(slot_byte) == bytes and entries.can_be_written(written) { result == written }
  }

  var slots = List<Slot>()
  for at, byte in bytes {
    invariant slots.size == at and every done in 0..at { slot_from(bytes[done]) == slots[done] }

    slots.push(try slot_from(byte))
  }

  if entries.can_be_written(slots) { slots } else { none }
}

fn slot_byte(slot: Slot) -> u8 {
  claim slot_from(result) == slot and ending_from(result) is none and result != name_end

  :frame(frame) = slot else return blank_byte
  start = if frame.start is some(stress) { Int(stress) + 1 } else { 0 }
  u8(start * sound_codes + Int(frame.sound))
}

fn slot_from(byte: u8) -> Slot? {
  if byte == blank_byte { :blank } else { :frame(try frame_from(byte)) }
}

fn frame_from(byte: u8) -> Frame? {
  sound = try Sound.all.get(byte % sound_codes)
  start = Int(byte / sound_codes)
  Frame { sound, start: if start == 0 { none } else { Stress.all[start - 1] } }
}

fn ending_byte(ending: Ending) -> u8 {
  claim ending_from(result) == ending

  u8(Int(ending) * sound_codes + ending_code)
}

fn ending_from(byte: u8) -> Ending? {
  if byte % sound_codes != ending_code { return none }
  try Ending.all.get(byte / sound_codes)
}

// The toy says what was written.
pub proof fn unpacking_undoes_packing(stored: [Entry]) {
  require not has_repeated_name(stored)

  claim if pack(stored) returns image { unpack(image) == stored }
}

// Every ROM has a phrase, between its first four bytes and its last four.
spec fn holds(image: [u8], stored: [Entry]) -> Bool {
  stored.size > 0 and image.size >= 8 and image[4..image.size - 4] == bytes_of(stored)
}

spec fn bytes_of(stored: [Entry]) -> [u8] {
  last = stored.last() else return []
  bytes_of(stored[..stored.size - 1]) + body_of(last) + [ending_byte(last.ending)]
}

spec fn body_of(entry: Entry) -> [u8] {
  name = entry.name else return entry.slots.map(slot_byte)
  name.bytes + [name_end] + entry.slots.map(slot_byte)
}

spec fn is_sealed(image: [u8]) -> Bool {
  8 <= image.size <= 4096
    and image.starts_with(magic)
    and image.load_le32(image.size - 4) == crc.crc32(0, image[..image.size - 4])
}

spec fn has_no_ending(bytes: [u8]) -> Bool {
  every byte in bytes { ending_from(byte) is none }
}

proof fn lies_after_earlier_ones(stored: [Entry], index: Int) {
  require 0 <= index < stored.size

  decreases stored.size

  spec start = bytes_of(stored[..index]).size
  spec end = start + body_of(stored[index]).size
  claim end < bytes_of(stored).size
    and bytes_of(stored)[start..end] == body_of(stored[index])
    and bytes_of(stored)[end] == ending_byte(stored[index].ending)

  if index < stored.size - 1 { lies_after_earlier_ones(stored[..stored.size - 1], index) }
}

// No name, frame or blank can be taken for an ending.
proof fn ends_at_first_ending(stored: [Entry], index: Int, start: Int, end: Int) {
  require 0 <= index <= stored.size, start == bytes_of(stored[..index]).size
  require start <= end < bytes_of(stored).size, has_no_ending(bytes_of(stored)[start..end])
  require ending_from(bytes_of(stored)[end]) is not none

  claim index < stored.size
    and body_of(stored[index]) == bytes_of(stored)[start..end]
    and ending_from(bytes_of(stored)[end]) == stored[index].ending

  prove index < stored.size

  lies_after_earlier_ones(stored, index)
  prove has_no_ending(body_of(stored[index]))
}
