// Packs phrases into the toy's ROM, and reads them back.
//
//   4 bytes   "VBX1"
//   then      each phrase, as a byte for each frame and a byte for its ending
//   4 bytes   the CRC-32 of all that came before, low byte first
//
// In a frame, the low six bits are the sound's position in `Sound`. The top two are 0 if the frame
// continues a syllable, or else 1, 2 or 3 to start a weak, stressed or emphatic one. In an ending,
// the low six bits are all set, and the top two are its position in `Ending`.
must not panic

import crc
import ./phrases { Ending, Frame, Phrase, Stress }
import ./sounds { Sound }

pub const capacity = 4096

const magic = "VBX1"
const checksum_size = 4
const sound_codes = 64
const ending_code = sound_codes - 1

// `fitting` is how many of the phrases there was room for.
pub data TooLarge { fitting: Int }

pub table Damaged | message: Str {
  not_a_rom       | "it isn't a voice box ROM"
  checksum        | "its checksum is wrong, so it's damaged"
  bad_frame       | "it has a frame that makes no sense"
}

pub fn pack(phrase_list: [Phrase]) -> List<u8> {
  // A ROM takes 8 bytes, and a byte for each sound and each phrase. It's refused only past 4,096.
  spec size = 8 + phrase_list.sum(phrase => phrase.frames.size + 1)
  claim fails == (size > 4096)
  claim if succeeds { result.size == size }
  claim if succeeds { holds(result, phrase_list) and is_sealed(result) }

  var image = copy magic.bytes
  for index, phrase in phrase_list {
    invariant image.size == 4 + phrase_list[..index].sum(each => each.frames.size + 1)
    invariant image.size + checksum_size <= capacity

    if image.size + phrase.frames.size + 1 + checksum_size > capacity {
      fail TooLarge { fitting: index }
    }

    image.extend(phrase.frames.map(frame_byte))
    image.push(ending_byte(phrase.ending))
  }

  image.put_le32(crc.crc32(0, image))
  image
}

pub fn unpack(image: [u8]) -> List<Phrase> {
  claim succeeds == (is_sealed(image) and is_well_formed(image[4..image.size - 4]))
  claim if succeeds { holds(image, result) }

  if not image.starts_with(magic) { fail Damaged.not_a_rom }
  if not (magic.size + checksum_size <= image.size <= capacity) { fail Damaged.not_a_rom }

  end = image.size - checksum_size
  if image.load_le32(end) != crc.crc32(0, image[..end]) { fail Damaged.checksum }
  read_phrases(image[magic.size..end]) else fail Damaged.bad_frame
}

fn read_phrases(bytes: [u8]) -> List<Phrase>? {
  claim (result is not none) == is_well_formed(bytes)
  claim if result is some(found) { bytes_of(found) == bytes }

  var read = List<Phrase>(), frames = List<Frame>()
  for at, byte in bytes {
    invariant bytes_of(read) + frames.map(frame_byte) == bytes[..at]
    invariant frames.is_empty() == (at == 0 or is_ending(bytes[at - 1]))
    invariant frames.is_empty() or phrases.starts_with_syllable(frames)
    invariant every earlier in 0..at { fits_at(bytes, earlier) }

    if ending_from(byte) is some(ending) {
      if frames.is_empty() { return none }
      read.push(Phrase { frames: replace(edit frames, []), ending })
    } else {
      frame = try frame_from(byte)
      if frames.is_empty() and frame.start is none { return none }
      frames.push(frame)
    }
  }

  if frames.is_empty() { read } else { none }
}

fn frame_byte(frame: Frame) -> u8 {
  claim frame_from(result) == frame and ending_from(result) is none

  start = if frame.start is some(stress) { Int(stress) + 1 } else { 0 }
  u8(start * sound_codes + Int(frame.sound))
}

fn frame_from(byte: u8) -> Frame? {
  sound = try Sound.all.get(byte % sound_codes)
  start = Int(byte / sound_codes)
  Frame { sound, start: if start == 0 { none } else { Stress.all[start - 1] } }
}

fn ending_byte(ending: Ending) -> u8 {
  claim ending_from(result) == ending

  u8(Int(ending) * sound_codes + ending_code)
}

fn ending_from(byte: u8) -> Ending? {
  if byte % sound_codes != ending_code { return none }
  try Ending.all.get(byte / sound_codes)
}

// The toy says what was written.
pub proof fn unpacking_undoes_packing(phrase_list: [Phrase]) {
  require phrase_list.sum(phrase => phrase.frames.size + 1) <= capacity - 8

  claim unpack(pack(phrase_list)) == phrase_list

  packed_is_well_formed(phrase_list)
  same_bytes_same_phrases(unpack(pack(phrase_list)), phrase_list)
}

spec fn holds(image: [u8], phrase_list: [Phrase]) -> Bool {
  image.size >= 8 and image[4..image.size - 4] == bytes_of(phrase_list)
}

spec fn bytes_of(phrase_list: [Phrase]) -> [u8] {
  last = phrase_list.last() else return []
  bytes_of(phrase_list[..phrase_list.size - 1])
    + last.frames.map(frame_byte)
    + [ending_byte(last.ending)]
}

spec fn is_sealed(image: [u8]) -> Bool {
  8 <= image.size <= 4096
    and image.starts_with(magic)
    and image.load_le32(image.size - 4) == crc.crc32(0, image[..image.size - 4])
}

spec fn is_ending(byte: u8) -> Bool { ending_from(byte) is not none }

// A phrase opens with a frame that starts a syllable, and any frame or ending can follow a frame.
spec fn fits_at(bytes: [u8], at: Int) -> Bool {
  byte = bytes.get(at) else return false
  if at == 0 or is_ending(bytes[at - 1]) { return frame_from(byte)?.start is not none }
  is_ending(byte) or frame_from(byte) is not none
}

spec fn is_well_formed(bytes: [u8]) -> Bool {
  (bytes.is_empty() or is_ending(bytes[bytes.size - 1]))
    and every at in 0..bytes.size { fits_at(bytes, at) }
}

proof fn packed_is_well_formed(phrase_list: [Phrase]) {
  claim is_well_formed(bytes_of(phrase_list))

  if not phrase_list.is_empty() { packed_is_well_formed(phrase_list[..phrase_list.size - 1]) }
}

proof fn same_bytes_same_phrases(first: [Phrase], second: [Phrase]) {
  require bytes_of(first) == bytes_of(second)

  claim first == second

  if first.is_empty() or second.is_empty() { return }
  (first_rest, second_rest) = (first[..first.size - 1], second[..second.size - 1])
  packed_is_well_formed(first_rest)
  same_bytes_same_phrases(first_rest, second_rest)
}
