// Packs phrases into the toy's ROM, and reads them back.
//
//   4 bytes   "VBX1"
//   then      each phrase, as a byte for each frame and a byte for its ending
//   4 bytes   the CRC-32 of all that came before, low byte first
//
// In a frame, the low six bits are the sound's position in `Sound`. The top two are 0 if the frame
// continues a syllable, or else 1, 2 or 3 to start a weak, stressed or emphatic one. In an ending,
// the low six bits are all set, and the top two are its position in `Ending`.
must not panic

import crc
import ./phrases { Ending, Frame, Phrase, Stress }
import ./sounds { Sound }

pub const capacity = 4096

const magic = "VBX1"
const checksum_size = 4
const sound_codes = 64
const ending_code = sound_codes - 1

// `fitting` is how many of the phrases there was room for.
pub data TooLarge { fitting: Int }

pub table Damaged | message: Str {
  not_a_rom       | "it isn't a voice box ROM"
  checksum        | "its checksum is wrong, so it's damaged"
  bad_frame       | "it has a frame that makes no sense"
}

pub fn pack(phrase_list: [Phrase]) -> List<u8> {
  var image = copy magic.bytes
  for index, phrase in phrase_list {
    if image.size + phrase.frames.size + 1 + checksum_size > capacity {
      fail TooLarge { fitting: index }
    }

    image.extend(phrase.frames.map(frame_byte))
    image.push(ending_byte(phrase.ending))
  }

  image.put_le32(crc.crc32(0, image))
  image
}

pub fn unpack(image: [u8]) -> List<Phrase> {
  if not image.starts_with(magic) { fail Damaged.not_a_rom }
  if not (magic.size + checksum_size <= image.size <= capacity) { fail Damaged.not_a_rom }

  end = image.size - checksum_size
  if image.load_le32(end) != crc.crc32(0, image[..end]) { fail Damaged.checksum }
  read_phrases(image[magic.size..end]) else fail Damaged.bad_frame
}

fn read_phrases(bytes: [u8]) -> List<Phrase>? {
  var read = List<Phrase>(), frames = List<Frame>()
  for byte in bytes {
    if ending_from(byte) is some(ending) {
      if not phrases.starts_with_syllable(frames) { return none }
      read.push(Phrase { frames: replace(edit frames, []), ending })
    } else {
      frames.push(try frame_from(byte))
    }
  }

  if frames.is_empty() { read } else { none }
}

fn frame_byte(frame: Frame) -> u8 {
  start = if frame.start is some(stress) { Int(stress) + 1 } else { 0 }
  u8(start * sound_codes + Int(frame.sound))
}

fn frame_from(byte: u8) -> Frame? {
  sound = try Sound.all.get(byte % sound_codes)
  start = Int(byte / sound_codes)
  Frame { sound, start: if start == 0 { none } else { Stress.all[start - 1] } }
}

fn ending_byte(ending: Ending) -> u8 { u8(Int(ending) * sound_codes + ending_code) }

fn ending_from(byte: u8) -> Ending? {
  if byte % sound_codes != ending_code { return none }
  try Ending.all.get(byte / sound_codes)
}
