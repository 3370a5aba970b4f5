import ./notation
import ./samples { Sample, Spelling }

fn with_checksum(bytes: [u8]) -> List<u8> { concat([bytes, crc.crc32(0, bytes).le_bytes()]) }

fn phrase_of_size(sounds: Int) -> Entry { notation.parse_entry("aa ".repeat(sounds)) }

test "the format, worked by hand" {
  // m, aa, iy and g are sounds 21, 6, 1 and 38. The checksum is from another CRC-32 program.
  expect pack(notation.parse("'m-aa m-iy?\n^g,!")) == concat([
    "VBX1",
    [0x80 + 21, 6, 0x40 + 21, 1, 0x7f],
    [0xc0 + 38, 0x40, 0xbf],
    u32(0xe539491b).le_bytes(),
  ])
}

test "a name is kept in ASCII, before its phrase" {
  expect pack(notation.parse("ma_2: 'm-aa?"))
    == with_checksum(concat(["VBX1", "ma_2", [0x3e, 0x80 + 21, 6, 0x7f]]))
}

test "a blank takes one byte, and a phrase can be nothing else" {
  stored = notation.parse("_ m, _ _!\na: _")
  expect pack(stored) == with_checksum(concat([
    "VBX1",
    [0x7e, 0x40 + 21, 0x40, 0x7e, 0x7e, 0xbf],
    "a",
    [0x3e, 0x7e, 0x3f],
  ]))
  expect unpack(pack(stored)) == stored
}

// ROMs that are already in toys depend on this order.
test "the sounds keep their codes" {
  expect Sound.all.map(sound => sound.name).join(" ")
    == "pause iy ih ey eh ae aa ao ow uh uw ah ax er ay aw oy w y r l m n ng "
      + "hh f v th dh s z sh zh p b t d k g ch jh"
}

type Drawn = List<(Spelling?, Sample, List<Bool>)> where it.size > 0

test "unpacking undoes packing" (generated: Drawn) {
  var packed = List<Entry>()
  for (spelling, sample, marks) in generated.first_items(200) {
    name = spelling?.name()
    is_taken = packed.any(entry => entry.name == name)
    packed.push(Entry { ..sample.entry(marks), name: if is_taken { none } else { name } })
  }

  // So many long names may not fit.
  _ = pack(packed) catch :too_large(fitting, _) { packed.truncate(fitting) }
  expect unpack(pack(packed)) == packed
}

test "a ROM with no phrases is neither written nor read" {
  expect pack([]) fails Unpackable.no_phrases
  expect unpack(with_checksum("VBX1")) fails Damaged.no_phrases
}

test "a ROM can be filled to its last byte, and no further" {
  hundred = List.filled(100, phrase_of_size(39))
  full = hundred + [phrase_of_size(87)]
  expect pack(full).size == 4096 and unpack(pack(full)) == full
  expect pack(hundred + [phrase_of_size(88)]) fails :too_large(100, 101)
}

test "a name counts toward the ROM's size" {
  fitting = notation.parse("abc: " + "aa ".repeat(4083))
  expect pack(fitting).size == 4096 and unpack(pack(fitting)) == fitting
  expect pack(notation.parse("abcd: " + "aa ".repeat(4083))) fails :too_large(0, 1)
}

test "a ROM with any bit flipped, or cut short anywhere, is refused" {
  image = pack(notation.parse("'m-aa m-iy?\ngo: ^g-ow _!"))
  for at in 0..image.size {
    expect unpack(image[..at]) fails Damaged.not_a_rom | Damaged.checksum
    for bit in 0..8 {
      var flipped = copy image
      flipped[at] ^= u8(1) << bit
      if at < 4 {
        expect unpack(flipped) fails Damaged.not_a_rom
      } else {
        expect unpack(flipped) fails Damaged.checksum
      }
    }
  }
}

test "a right checksum doesn't excuse impossible frames" {
  // An unknown sound, an unknown ending, no ending, no frames, and no start to the first syllable.
  frames: List<u8> = each([0x40 + 41, 0x3f], [0x41, 0xff], [0x41], [0x3f], [0x01, 0x3f])
  expect unpack(with_checksum(concat(["VBX1", frames]))) fails Damaged.bad_phrase
}

test "a right checksum doesn't excuse a blank within a syllable, or a stressed one" {
  slots: List<u8> = each([0x41, 0x7e, 0x01], [0x7e, 0x01], [0xbe], [0xfe])
  expect unpack(with_checksum(concat(["VBX1", slots, [0x3f]]))) fails Damaged.bad_phrase
}

fn named(name: [u8]) -> List<u8> { concat([name, [0x3e, 0x41, 0x3f]]) }

test "a right checksum doesn't excuse a bad or repeated name" {
  for name in ["", "A", "2", "_", "a b", "é", "seventeen_letters", "a\u{3e}b"] {
    expect unpack(with_checksum(concat(["VBX1", named(name)]))) fails Damaged.bad_phrase
  }

  expect unpack(with_checksum(concat(["VBX1", named([0x61, 0xe1])]))) fails Damaged.bad_phrase
  expect unpack(with_checksum(concat(["VBX1a", [0x3e, 0x3f]]))) fails Damaged.bad_phrase
  expect unpack(with_checksum(concat([
    "VBX1",
    named("a"),
    named("b"),
    named("a"),
  ]))) fails Damaged.repeated_name
}

// Every list of at most `most` of these pieces, joined.
fn strings_of(pieces: [List<u8>], most: Int) -> List<List<u8>> {
  if most == 0 { return [[]] }
  shorter = strings_of(pieces, most - 1)
  [List<u8>()] + pieces.flat_map(piece => shorter.map(rest => piece + rest))
}

// What the command packs a phrase file as, unless it refuses it.
fn packed_from(text: Str) -> List<u8>? {
  pack(notation.parse(text)) catch _ { return none }
}

fn expect_refused_or_packable(body: [u8]) {
  image = with_checksum(concat(["VBX1", body]))
  stored = unpack(image) catch _ { return }
  expect packed_from(stored.map(notation.write).join("\n")) == image
}

test "every short ROM that's accepted has a listing that packs to the same bytes" {
  // A pause, aa and m, each continuing a syllable or starting a weak or stressed one. Then a blank,
  // a name and an ending.
  frames = [0, 6, 21].flat_map(sound => [0, 0x40, 0x80].map(start => concat([[u8(start + sound)]])))
  for body in strings_of(frames + [concat([[0x7e]]), concat(["a>"]), concat([[0x3f]])], 4) {
    expect_refused_or_packable(body)
    expect_refused_or_packable(concat([body, [0x7f]]))
  }
}

test "a ROM with any byte changed and a right checksum is refused, or its listing packs to it" {
  image = pack(notation.parse(", 's-t-r-iy-t m, _ ax?\ngo: ^g-ow,, hh-m-m!\n_"))
  for at in 4..image.size - 4 {
    for byte in 0..=255 {
      expect_refused_or_packable(concat([image[4..at], [u8(byte)], image[at + 1..image.size - 4]]))
    }
  }
}

test "every short phrase file that packs gives a ROM that's accepted" {
  pieces = ["aa", "m", " ", "-", "'", ",", "_", "a:", "\n"].map(piece => concat([piece]))
  for bytes in strings_of(pieces, 5) {
    text = bytes.utf8_lossy()
    if packed_from(text) is some(image) { expect unpack(image) == notation.parse(text) }
  }
}
