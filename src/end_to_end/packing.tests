// `pack` writes a ROM and `list` reads it back, and both refuse what isn't theirs to read.
import codec
import server/scenarios { CommandResult, read_file, read_file_bytes, run_command, write_file }
import ../main { outputs, refusal, run_say, whole_disk, with_tool }
import ../numbers

const robot: [u8] = embed "../../examples/robot.txt"
const number_words: [u8] = embed "../../examples/numbers.txt"

test "list prints what was packed" with scenarios {
  with_tool(() => {
    expect run_command("list toy.rom")
      == CommandResult { stdout: "'m-aa m-ax.  # 1\n^hh-ay!  # 2\n" }
  })
}

test "a hundred real phrases fit, and their listing packs to the same ROM" with scenarios {
  with_tool(() => {
    write_file("robot.txt", robot)
    expect run_command("pack robot.txt -o a.rom").stdout == "100 phrases in 1580 of 4096 bytes\n"
    write_file("listed.txt", run_command("list a.rom").stdout)
    expect run_command("pack listed.txt -o b.rom").exit_code == 0
    expect read_file_bytes("a.rom") == read_file_bytes("b.rom")
  })
}

test "the second example has every number word, and fits in one ROM with the first" with scenarios {
  with_tool(() => {
    write_file("both.txt", concat([robot, number_words]))
    expect run_command("pack both.txt -o toy.rom").stdout == "135 phrases in 2044 of 4096 bytes\n"
    expect run_command("list toy.rom {numbers.Word.all.map(word => word.name).join("+")}").exit_code
      == 0
  })
}

test "phrase files with byte order marks can be joined" with scenarios {
  joined =
    "\u{feff}hi: hh-ax 'l-ow.\r\n\u{feff}zero: 'z-ih r-ow\r\n\u{feff}\u{feff}, hh-m-m,, _,?\r\n"
  with_tool(() => {
    write_file("both.txt", joined)
    expect run_command("pack both.txt --out toy.rom")
      == CommandResult { stdout: "3 phrases in 35 of 4096 bytes\n" }
    expect run_command("list toy.rom").stdout
      == "hi: hh-ax 'l-ow.  # 1\nzero: 'z-ih r-ow.  # 2\n, hh-m-m,, _,?  # 3\n"
  })
}

test "phrases that can't be packed leave the old ROM alone" with scenarios {
  (text, message) = each(
    ("ay\nh-ay", `line 2: there's no sound called "h"`),
    ("yes: 'y-eh-s\nno: 'n-ow\nyes: 'y-ae\n", `line 3: an earlier phrase is already called "yes"`),
    (
      "Yes: 'y-eh-s",
      `line 1: "Yes" isn't a name, which is a letter and up to 15 of a-z, 0-9 and _`,
    ),
    ("# Nothing yet.", "there are no phrases to pack"),
    ("m-ay\n".repeat(1400), "only the first 1362 of 1400 phrases fit in 4096 bytes"),
  )

  with_tool(() => {
    write_file("bad.txt", text)
    expect run_command("pack bad.txt -o toy.rom") == refusal(message)
    expect run_command("list toy.rom").stdout.lines().size == 2
  })
}

test "a file with no phrases makes no ROM" with scenarios {
  with_tool(() => {
    write_file("empty.txt", "# Nothing yet.\n")
    before = whole_disk()
    expect run_command("pack empty.txt --out empty.rom") == refusal("there are no phrases to pack")
    expect whole_disk() == before
  })
}

test "the wrong file is refused" with scenarios {
  with_tool(() => {
    expect run_command("list toy.txt") == refusal("can't use the ROM: it isn't a voice box ROM")
    expect run_command("list x")
      == CommandResult { exit_code: 2, stderr: "voicebox: \"x\": no such file or folder\n" }
    expect run_command("pack toy.txt -o ./toy.txt") == refusal("the same file is named twice")
    expect read_file("toy.txt") == "'m-aa m-ax\n^hh-ay!\n"
  })
}

test "a long text isn't a ROM, and a ROM isn't text" with scenarios {
  (arguments, message) = each(
    ("list robot.txt", "can't use the ROM: it isn't a voice box ROM"),
    ("pack toy.rom -o out.rom", "the phrases aren't UTF-8 text"),
  )

  with_tool(() => {
    write_file("robot.txt", robot)
    expect run_command(arguments) == refusal(message)
  })
}

test "whatever junk a readable file holds, it's refused as input" (junk: List<u8>) with scenarios {
  with_tool(() => {
    for padding in [0, 4095, 4096] {
      // Neither a ROM, a phrase nor a name begins with a Q.
      write_file("junk", concat(["Q", junk, " ".repeat(padding)]))
      for arguments in ["list junk", "say junk 1 --audio a --jaw j", "pack junk -o out.rom"] {
        expect run_command(arguments).exit_code == 1
      }
    }
  })
}

test "a ROM that no phrase file could give is refused, and nothing is written" with scenarios {
  nonsense = "a frame or a name that makes no sense"

  // These are the bytes after "VBX1", with a right checksum.
  (hex, damage) = each(
    ("46013f545e6704", nonsense),              // Two vowels in a syllable.
    ("46803f5ef7ff26", nonsense),              // A stressed pause.
    ("63703e463fc2803f68287759", nonsense),    // The same, after a good phrase.
    ("4600153f1c96cf66", nonsense),            // A pause inside a syllable.
    ("4640153fdc1b5516", nonsense),            // A sound that continues a pause.
    ("62713e463f4640153f2b337a60", nonsense),  // The same, after a good phrase.
    ("403fb28b2924", nonsense),                // Only a pause.
    ("69723e463f40403f293d6376", nonsense),    // Only pauses, after a good phrase.
    ("aa01809f", "no phrases"),
  )

  refused = refusal("can't use the ROM: it has {damage}")
  with_tool(() => {
    write_file("toy.rom", concat(["VBX1", codec.from_hex(hex) else panic("it's hex")]))
    expect run_command("list toy.rom") == refused
    expect run_command("list toy.rom 1") == refused
    expect run_say("1") == refused
    expect outputs() == (none, none)
  })
}
