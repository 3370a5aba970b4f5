// These tests run the real main on a simulated machine.
import codec
import server/scenarios { CommandResult, read_file, read_file_bytes, run_command, write_file }
import ./glide { Glider }
import ./numbers
import ./phrases { Phrase }
import ./samples { phrases_in }
import ./sequencer { Note }
import ./voice { Voice }

const robot: [u8] = embed "../examples/robot.txt"
const number_words: [u8] = embed "../examples/numbers.txt"

// A phrase file, and what `pack` prints for it.
pub data PhraseFile { text: Str, summary: Str }

const two_phrases = PhraseFile {
  text: "'m-aa m-ax\n^hh-ay!\n",
  summary: "2 phrases in 16 of 4096 bytes\n",
}

// The machine starts with the phrases in toy.txt, and packed in toy.rom.
pub fn with_tool(file: PhraseFile = two_phrases, scene: fn()) {
  scenarios.run(main, autostart: false, files: [("toy.txt", file.text)], () => {
    expect run_command("pack toy.txt -o toy.rom") == CommandResult { stdout: file.summary }
    scene()
  })
}

pub fn refusal(message: Str) -> CommandResult {
  CommandResult { exit_code: 1, stderr: "voicebox: {message}\n" }
}

test "list prints what was packed" with scenarios {
  with_tool(() => {
    expect run_command("list toy.rom")
      == CommandResult { stdout: "'m-aa m-ax.  # 1\n^hh-ay!  # 2\n" }
  })
}

test "a hundred real phrases fit, and their listing packs to the same ROM" with scenarios {
  with_tool(() => {
    write_file("robot.txt", robot)
    expect run_command("pack robot.txt -o a.rom").stdout == "100 phrases in 1580 of 4096 bytes\n"
    write_file("listed.txt", run_command("list a.rom").stdout)
    expect run_command("pack listed.txt -o b.rom").exit_code == 0
    expect read_file_bytes("a.rom") == read_file_bytes("b.rom")
  })
}

test "the second example has every number word, and fits in one ROM with the first" with scenarios {
  with_tool(() => {
    write_file("both.txt", concat([robot, number_words]))
    expect run_command("pack both.txt -o toy.rom").stdout == "135 phrases in 2044 of 4096 bytes\n"
    expect run_command("list toy.rom {numbers.Word.all.map(word => word.name).join("+")}").exit_code
      == 0
  })
}

test "phrases that can't be packed leave the old ROM alone" with scenarios {
  (text, message) = each(
    ("ay\nh-ay", `line 2: there's no sound called "h"`),
    ("yes: 'y-eh-s\nno: 'n-ow\nyes: 'y-ae\n", `line 3: an earlier phrase is already called "yes"`),
    (
      "Yes: 'y-eh-s",
      `line 1: "Yes" isn't a name, which is a letter and up to 15 of a-z, 0-9 and _`,
    ),
    ("# Nothing yet.", "there are no phrases to pack"),
    ("m-ay\n".repeat(1400), "only the first 1362 of 1400 phrases fit in 4096 bytes"),
  )

  with_tool(() => {
    write_file("bad.txt", text)
    expect run_command("pack bad.txt -o toy.rom") == refusal(message)
    expect run_command("list toy.rom").stdout.lines().size == 2
  })
}

test "the wrong file is refused" with scenarios {
  with_tool(() => {
    expect run_command("list toy.txt") == refusal("can't use the ROM: it isn't a voice box ROM")
    expect run_command("list x")
      == CommandResult { exit_code: 2, stderr: "voicebox: \"x\": no such file or folder\n" }
    expect run_command("pack toy.txt -o ./toy.txt") == refusal("the same file is named twice")
    expect read_file("toy.txt") == "'m-aa m-ax\n^hh-ay!\n"
  })
}

test "a long text isn't a ROM, and a ROM isn't text" with scenarios {
  (arguments, message) = each(
    ("list robot.txt", "can't use the ROM: it isn't a voice box ROM"),
    ("pack toy.rom -o out.rom", "the phrases aren't UTF-8 text"),
  )

  with_tool(() => {
    write_file("robot.txt", robot)
    expect run_command(arguments) == refusal(message)
  })
}

test "whatever junk a readable file holds, it's refused as input" (junk: List<u8>) with scenarios {
  with_tool(() => {
    for padding in [0, 4095, 4096] {
      // Neither a ROM, a phrase nor a name begins with a Q.
      write_file("junk", concat(["Q", junk, " ".repeat(padding)]))
      for arguments in ["list junk", "say junk 1 --audio a --jaw j", "pack junk -o out.rom"] {
        expect run_command(arguments).exit_code == 1
      }
    }
  })
}

// The command line that says this to out.wav and out.csv.
pub fn say_command(arguments: Str) -> Text {
  "say toy.rom {arguments} --audio out.wav --jaw out.csv"
}

pub fn run_say(arguments: Str) -> CommandResult { run_command(say_command(arguments)) }

// A row of the jaw file. Its place is empty if nothing is heard.
pub data Row { ms: Text, command: Text, position: Text, place: Place }
pub data Place { phrase: Text, frame: Text, sound: Text }

pub fn jaw_rows() -> List<Row> {
  text = read_file("out.csv") else panic("say wrote it")
  text.lines()[1..].map(line => {
    [ms, command, position, phrase, frame, sound] =
      line.split(',').list() else panic("a row has six columns")
    Row { ms, command, position, place: Place { phrase, frame, sound } }
  })
}

// Each sound in the jaw file, with the millisecond at which it starts.
pub fn sounds_heard() -> Text {
  rows = jaw_rows()
  starts = rows.chunks_by(row => row.place).map(run => run[0]).filter(row => row.place.sound != "")
  starts.map(row => "{row.place.sound}@{row.ms}").join(" ")
}

test "say writes as many samples at any pitch, and the same jaw movements" with scenarios {
  with_tool(() => {
    // The last vowel ends at 435 ms, the jaw takes 35 to shut, and then there's a rest of 250.
    expect run_say("1 --pitch {each(50, 110, 400)}")
      == CommandResult { stdout: "7200 samples, 720 ms\n" }
    expect read_file_bytes("out.wav")?.size == 44 + 2 * 7200
    expect sounds_heard() == "m@20 aa@100 m@280 ax@360"
  })
}

test "the motor's options and an interruption change the timing" with scenarios {
  with_tool(() => {
    expect run_say("1 --jaw-travel 150 --jaw-lag 0").exit_code == 0
    expect sounds_heard() == "m@0 aa@80 m@350 ax@430"
    expect run_say("1 --interrupt 2@50").exit_code == 0
    expect sounds_heard() == "m@20 aa@100 hh@280 ay@350"
  })
}

// The note that each row of a jaw file names. The voice has no use for the jaw's part of a note.
fn notes_in(rows: [Row], phrases: [Phrase]) -> List<Note?> {
  var notes = List<Note?>()
  for run in rows.chunks_by(row => row.place) {
    place = run[0].place
    if place == Place { phrase: "", frame: "", sound: "" } {
      notes.grow_by(run.size, none)
      continue
    }

    (phrase, index) = (counted_from_zero(place.phrase), counted_from_zero(place.frame))
    frame = phrases[phrase].frames[index]
    for elapsed in 0..run.size {
      notes.push(Note {
        phrase,
        index,
        frame,
        elapsed,
        length: run.size,
        jaw_at_start: 0,
        opening: 0,
        gap: none,
      })
    }
  }

  notes
}

fn counted_from_zero(cell: Str) -> Int { (cell.to_int() else panic("it's a number")) - 1 }

test "the audio is exactly what the jaw file's rows describe" with scenarios {
  (travel, lag, pitch) = each((100, 20, 110), (5, 0, 50), (600, 500, 400))
  with_tool(() => {
    options = "--jaw-travel {travel} --jaw-lag {lag} --pitch {pitch}"
    expect run_say("1 2 --interrupt 2@{lag + 100} --interrupt 1@{lag + 700} {options}").exit_code
      == 0

    phrases = phrases_in(read_file("toy.txt") else panic("it was packed"))
    var glider = Glider(phrases), speaker = Voice(), samples = List<u8>()
    for note in notes_in(jaw_rows(), phrases) {
      for sample in speaker.render(glider.controls(note, pitch)) {
        samples.put_le16(u16.wrap(sample))
      }
    }

    audio = read_file_bytes("out.wav") else panic("say wrote it")
    expect audio[44..] == samples
  })
}

test "say refuses what it can't do, and writes nothing" with scenarios {
  with_tool(() => {
    expect run_say("") == refusal("name a phrase to say, by its number")
    expect run_say("0") == refusal("there's no phrase 0, as the ROM has 2")
    expect run_say("1 --interrupt 3@0") == refusal("there's no phrase 3, as the ROM has 2")
    expect run_say("1 --interrupt 2+bob@0") == refusal(`there's no phrase called "bob"`)
    for option in [
      "-1",
      "+1",
      "bob 1+",
      "bob --interrupt +1@0",
      "--interrupt -1@0",
      "--pitch 49",
      "--pitch 401",
      "--volume -1",
      "--volume 401",
      "--jaw-travel 0",
      "--jaw-travel 2005",
      "--jaw-lag 12",
      "--interrupt 2",
      "--interrupt 2@-5",
    ] {
      expect run_say("1 {option}").exit_code == 2
    }

    expect run_command("say toy.rom 1 --audio out.wav --jaw missing/out.csv").exit_code == 2
    expect run_command("say toy.rom 1 --audio out.wav --jaw toy.rom")
      == refusal("the same file is named twice")
    expect outputs() == (none, none)
  })
}

// The audio and the jaw file, as they are on the disk.
pub fn outputs() -> (List<u8>?, List<u8>?) {
  (read_file_bytes("out.wav"), read_file_bytes("out.csv"))
}

test "a ROM that no phrase file could give is refused, and nothing is written" with scenarios {
  nonsense = "a frame or a name that makes no sense"

  // These are the bytes after "VBX1", with a right checksum.
  (hex, damage) = each(
    ("46013f545e6704", nonsense),              // Two vowels in a syllable.
    ("46803f5ef7ff26", nonsense),              // A stressed pause.
    ("63703e463fc2803f68287759", nonsense),    // The same, after a good phrase.
    ("4600153f1c96cf66", nonsense),            // A pause inside a syllable.
    ("4640153fdc1b5516", nonsense),            // A sound that continues a pause.
    ("62713e463f4640153f2b337a60", nonsense),  // The same, after a good phrase.
    ("403fb28b2924", nonsense),                // Only a pause.
    ("69723e463f40403f293d6376", nonsense),    // Only pauses, after a good phrase.
    ("aa01809f", "no phrases"),
  )

  refused = refusal("can't use the ROM: it has {damage}")
  with_tool(() => {
    write_file("toy.rom", concat(["VBX1", codec.from_hex(hex) else panic("it's hex")]))
    expect run_command("list toy.rom") == refused
    expect run_command("list toy.rom 1") == refused
    expect run_say("1") == refused
    expect outputs() == (none, none)
  })
}

test "phrase files with byte order marks can be joined" with scenarios {
  joined =
    "\u{feff}hi: hh-ax 'l-ow.\r\n\u{feff}zero: 'z-ih r-ow\r\n\u{feff}\u{feff}, hh-m-m,, _,?\r\n"
  with_tool(() => {
    write_file("both.txt", joined)
    expect run_command("pack both.txt --out toy.rom")
      == CommandResult { stdout: "3 phrases in 35 of 4096 bytes\n" }
    expect run_command("list toy.rom").stdout
      == "hi: hh-ax 'l-ow.  # 1\nzero: 'z-ih r-ow.  # 2\n, hh-m-m,, _,?  # 3\n"
  })
}

// Every name in the working folder, hidden or not.
pub fn names_on_disk() -> List<Text> {
  scenarios.main_host().run_function(() => io.list_names("."))
}
