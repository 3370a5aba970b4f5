// Runs the real main on a simulated machine, for the tests in end_to_end/. A helper that only one
// subject needs is in that subject's file.
import server/scenarios { CommandResult, read_file, read_file_bytes, run_command }

// A phrase file, and what `pack` prints for it.
pub data PhraseFile { text: Str, summary: Str }

const two_phrases = PhraseFile {
  text: "'m-aa m-ax\n^hh-ay!\n",
  summary: "2 phrases in 16 of 4096 bytes\n",
}

// These have odd spacing, capitals and line endings, and a syllable with no vowel.
pub const untidy_phrases = PhraseFile {
  text: "  ma:^M-AA m-ax!\rseven: 's-eh v-ax-n\rhum: hh-m-m, _?\r'b-iy-p 'b-uw-p",
  summary: "4 phrases in 45 of 4096 bytes\n",
}

// The machine starts with the phrases in toy.txt, and packed in toy.rom.
pub fn with_tool(file: PhraseFile = two_phrases, scene: fn()) {
  scenarios.run(main, autostart: false, files: [("toy.txt", file.text)], () => {
    expect run_command("pack toy.txt -o toy.rom") == CommandResult { stdout: file.summary }
    scene()
  })
}

pub fn refusal(message: Str) -> CommandResult {
  CommandResult { exit_code: 1, stderr: "voicebox: {message}\n" }
}

// The command line that says this to out.wav and out.csv.
pub fn say_command(arguments: Str) -> Text {
  "say toy.rom {arguments} --audio out.wav --jaw out.csv"
}

pub fn run_say(arguments: Str) -> CommandResult { run_command(say_command(arguments)) }

// The audio and the jaw file, as they are on the disk.
pub fn outputs() -> (List<u8>?, List<u8>?) {
  (read_file_bytes("out.wav"), read_file_bytes("out.csv"))
}

// Every name in the working folder, hidden or not.
pub fn names_on_disk() -> List<Text> {
  scenarios.main_host().run_function(() => io.list_names("."))
}

pub fn whole_disk() -> List<(Text, List<u8>?)> {
  names_on_disk().map(name => (name, read_file_bytes(name)))
}

// A row of the jaw file. Its place is empty if nothing is heard.
pub data Row { ms: Text, command: Text, position: Text, place: Place }
pub data Place { phrase: Text, frame: Text, sound: Text }

pub fn jaw_rows() -> List<Row> {
  text = read_file("out.csv") else panic("say wrote it")
  text.lines()[1..].map(line => {
    [ms, command, position, phrase, frame, sound] =
      line.split(',').list() else panic("a row has six columns")
    Row { ms, command, position, place: Place { phrase, frame, sound } }
  })
}

// Each sound in the jaw file, with the millisecond at which it starts.
pub fn sounds_heard() -> Text {
  rows = jaw_rows()
  starts = rows.chunks_by(row => row.place).map(run => run[0]).filter(row => row.place.sound != "")
  starts.map(row => "{row.place.sound}@{row.ms}").join(" ")
}
