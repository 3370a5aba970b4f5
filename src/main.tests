// These tests run the real main on a simulated machine.
import server/scenarios { CommandResult, check_all_or_nothing, read_file, run_command, write_file }

const robot: [u8] = embed "../examples/robot.txt"

// The machine starts with the two phrases of toy.txt packed in toy.rom.
fn with_tool(scene: fn()) {
  scenarios.run(main, autostart: false, files: [("toy.txt", "'m-aa m-ax\n^hh-ay!\n")], () => {
    expect run_command("pack toy.txt -o toy.rom")
      == CommandResult { stdout: "2 phrases in 16 of 4096 bytes\n" }
    scene()
  })
}

fn refusal(message: Str) -> CommandResult {
  CommandResult { exit_code: 1, stderr: "voicebox: {message}\n" }
}

test "list prints what was packed" with scenarios {
  with_tool(() => {
    expect run_command("list toy.rom")
      == CommandResult { stdout: "'m-aa m-ax.  # 1\n^hh-ay!  # 2\n" }
  })
}

test "a hundred real phrases fit, and their listing packs to the same ROM" with scenarios {
  with_tool(() => {
    write_file("robot.txt", robot)
    expect run_command("pack robot.txt -o a.rom").stdout == "100 phrases in 1580 of 4096 bytes\n"
    write_file("listed.txt", run_command("list a.rom").stdout)
    expect run_command("pack listed.txt -o b.rom").exit_code == 0
    expect scenarios.read_file_bytes("a.rom") == scenarios.read_file_bytes("b.rom")
  })
}

test "phrases that can't be packed leave the old ROM alone" with scenarios {
  (text, message) = each(
    ("ay\nh-ay", `line 2: there's no sound called "h"`),
    ("# Nothing yet.", "there are no phrases to pack"),
    ("m-ay\n".repeat(1400), "only the first 1362 of 1400 phrases fit in 4096 bytes"),
  )

  with_tool(() => {
    write_file("bad.txt", text)
    expect run_command("pack bad.txt -o toy.rom") == refusal(message)
    expect run_command("list toy.rom").stdout.lines().size == 2
  })
}

test "the wrong file is refused" with scenarios {
  with_tool(() => {
    expect run_command("list toy.txt") == refusal("can't use the ROM: it isn't a voice box ROM")
    expect run_command("list x")
      == CommandResult { exit_code: 2, stderr: "voicebox: \"x\": no such file or folder\n" }
    expect run_command("pack toy.txt -o ./toy.txt") == refusal("the same file is named twice")
    expect read_file("toy.txt") == "'m-aa m-ax\n^hh-ay!\n"
  })
}

test "whatever fails, a ROM is the old one or the new one" with scenarios {
  with_tool(() => {
    write_file("new.txt", "'b-ay")
    check_all_or_nothing("pack new.txt -o toy.rom", reads: ["list toy.rom"])
  })
}

fn run_say(arguments: Str) -> CommandResult {
  run_command("say toy.rom {arguments} --audio out.wav --jaw out.csv")
}

// Each sound in the jaw file, with the millisecond at which it starts.
fn sounds_heard() -> Text {
  var starts = List<Text>(), previous = ""
  text = read_file("out.csv") else panic("say wrote it")
  for row in text.lines()[1..] {
    [ms, _, _, phrase, frame, sound] = row.split(',').list() else panic("a row has six columns")
    if sound != "" and previous != "{phrase}.{frame}" { starts.push("{sound}@{ms}") }
    previous = "{phrase}.{frame}"
  }

  starts.join(" ")
}

test "say writes as many samples at any pitch, and the same jaw movements" with scenarios {
  with_tool(() => {
    // The last vowel ends at 435 ms, the jaw takes 35 to shut, and then there's a rest of 250.
    expect run_say("1 --pitch {each(50, 110, 400)}")
      == CommandResult { stdout: "7200 samples, 720 ms\n" }
    expect scenarios.read_file_bytes("out.wav")?.size == 44 + 2 * 7200
    expect sounds_heard() == "m@20 aa@100 m@280 ax@360"
  })
}

test "the motor's options and an interruption change the timing" with scenarios {
  with_tool(() => {
    expect run_say("1 --jaw-travel 150 --jaw-lag 0").exit_code == 0
    expect sounds_heard() == "m@0 aa@80 m@350 ax@430"
    expect run_say("1 --interrupt 2@50").exit_code == 0
    expect sounds_heard() == "m@20 aa@100 hh@280 ay@350"
  })
}

test "say refuses what it can't do, and writes nothing" with scenarios {
  with_tool(() => {
    expect run_say("") == refusal("name a phrase to say, by its number")
    expect run_say("0") == refusal("there's no phrase 0, as the ROM has 2")
    expect run_say("1 --interrupt 3@0") == refusal("there's no phrase 3, as the ROM has 2")
    for option in [
      "--pitch 49",
      "--pitch 401",
      "--jaw-travel 0",
      "--jaw-travel 2005",
      "--jaw-lag 12",
      "--interrupt 2",
      "--interrupt 2@-5",
    ] {
      expect run_say("1 {option}").exit_code == 2
    }

    expect run_command("say toy.rom 1 --audio out.wav --jaw missing/out.csv").exit_code == 2
    expect run_command("say toy.rom 1 --audio out.wav --jaw toy.rom")
      == refusal("the same file is named twice")
    expect read_file("out.csv") is none and scenarios.read_file_bytes("out.wav") is none
  })
}

test "the audio and the jaw can't share a file" with scenarios {
  with_tool(() => {
    expect run_command("say toy.rom 1 --audio x --jaw ./x")
      == refusal("the same file is named twice")
  })
}
