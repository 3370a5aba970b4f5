// These tests run the real main on a simulated machine.
import server/scenarios { CommandResult, check_all_or_nothing, read_file, run_command, write_file }

const robot: [u8] = embed "../examples/robot.txt"

// The machine starts with the two phrases of toy.txt packed in toy.rom.
fn with_tool(scene: fn()) {
  scenarios.run(main, autostart: false, files: [("toy.txt", "'m-aa m-ax\n^hh-ay!\n")], () => {
    expect run_command("pack toy.txt -o toy.rom")
      == CommandResult { stdout: "2 phrases in 16 of 4096 bytes\n" }
    scene()
  })
}

fn refusal(message: Str) -> CommandResult {
  CommandResult { exit_code: 1, stderr: "voicebox: {message}\n" }
}

test "list prints what was packed" with scenarios {
  with_tool(() => {
    expect run_command("list toy.rom")
      == CommandResult { stdout: "'m-aa m-ax.  # 1\n^hh-ay!  # 2\n" }
  })
}

test "a hundred real phrases fit, and their listing packs to the same ROM" with scenarios {
  with_tool(() => {
    write_file("robot.txt", robot)
    expect run_command("pack robot.txt -o a.rom").stdout == "100 phrases in 1580 of 4096 bytes\n"
    write_file("listed.txt", run_command("list a.rom").stdout)
    expect run_command("pack listed.txt -o b.rom").exit_code == 0
    expect scenarios.read_file_bytes("a.rom") == scenarios.read_file_bytes("b.rom")
  })
}

test "phrases that can't be packed leave the old ROM alone" with scenarios {
  (text, message) = each(
    ("ay\nh-ay", `line 2: there's no sound called "h"`),
    ("# Nothing yet.", "there are no phrases to pack"),
    ("m-ay\n".repeat(1400), "only the first 1362 of 1400 phrases fit in 4096 bytes"),
  )

  with_tool(() => {
    write_file("bad.txt", text)
    expect run_command("pack bad.txt -o toy.rom") == refusal(message)
    expect run_command("list toy.rom").stdout.lines().size == 2
  })
}

test "the wrong file is refused" with scenarios {
  with_tool(() => {
    expect run_command("list toy.txt") == refusal("can't use the ROM: it isn't a voice box ROM")
    expect run_command("list x")
      == CommandResult { exit_code: 2, stderr: "voicebox: \"x\": no such file or folder\n" }
    expect run_command("pack toy.txt -o ./toy.txt") == refusal("the same file is named twice")
    expect read_file("toy.txt") == "'m-aa m-ax\n^hh-ay!\n"
  })
}

test "whatever fails, a ROM is the old one or the new one" with scenarios {
  with_tool(() => {
    write_file("new.txt", "'b-ay")
    check_all_or_nothing("pack new.txt -o toy.rom", reads: ["list toy.rom"])
  })
}
