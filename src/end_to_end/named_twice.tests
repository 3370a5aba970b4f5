// A command can't name one file twice, but it can name /dev/null twice.
import file_details
import io
import server/scenarios { CommandResult, read_file_bytes, run_command, write_file }
import ../main {
  PhraseFile, names_on_disk, outputs, refusal, run_say, untidy_phrases, whole_disk, with_tool,
}

test "the audio and the jaw can't share a file" with scenarios {
  with_tool(() => {
    expect run_command("say toy.rom 1 --audio x --jaw ./x")
      == refusal("the same file is named twice")
    expect read_file_bytes("x") is none
  })
}

test "a run that names a file twice leaves every other file alone too" with scenarios {
  files = each("--audio new.out --jaw ./new.out", "--audio out.wav --jaw ./toy.rom")
  with_tool(untidy_phrases, () => {
    expect run_say("ma").exit_code == 0
    before = whole_disk()
    expect run_command("say toy.rom ma {files}") == refusal("the same file is named twice")
    expect whole_disk() == before
  })
}

test "a file that's named twice is left as it was, however it's spelled" with scenarios {
  alias = each("x", "X", "./x", "folder/../x", "link", "folder/up/x")
  (arguments, contents) = each(
    ("say toy.rom 1 --audio x --jaw {alias}", none),
    ("say toy.rom 1 --audio {alias} --jaw x", none),
    ("say toy.rom 1 --audio x --jaw {alias}", some("old")),
    ("say x 1 --audio {alias} --jaw out.csv", some("old")),
    ("say x 1 --audio out.wav --jaw {alias}", some("old")),
    ("pack x -o {alias}", some("'aa")),
  )

  with_tool(() => {
    scenarios.main_host().edit_disk(disk => { disk.ignores_case = true })
    scenarios.main_host().run_function(() => {
      io.make_folders("folder")
      file_details.make_symlink("x", "link")
      file_details.make_symlink("..", "folder/up")
    })

    if contents is some(text) { write_file("x", text) }
    expect run_command(arguments) == refusal("the same file is named twice")
    expect read_file_bytes("x")?.utf8_lossy() == contents
    expect scenarios.main_host().run_function(() => file_details.link_target("link")) == "x".bytes
  })
}

test "two new names that the disk takes for one leave no file, even if their drafts differ"
    with scenarios {
  with_tool(() => {
    scenarios.main_host().edit_disk(disk => { disk.ignores_case = true })
    names = names_on_disk()
    expect run_command("say toy.rom 1 --audio é --jaw É") == refusal("the same file is named twice")
    expect names_on_disk() == names
  })
}

test "both outputs can be thrown away, to time a sentence" with scenarios {
  hello = PhraseFile { text: "hi: hh-ax 'l-ow.", summary: "1 phrase in 16 of 4096 bytes\n" }
  with_tool(hello, () => {
    // This would clip, if the audio were made.
    expect run_command("say toy.rom hi --volume 400 --audio /dev/null --jaw /dev/null")
      == CommandResult { stdout: "7550 samples, 755 ms\n" }
    expect run_command("say toy.rom hi --audio a.out --jaw a.out")
      == refusal("the same file is named twice")
  })
}

test "any two outputs work as each does alone, unless they're one real file" with scenarios {
  names = ["/dev/null", "/dev/./null", "a", "b"]
  (audio_file, jaw_file) = (each(names), each(names))
  with_tool(() => {
    alone = run_say("1")
    (some(audio), some(jaw_bytes)) = outputs() else panic("say wrote them")

    ended = run_command("say toy.rom 1 --audio {audio_file} --jaw {jaw_file}")
    is_refused = audio_file == jaw_file and audio_file is "a" | "b"
    expect ended == if is_refused { refusal("the same file is named twice") } else { alone }
    for name in ["a", "b"] {
      expect read_file_bytes(name)
        == if is_refused {
          none
        } else if name == audio_file {
          some(audio)
        } else if name == jaw_file {
          some(jaw_bytes)
        } else {
          none
        }
    }
  })
}
