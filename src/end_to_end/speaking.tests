// `say` times each sound by its options, and writes audio that matches the jaw file.
import server/scenarios { CommandResult, read_file, read_file_bytes, run_command }
import ../glide { Glider }
import ../main {
  Place, Row, jaw_rows, outputs, refusal, run_say, sounds_heard, untidy_phrases, with_tool,
}
import ../phrases { Phrase }
import ../samples { phrases_in }
import ../sequencer { Note }
import ../voice { Voice }

test "say writes as many samples at any pitch, and the same jaw movements" with scenarios {
  with_tool(() => {
    // The last vowel ends at 435 ms, the jaw takes 35 to shut, and then there's a rest of 250.
    expect run_say("1 --pitch {each(50, 110, 400)}")
      == CommandResult { stdout: "7200 samples, 720 ms\n" }
    expect read_file_bytes("out.wav")?.size == 44 + 2 * 7200
    expect sounds_heard() == "m@20 aa@100 m@280 ax@360"
  })
}

test "the motor's options and an interruption change the timing" with scenarios {
  with_tool(() => {
    expect run_say("1 --jaw-travel 150 --jaw-lag 0").exit_code == 0
    expect sounds_heard() == "m@0 aa@80 m@350 ax@430"
    expect run_say("1 --interrupt 2@50").exit_code == 0
    expect sounds_heard() == "m@20 aa@100 hh@280 ay@350"
  })
}

test "the slowest motor works at the highest pitch" with scenarios {
  with_tool(untidy_phrases, () => {
    expect run_say("ma 4 --jaw-travel 2000 --jaw-lag 500 --pitch 400")
      == CommandResult { stdout: "32100 samples, 3210 ms\n" }
  })
}

test "of the phrases that are asked for at the very start, only the last is heard" with scenarios {
  with_tool(untidy_phrases, () => {
    expect run_say("ma --interrupt seven@0 --interrupt 4@0")
      == CommandResult { stdout: "9050 samples, 905 ms\n" }
    expect jaw_rows().all(row => row.place.phrase is "" | "4")
  })
}

// The note that each row of a jaw file names. The voice has no use for the jaw's part of a note.
fn notes_in(rows: [Row], phrases: [Phrase]) -> List<Note?> {
  var notes = List<Note?>()
  for run in rows.chunks_by(row => row.place) {
    place = run[0].place
    if place == Place { phrase: "", frame: "", sound: "" } {
      notes.grow_by(run.size, none)
      continue
    }

    (phrase, index) = (counted_from_zero(place.phrase), counted_from_zero(place.frame))
    frame = phrases[phrase].frames[index]
    for elapsed in 0..run.size {
      notes.push(Note {
        phrase,
        index,
        frame,
        elapsed,
        length: run.size,
        jaw_at_start: 0,
        opening: 0,
        gap: none,
      })
    }
  }

  notes
}

fn counted_from_zero(cell: Str) -> Int { (cell.to_int() else panic("it's a number")) - 1 }

test "the audio is exactly what the jaw file's rows describe" with scenarios {
  (travel, lag, pitch) = each((100, 20, 110), (5, 0, 50), (600, 500, 400))
  with_tool(() => {
    options = "--jaw-travel {travel} --jaw-lag {lag} --pitch {pitch}"
    expect run_say("1 2 --interrupt 2@{lag + 100} --interrupt 1@{lag + 700} {options}").exit_code
      == 0

    phrases = phrases_in(read_file("toy.txt") else panic("it was packed"))
    var glider = Glider(phrases), speaker = Voice(), samples = List<u8>()
    for note in notes_in(jaw_rows(), phrases) {
      for sample in speaker.render(glider.controls(note, pitch)) {
        samples.put_le16(u16.wrap(sample))
      }
    }

    audio = read_file_bytes("out.wav") else panic("say wrote it")
    expect audio[44..] == samples
  })
}

test "say refuses what it can't do, and writes nothing" with scenarios {
  with_tool(() => {
    expect run_say("") == refusal("name a phrase to say, by its number")
    expect run_say("0") == refusal("there's no phrase 0, as the ROM has 2")
    expect run_say("1 --interrupt 3@0") == refusal("there's no phrase 3, as the ROM has 2")
    expect run_say("1 --interrupt 2+bob@0") == refusal(`there's no phrase called "bob"`)
    for option in [
      "-1",
      "+1",
      "bob 1+",
      "bob --interrupt +1@0",
      "--interrupt -1@0",
      "--pitch 49",
      "--pitch 401",
      "--volume -1",
      "--volume 401",
      "--jaw-travel 0",
      "--jaw-travel 2005",
      "--jaw-lag 12",
      "--interrupt 2",
      "--interrupt 2@-5",
    ] {
      expect run_say("1 {option}").exit_code == 2
    }

    expect run_command("say toy.rom 1 --audio out.wav --jaw missing/out.csv").exit_code == 2
    expect run_command("say toy.rom 1 --audio out.wav --jaw toy.rom")
      == refusal("the same file is named twice")
    expect outputs() == (none, none)
  })
}
