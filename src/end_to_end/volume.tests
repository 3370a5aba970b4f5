// `--volume` scales the audio, and is refused if it would clip.
import server/scenarios { CommandResult, run_command }
import ../main {
  PhraseFile, names_on_disk, outputs, refusal, run_say, untidy_phrases, whole_disk, with_tool,
}
import ../recording { samples_in }

// `hi` clips at the highest volumes, and `two` is quiet enough for any.
const greetings = PhraseFile {
  text: "hi: hh-ax 'l-ow.\nno: 'n-ow!\nsee: y-uw 's-iy _?\ntwo: 't-uw",
  summary: "4 phrases in 39 of 4096 bytes\n",
}

test "the volume scales every sample, and changes nothing else" with scenarios {
  (arguments, volume, printed) = each(
    ("see:n=2", 400, "9750 samples, 975 ms\n"),
    ("see:n=2 hi --interrupt no@200 --pitch 180", 50, "17750 samples, 1775 ms\n"),
    ("hi", 0, "7550 samples, 755 ms\n"),
    ("hi", 100, "7550 samples, 755 ms\n"),
    ("hi", 266, "7550 samples, 755 ms\n"),
  )

  with_tool(greetings, () => {
    expect run_say(arguments) == CommandResult { stdout: printed }
    (some(usual), usual_jaw) = outputs() else panic("say wrote them")

    expect run_say("{arguments} --volume {volume}") == CommandResult { stdout: printed }
    (some(audio), jaw_bytes) = outputs() else panic("say wrote them")
    expect samples_in(audio) == samples_in(usual).map(sample => sample * volume / 100)
    expect audio[..44] == usual[..44] and jaw_bytes == usual_jaw
  })
}

test "a volume has to be a whole number from 0 to 400" with scenarios {
  volume = each("401", "-1", "1.5", "50%", "loud", "99999999999999999999")
  with_tool(greetings, () => {
    ended = run_say("hi --volume {volume}")
    expect ended.exit_code == 2 and ended.stdout == "" and ended.stderr.contains("--volume")
    expect outputs() == (none, none)
  })
}

test "the help shows the volume" with scenarios {
  with_tool(() => {
    expect run_command("say --help").stdout.contains("--volume PERCENT")
  })
}

test "an emphatic vowel is too loud for the highest volume" with scenarios {
  with_tool(untidy_phrases, () => {
    expect run_say("ma").exit_code == 0
    before = whole_disk()
    expect run_say("ma --volume 400")
      == refusal("the audio would clip at a volume of 400, and the loudest that fits is 212")
    expect whole_disk() == before
  })
}

// At the usual volume these peak at -12275, -12209 and -11981.
test "a volume that would clip is refused, and neither file is touched" with scenarios {
  (arguments, loudest) =
    each(("hi", 266), ("two two two two two two hi", 268), ("two --interrupt hi@2000", 273))

  (volume, has_old_files) = (each(loudest + 1, 400), each(false, true))
  with_tool(greetings, () => {
    if has_old_files { expect run_say("two --volume {volume}").exit_code == 0 }
    names = names_on_disk()
    before = outputs()
    expect run_say("{arguments} --volume {volume}") == refusal(
      "the audio would clip at a volume of {volume}, and the loudest that fits is {loudest}"
    )
    expect outputs() == before
    expect names_on_disk() == names
    expect run_say("{arguments} --volume {loudest}").exit_code == 0
  })
}
