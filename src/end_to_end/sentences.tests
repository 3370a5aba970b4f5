// `list` and `say` put sentences together from names, blanks and numbers.
import server/scenarios { CommandResult, read_file_bytes, run_command, write_file }
import ../main {
  PhraseFile, jaw_rows, outputs, refusal, run_say, sounds_heard, untidy_phrases, with_tool,
}

test "list writes out sentences, or prints nothing if one is refused" with scenarios {
  with_tool(() => {
    expect run_command("list toy.rom 1+2 1")
      == CommandResult { stdout: "'m-aa m-ax ^hh-ay!\n'm-aa m-ax.\n" }
    expect run_command("list toy.rom 1 2+bob") == refusal(`there's no phrase called "bob"`)

    malformed = run_command("list toy.rom 1 bob 2+")
    expect malformed.exit_code == 2 and malformed.stdout == ""
  })
}

test "a phrase's number and an n= may have leading zeros" with scenarios {
  with_tool(untidy_phrases, () => {
    expect run_command("list toy.rom hum:n=007 04+01")
      == CommandResult { stdout: "hh-m-m, 's-eh v-ax-n?\n'b-iy-p 'b-uw-p ^m-aa m-ax!\n" }
  })
}

test "the jaw file names the stored phrase and frame that each sound comes from" with scenarios {
  with_tool(() => {
    expect run_say("2+1 2 2+1").exit_code == 0
    var places = jaw_rows().map(row => "{row.place.phrase},{row.place.frame},{row.place.sound}")
    places.dedup()
    joined = "2,1,hh 2,2,ay 1,1,m 1,2,aa 1,3,m 1,4,ax"
    expect places.join(" ") == ",, {joined} ,, 2,1,hh 2,2,ay ,, {joined} ,,"
  })
}

test "an interruption drops all that's left of a sentence" with scenarios {
  with_tool(() => {
    expect run_say("1+1+1 --interrupt 2+2@50").exit_code == 0
    expect sounds_heard() == "m@20 aa@100 hh@280 ay@350 hh@600 ay@670"
  })
}

// The audio and the jaw file, less the columns that say where each sound is stored.
fn heard_and_seen() -> (List<u8>?, List<Text>) {
  (outputs().0, jaw_rows().map(row => "{row.ms},{row.command},{row.position},{row.place.sound}"))
}

test "a sentence sounds and moves as the same sounds do on one line" with scenarios {
  (travel, lag, pitch) = each((100, 20, 110), (5, 0, 50), (600, 500, 400))
  with_tool(() => {
    options = "--jaw-travel {travel} --jaw-lag {lag} --pitch {pitch}"
    write_file("parts.txt", "'m-aa m-ax\n^hh-ay!\nhi: ^hh-ay _\nboth: _ _!")
    expect run_command("pack parts.txt -o toy.rom").exit_code == 0
    expect run_say("2+1 both:1:2 --interrupt hi:1@{lag + 1000} {options}").exit_code == 0
    joined = heard_and_seen()

    write_file("lines.txt", "^hh-ay 'm-aa m-ax\n'm-aa m-ax ^hh-ay!")
    expect run_command("pack lines.txt -o toy.rom").exit_code == 0
    expect run_say("1 2 --interrupt 1@{lag + 1000} {options}").exit_code == 0
    expect heard_and_seen() == joined
  })
}

const scores = PhraseFile {
  text: """
    # Scores: a small set
    score: y-uw 's-k-ao-r-d _ 'p-oy-n-t-s!
    sum: 'w-ah-t ih-z _ p-l-ah-s _?
    hello: hh-ax 'l-ow, _!
    'b-aa-b.
    two: 't-uw
    five: 'f-ay-v?
    forty: 'f-ao-r t-iy
    hundred: 'hh-ah-n d-r-ih-d
    thousand: 'th-aw z-ax-n-d
    ma_2: ^m-aa!  # note: a shout
    """,
  summary: "10 phrases in 129 of 4096 bytes\n",
}

test "list shows names and blanks, and its output packs to the same ROM" with scenarios {
  with_tool(scores, () => {
    listed = run_command("list toy.rom").stdout
    expect listed.lines() == [
      "score: y-uw 's-k-ao-r-d _ 'p-oy-n-t-s!  # 1",
      "sum: 'w-ah-t ih-z _ p-l-ah-s _?  # 2",
      "hello: hh-ax 'l-ow, _!  # 3",
      "'b-aa-b.  # 4",
      "two: 't-uw.  # 5",
      "five: 'f-ay-v?  # 6",
      "forty: 'f-ao-r t-iy.  # 7",
      "hundred: 'hh-ah-n d-r-ih-d.  # 8",
      "thousand: 'th-aw z-ax-n-d.  # 9",
      "ma_2: ^m-aa!  # 10",
    ]

    write_file("listed.txt", listed)
    expect run_command("pack listed.txt -o again.rom").exit_code == 0
    expect read_file_bytes("again.rom") == read_file_bytes("toy.rom")
  })
}

test "list fills blanks with phrases and numbers" with scenarios {
  with_tool(scores, () => {
    asked = "score:forty+two sum:n=2:n=205 hello:4 hello+score:4:n=42005 ma_2+five n=500040"
    expect run_command("list toy.rom {asked}").stdout.lines() == [
      "y-uw 's-k-ao-r-d 'f-ao-r t-iy 't-uw 'p-oy-n-t-s!",
      "'w-ah-t ih-z 't-uw p-l-ah-s 't-uw 'hh-ah-n d-r-ih-d 'f-ay-v?",
      "hh-ax 'l-ow, 'b-aa-b!",
      "hh-ax 'l-ow, 'b-aa-b y-uw 's-k-ao-r-d 'f-ao-r t-iy 't-uw 'th-aw z-ax-n-d 'f-ay-v 'p-oy-n-t-s!",
      "^m-aa 'f-ay-v?",
      "'f-ay-v 'hh-ah-n d-r-ih-d 'th-aw z-ax-n-d 'f-ao-r t-iy.",
    ]
  })
}

test "a sentence is spoken as one phrase, with one rest" with scenarios {
  with_tool(scores, () => {
    expect run_say("ma_2+4 --jaw-travel 400")
      == CommandResult { stdout: "13800 samples, 1380 ms\n" }
    expect run_say("score:n=42 two --interrupt hello:ma_2@800")
      == CommandResult { stdout: "29300 samples, 2930 ms\n" }
  })
}

test "a sentence that can't be put together is refused, and nothing is written" with scenarios {
  (sentence, message) = each(
    ("score:n=62", `there's no phrase called "sixty"`),
    ("sum:two", "a sentence has 2 blanks, but 1 part after a colon"),
    ("1", "a sentence has 1 blank, but 0 parts after a colon"),
    ("two:two", "a sentence has 0 blanks, but 1 part after a colon"),
    ("score:hello:4", "a part that fills a blank can't have a blank of its own"),
    ("two" + "+two".repeat(2043), "a sentence has 4088 sounds and pauses, and the most is 4087"),
  )

  with_tool(scores, () => {
    expect run_command("list toy.rom two {sentence}") == refusal(message)
    expect run_say("two {sentence}") == refusal(message)
    expect run_say("two --interrupt {sentence}@0 --interrupt two@0") == refusal(message)
    expect run_say("{sentence} n=1000000").exit_code == 2
    expect outputs() == (none, none)
  })
}

const gapped_hundred = PhraseFile {
  text: """
    hi: hh-ax 'l-ow.
    no: 'n-ow!
    see: y-uw 's-iy _?
    one: 'w-ah-n
    two: 't-uw
    hundred: 'hh-ah-n _ d-r-ih-d
    """,
  summary: "6 phrases in 64 of 4096 bytes\n",
}

test "n= refuses a word that has a blank, whether or not it's filled" with scenarios {
  sentence = each("n=102:one", "n=102", "n=100:two", "see:n=200", "see:n=200:one", "see+n=100:1:1")
  refused = refusal(`n= can't use the word "hundred", as it has a blank`)
  with_tool(gapped_hundred, () => {
    expect run_say(sentence) == refused
    expect run_say("hi --interrupt {sentence}@0") == refused

    // It makes no difference that the same phrases have just been asked for by name.
    expect run_say("one+hundred:two {sentence}") == refused
    expect run_command("list toy.rom one+hundred:two {sentence}") == refused
    expect outputs() == (none, none)
  })
}

test "a number word's blank can be filled if it's asked for by name or number" with scenarios {
  with_tool(gapped_hundred, () => {
    expect run_command("list toy.rom {each("one+hundred:two", "n=1+6:n=2")} n=2")
      == CommandResult { stdout: "'w-ah-n 'hh-ah-n 't-uw d-r-ih-d.\n't-uw.\n" }
  })
}
