import ./samples { phrases_in }

// Each phrase that's heard, with the millisecond at which it starts, and then the time at the end.
fn timeline(playlist: [Size], interruptions: [(Size, Size)]) -> Text {
  // These last 310 and 240 ms, and leave the jaw shut.
  phrases = phrases_in("'aa-m\nm m m")
  script = Script {
    playlist,
    interruptions: interruptions.map(((phrase, at_ms)) => Interruption { phrase, at_ms }),
  }

  var text = "", now_ms = 0
  var show = Performance(phrases, Motor { travel: 10, lag: 4 }, script)
  while not show.is_over() {
    tick = show.tick()
    if tick.beat.note is some(note) and note.index == 0 and note.elapsed == 0 {
      text.add("{note.phrase}@{now_ms} ")
    }

    now_ms += 5
  }

  "{text}end@{now_ms}"
}

test "phrases take turns, with a rest after each" {
  expect timeline([1], []) == "1@20 end@510"
  expect timeline([1, 0, 1], []) == "1@20 0@530 1@1110 end@1600"
}

test "the playlist goes on after an interruption" {
  expect timeline([1, 1], [(0, 50)]) == "1@20 0@100 1@680 end@1170"
}

test "a request between two ticks is seen at the second" {
  expect timeline([1], [(0, 100)]) == "1@20 0@120 end@680"
  expect timeline([1], [(0, 101)]) == "1@20 0@180 end@740"
}

test "interruptions go by their times, and the last of a tie wins" {
  expect timeline([], [(0, 2000), (1, 1000)]) == "1@1020 0@2020 end@2580"
  expect timeline([], [(0, 0), (1, 0)]) == "1@20 end@510"
}
