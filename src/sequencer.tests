import ./samples { Sample, phrase_in }

fn play(phrase: Phrase, travel: Travel) -> List<Beat> {
  phrases: List<Phrase> = [phrase]
  var sequencer = Sequencer(phrases, travel), beats = List<Beat>()
  sequencer.request(0)
  while not sequencer.is_idle() { beats.push(sequencer.tick()) }
  beats
}

fn first_notes(beats: [Beat]) -> List<Note> {
  beats.filter_map(beat => beat.note).filter(note => note.elapsed == 0)
}

fn lengths(text: Str, travel: Travel) -> List<Int> {
  first_notes(play(phrase_in(text), travel)).map(note => note.length)
}

test "stress and the end of a clause stretch a vowel" {
  expect lengths("d-aa 'd-aa ^d-aa d-aa, 'aa-d", 20) == [12, 21, 12, 34, 12, 43, 12, 28, 40, 46, 12]
}

test "a slow motor slows only the vowel before a lip-closing sound" {
  // The jaw opens 90% of its travel for this vowel, and has to come back.
  expect lengths("'m-aa m-ax", 10) == [16, 34, 16, 15]
  expect lengths("'m-aa m-ax", 30) == [16, 54, 16, 15]

  // It can use the 21 ticks of an s for that.
  expect lengths("'m-aa-s m-ax", 30) == [16, 34, 21, 16, 15]
  expect lengths("'n-aa n-ax", 30) == [13, 34, 13, 15]
}

test "a very slow motor opens for the vowel's usual length, and then has to come back" {
  beats = play(phrase_in("'aa m-ax"), 400)
  expect beats[..68].map(beat => beat.jaw.end())
    == List.filled_by(34, at => at + 1) + List.filled_by(34, at => 33 - at)
  expect beats[68].note?.frame.sound == :m
}

test "the jaw is told to shut in time, with at most a tick to spare" {
  beats = play(phrase_in("'aa m-ax"), 10)
  expect beats[..34].map(beat => beat.jaw.target) == List.filled(24, 9) + List.filled(10, 0)
  expect beats[32].jaw.start == 1 and beats[33].jaw.start == 0
}

test "once it's told to shut, the jaw isn't told anything else before the lips close" {
  beats = play(phrase_in("'b-ao-t-s m"), each(1..=60))
  targets = beats[14..].map(beat => beat.jaw.target)
  expect targets[targets.find(shut) else panic("it shuts")..].all(target => target == shut)
}

// Tries every way that the jaw could move, to see if it can reach `widest` during a vowel and be
// shut `gap` ticks after it.
fn is_possible(start: Int, widest: Int, vowel: Int, gap: Int) -> Bool {
  var states = Set.of([(start, start >= widest)])
  for tick in 0..vowel + gap {
    var following = Set<(Int, Bool)>()
    for (position, has_opened) in states {
      for to in max(position - 1, 0)..=min(position + 1, widest) {
        following.add((to, has_opened or (to == widest and tick < vowel)))
      }
    }

    states = following
  }

  states.has((0, true))
}

test "a vowel is slowed by the least that lets the jaw open and shut" {
  for usual in 1..6 {
    for start in 0..8 {
      for wanted in 0..8 {
        for gap in 0..8 {
          var widest = start, least = usual
          for _ in 0..usual { widest += Int(widest < wanted) }
          while not is_possible(start, widest, least, gap) { least += 1 }
          expect jaw.vowel_ticks(usual, start, wanted, gap) == least
        }
      }
    }
  }
}

test "every frame plays in order, and the jaw opens and is shut in time" (
  sample: Sample,
  travel: Travel,
) {
  phrase = sample.phrase()
  beats = play(phrase, travel)
  expect first_notes(beats).map(note => note.frame) == phrase.frames

  var at = 0
  for index, note in first_notes(beats) {
    moves = beats[at..at + note.length].map(beat => beat.jaw)
    usual = phrase.usual_ticks(index)
    if note.frame.sound is :p | :b | :m {
      expect moves.all(move => move.start == 0 and move.end() == 0)
    }

    if note.frame.sound.is_vowel() {
      reachable = min(note.opening, moves[0].start + usual)
      expect moves.any(move => max(move.start, move.end()) >= reachable)
    }

    // While a frame is slowed, the jaw has no time to rest.
    expect note.length == usual
      or (note.length > usual and moves.all(move => move.end() != move.start))
    if not phrase.frames[index + 1..].any(frame => frame.sound is :p | :b | :m) {
      expect note.length == usual
    }

    at += note.length
  }
}
