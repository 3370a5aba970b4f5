import ./samples { Sample, phrases_in }

// Makes each request after running for its number of ticks, and then runs until the toy is idle.
fn run(phrases: [Phrase], motor: Motor, requests: [(Int, Size)]) -> List<Tick> {
  var toy = Toy(phrases, motor), ticks = List<Tick>()
  for (wait, phrase) in requests {
    for _ in 0..wait { ticks.push(toy.tick()) }
    toy.request(phrase)
  }

  while not toy.is_idle() { ticks.push(toy.tick()) }
  ticks
}

// Each sound that's heard, with the tick at which it starts.
fn heard(ticks: [Tick]) -> Text {
  var starts = List<Text>()
  for at, tick in ticks {
    if tick.beat.note is some(note) and note.elapsed == 0 {
      starts.push("{note.frame.sound.name}@{at}")
    }
  }

  starts.join(" ")
}

const examples = "'n-aa-m d-aa, d-aa\n's-iy\n'b-iy"
const quick = Motor { travel: 10, lag: 4 }

fn hear(motor: Motor, requests: [(Int, Size)]) -> Text {
  heard(run(phrases_in(examples), motor, requests))
}

test "the voice starts when the motor does" {
  expect hear(quick, [(0, 0)]) == "n@4 aa@17 m@51 d@67 aa@79 pause@107 d@147 aa@159"
}

test "an interruption waits for the end of the syllable" {
  expect hear(quick, [(0, 0), (each(5, 30, 63), 1)]) == "n@4 aa@17 m@51 s@67 iy@88"
}

test "the next syllable isn't heard, even if the motor has been sent its start" {
  expect hear(quick, [(0, 0), (66, 1)]) == "n@4 aa@17 m@51 s@70 iy@91"
  expect hear(quick, [(0, 0), (67, 1)]) == "n@4 aa@17 m@51 s@71 iy@92"
  expect hear(quick, [(0, 0), (68, 1)]) == "n@4 aa@17 m@51 d@67 aa@79 s@107 iy@128"
}

test "an interruption doesn't wait for a pause" {
  expect hear(quick, [(0, 0), (110, 1)]) == "n@4 aa@17 m@51 d@67 aa@79 pause@107 s@114 iy@135"
}

test "an interruption that starts with the lips waits for the jaw" {
  // The vowel ends at 107, with the jaw 7 ticks from shut.
  expect hear(quick, [(0, 0), (80, 2)]) == "n@4 aa@17 m@51 d@67 aa@79 b@114 iy@128"
}

test "the longest wait for a phrase is the motor's lag and then its whole travel" {
  // The first ^aa lasts 43 ticks and leaves the jaw wide open, and the second has been commanded.
  ticks = run(phrases_in("^aa ^aa\n'b-iy"), Motor { travel: 30, lag: 10 }, [(0, 0), (53, 1)])
  expect heard(ticks) == "aa@10 b@{53 + 10 + 30} iy@107"
}

test "of two phrases that wait for one syllable, the later is spoken" {
  expect hear(quick, [(0, 0), (20, 1), (each(0, 10, 43), 2)]) == "n@4 aa@17 m@51 b@67 iy@81"
}

// A generated Sound seldom closes the lips, so half of these requests are for phrases that do.
type Choice = Int where 0 <= it < 4
type Requests = List<(u8, Choice)> where it.size <= 8

test "a motor that's fed the commands is shut for every p, b and m" (
  first: Sample,
  second: Sample,
  motor: Motor,
  requests: Requests,
) {
  phrases = [first.phrase(), second.phrase()] + phrases_in("^m-aa ^aa-m-p b-ay\n's-p-ay ^aa")
  ticks = run(phrases, motor, requests.map(((wait, phrase)) => (Int(wait), phrase)))

  var position = 0
  for at, tick in ticks {
    start = position
    target = if at < motor.lag { 0 } else { ticks[at - motor.lag].command }
    if position < target { position += 1 } else if position > target { position -= 1 }

    expect tick.beat.jaw.start == start and position <= motor.travel
    if tick.beat.note?.frame.sound is some(:p | :b | :m) { expect start == 0 and position == 0 }
  }

  expect position == 0
}

test "whenever it's interrupted, a phrase is unchanged up to the end of that syllable" {
  motor = Motor { travel: each(1, 20, 60), lag: each(0, 4, 50) }
  phrases = phrases_in("^m-aa ax 'b-ih-g, s-m-ay-l\n's-iy")
  alone = run(phrases, motor, [(0, 0)]).map(tick => tick.beat.note)

  for asked in 0..alone.size {
    var end = asked
    while alone.get(end) is some(some(note)) and note.frame.sound != :pause {
      if note.frame.start is not none and note.elapsed == 0 { break }
      end += 1
    }

    notes = run(phrases, motor, [(0, 0), (asked, 1)]).map(tick => tick.beat.note)
    start = max(end, asked + motor.lag)
    expect notes[..end] == alone[..end]
    expect notes[end..start].all(note => note is none)
    expect notes[start] is some(first) and first.phrase == 1 and first.index == 0
    expect notes[start..].all(note => note?.phrase != 0)
  }
}
