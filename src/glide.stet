// Turns the sequencer's notes into the voice's controls, gliding from each frame to the next.
import ./melody { Contour, Height }
import ./mouth { Shape }
import ./phrases { Phrase }
import ./sequencer { Note }
import ./sounds { Percent, Sound }
import ./voice { Bandwidth, Controls, Resonance }

// The pitch that a phrase's tune moves around, in hertz.
pub type Pitch = Int where 50 <= it <= 400

// The mouth takes this long to move between a sound's own shape and the edge of its frame.
const glide_ticks = 9
const burst_ticks = 3
const puff_ticks = 8

// What the mouth does during one frame. It glides from `entry` to its own shape, which drifts from
// `start` to `end`, and then on to `exit`.
data Gesture {
  entry: Shape,
  start: Shape,
  end: Shape,
  exit: Shape,
  contour: Contour,
  loudness: Percent,
  has_puff: Bool,
}

pub type Glider {
  phrases: [Phrase],
  gesture: Gesture?,
  shape: Shape,
  height: Height,
  buzz: Percent,
}

pub fn Glider.new(phrases: [Phrase]) -> Glider {
  Glider { phrases, gesture: none, shape: mouth.starting_shape(:pause), height: 1000, buzz: 0 }
}

// Call this once in each tick, with the note that's being heard.
pub fn Glider.controls(edit self, note: Note?, pitch: Pitch) -> Controls {
  claim never allocates

  var sources = silence
  if note is some(playing) and playing.frame.sound != :pause {
    follows_silence = @gesture is none
    if playing.elapsed == 0 { @gesture = @plan(playing) }
    gesture = @gesture else panic("a frame is heard from its start")
    @shape = gesture.shape_at(playing)
    sources = gesture.sources_at(playing)

    // The pitch eases toward the tune, and never jumps while it's heard.
    height = gesture.height_at(playing)
    @height = if follows_silence { height } else { mouth.between(@height, height, 1, 6) }
  } else {
    @gesture = none
  }

  // The buzz swells and fades over a few ticks, so that it doesn't click.
  @buzz = (@buzz + sources.buzz) / 2

  var resonances = [
    Resonance { center: @shape.first, bandwidth: sources.bandwidths[0] },
    Resonance { center: @shape.second, bandwidth: sources.bandwidths[1] },
    Resonance { center: @shape.third, bandwidth: sources.bandwidths[2] },
  ]

  var friction = 0
  if sources.friction > 0 and note is some(playing) {
    front = mouth.friction_of(playing.frame.sound, @shape.second) else panic("this sound hisses")
    resonances[2] = front.resonance
    friction = front.level * sources.friction / 100
  }

  Controls {
    pitch: pitch * @height / 100,
    buzz: @buzz,
    breath: sources.breath,
    friction,
    resonances,
  }
}

fn Glider.plan(self, note: Note) -> Gesture {
  phrase = @phrases[note.phrase]
  sound = note.frame.sound
  next = phrase.frames.get(note.index + 1)?.sound else Sound.pause

  // An h is a breath through the shape of what follows it.
  start = mouth.starting_shape(if sound == :hh { next } else { sound })
  end = if sound == :hh { start } else { mouth.ending_shape(sound) }
  pull = mouth.firmness(next)
  Gesture {
    entry: if @gesture is none { start } else { @shape },
    start,
    end,
    exit: end.toward(mouth.starting_shape(next), pull, max(pull + mouth.firmness(sound), 1)),
    contour: melody.contour(phrase, note.index),
    loudness: phrase.stress_at(note.index).loudness,
    has_puff: note.frame.start is none and releases_puff(phrase.frames[note.index - 1]),
  }
}

// A puff of breath follows the p of "pin", but not the p of "spin" or the b of "bin".
fn releases_puff(frame: phrases.Frame) -> Bool {
  frame.start is not none and frame.sound is :p | :t | :k
}

fn Gesture.shape_at(self, note: Note) -> Shape {
  // A vowel holds its first shape for a third of its length before it drifts.
  held = note.length / 3
  own = @start.toward(@end, max(note.elapsed - held, 0), note.length - held)

  edge = min(glide_ticks, note.length / 2)
  left = note.length - note.elapsed - 1
  if note.elapsed < edge { return @entry.toward(own, note.elapsed + 1, edge) }
  if left < edge { @exit.toward(own, left, edge) } else { own }
}

fn Gesture.height_at(self, note: Note) -> Height {
  mouth.between(@contour.start, @contour.end, note.elapsed + 1, note.length)
}

// What drives the resonators, and how sharply they ring.
data Sources {
  buzz: Percent = 0,
  breath: Percent = 0,
  friction: Percent = 0,
  bandwidths: [Bandwidth; 3],
}

const clear: [Bandwidth; 3] = [80, 100, 160]
const breathy: [Bandwidth; 3] = [300, 140, 200]
const nasal: [Bandwidth; 3] = [80, 260, 300]
const muffled: [Bandwidth; 3] = [100, 500, 600]
const silence = Sources { bandwidths: clear }

fn Gesture.sources_at(self, note: Note) -> Sources {
  sound = note.frame.sound
  murmur = if sound.is_voiced() { 30 } else { 0 }
  closed = Sources { buzz: murmur / 2, bandwidths: muffled }
  left = note.length - note.elapsed

  // A hiss takes four ticks to build up, and three to die down.
  swell = min(min(25 * (note.elapsed + 1), 34 * left), 100)
  hissing = Sources { buzz: murmur, friction: swell * (100 - murmur) / 100, bandwidths: clear }

  match sound.manner {
    :vowel | :approximant if @has_puff and note.elapsed < min(puff_ticks, note.length / 2) => {
      Sources { breath: 100, bandwidths: breathy }
    }
    :vowel => Sources { buzz: @loudness, bandwidths: clear }
    :approximant => Sources { buzz: @loudness * 4 / 5, bandwidths: clear }
    :nasal => Sources { buzz: @loudness * 2 / 3, bandwidths: nasal }
    :fricative if sound == :hh => Sources { breath: swell, bandwidths: breathy }
    :fricative => hissing
    :affricate => if note.elapsed < note.length * 2 / 5 { closed } else { hissing }
    :stop => if left > burst_ticks { closed } else { hissing }
    :silence => silence
  }
}
