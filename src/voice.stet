// Makes the audio, in integers: a buzz and a hiss, shaped by three resonators in a row.
//
//   buzz ---+--> first --> second --+--> third --> samples
//   hiss ---+ (breath)              |
//   hiss ---------------------------+ (friction)
//
// Friction skips two resonators because it's made at the front of the mouth.
import math { pi }
import ./sounds { Percent, tick_ms }

pub const sample_rate = 10_000
pub const tick_samples = sample_rate * tick_ms / 1000

pub type Hertz = Int where 0 < it < sample_rate / 2
pub type Bandwidth = Int where 50 <= it <= 3000

// The buzz's frequency, in tenths of a hertz.
pub type Decihertz = Int where 200 <= it <= 10_000

pub data Resonance { center: Hertz, bandwidth: Bandwidth }

// The settings for one tick.
pub data Controls {
  pitch: Decihertz,
  buzz: Percent,
  breath: Percent,
  friction: Percent,
  resonances: [Resonance; 3],
}

pub type Voice { buzz: Buzz = Buzz {}, hiss: Hiss = Hiss {}, resonators: [Resonator; 3] }

pub fn Voice.new() -> Voice { Voice { resonators: [Resonator {}; 3] } }

// Signals have eight bits below a sample's lowest, so that the resonators' rounding isn't heard.
const signal_scale = 256

// These balance the sources, and leave room for the loudest resonance.
const buzz_gain = 24
const breath_gain = 3
const friction_gain = 4

pub fn Voice.render(edit self, controls: Controls) -> [i16; tick_samples] {
  claim never allocates

  resonances = controls.resonances
  tunings = [tune(resonances[0]), tune(resonances[1]), tune(resonances[2])]
  step = controls.pitch * cycle / (10 * sample_rate)

  // Above 110 Hz, the pulses are made softer as they crowd together. Making lower ones louder would
  // clip their peaks.
  buzz_level = controls.buzz * buzz_gain * 32 / max(controls.pitch, 1100).isqrt()
  breath_level = controls.breath * breath_gain
  friction_level = controls.friction * friction_gain

  var samples = [i16(0); tick_samples]
  for edit sample in samples {
    hiss = @hiss.next()
    throat = (@buzz.next(step) * buzz_level + hiss * breath_level) / 32
    first = @resonators[0].next(tunings[0], throat, 0)
    second = @resonators[1].next(tunings[1], first, 0)
    third = @resonators[2].next(tunings[2], second, hiss * friction_level / 32)

    // A converter saturates at its limits, where wrapping around would crack.
    sample = i16((third / signal_scale).clamp(-32768, 32767))
  }

  samples
}

const cycle = 1 << 16

// A sawtooth.
type Buzz { phase: u16 = 0, previous: i32 = 0 }

fn Buzz.next(edit self, step: Int) -> Int {
  require 0 < step < cycle

  // Averaging over the sample puts the wave's drop between two samples, which keeps the pitch even.
  var level = Int(@phase) + step / 2 - cycle / 2
  @phase = @phase +% u16(step)
  if @phase < step { level -= Int(@phase) * cycle / step }

  // Boosting the treble makes up for the higher resonances of a real mouth.
  level - Int(replace(edit @previous, i32(level))) * 13 / 16
}

// Noise from a linear congruential generator, with its lowest and highest frequencies taken out.
type Hiss { state: u32 = 1, last: i16 = 0, before_last: i16 = 0 }

fn Hiss.next(edit self) -> Int {
  @state = @state *% 1664525 +% 1013904223
  noise = i16.wrap(@state >> 16)
  filtered = Int(noise) - @before_last
  (@last, @before_last) = (noise, @last)
  filtered
}

// Coefficients have 14 bits after the point.
const one = 1 << 14

// The weights of a resonator's input, and of its last two outputs.
data Tuning { input: i32, last: i32, before_last: i32 }

// This table is worked out when the program is built, so no float is needed to run it.
const cosine_step = 10

const cosines: List<i16> = List.filled_by(sample_rate / 2 / cosine_step + 1, index => {
  angle = 2.0 * pi * F64(index * cosine_step) / F64(sample_rate)
  i16((angle.cos() * F64(one)).round().to_int() else panic("a cosine is finite"))
})

fn tune(resonance: Resonance) -> Tuning {
  // The poles' radius is e^-x, where x is pi * bandwidth / sample_rate. (2 - x) / (2 + x) is close.
  x = resonance.bandwidth * 355 * one / (113 * sample_rate)
  radius = (2 * one - x) * one / (2 * one + x)
  last = 2 * radius * cosines[(resonance.center + cosine_step / 2) / cosine_step] / one
  before_last = -radius * radius / one

  // The weights add up to one, so the lowest frequencies pass unchanged.
  Tuning { input: i32(one - last - before_last), last: i32(last), before_last: i32(before_last) }
}

// A filter with two poles.
type Resonator { last: i32 = 0, before_last: i32 = 0 }

// `added` goes in at full strength, whatever the tuning.
fn Resonator.next(edit self, tuning: Tuning, input: Int, added: Int) -> Int {
  ringing = Int(tuning.last) * @last + Int(tuning.before_last) * @before_last

  // Rounding toward zero lets the ringing die away completely.
  output = (tuning.input * input + ringing) / one + added
  (@last, @before_last) = (i32(output), @last)
  output
}
