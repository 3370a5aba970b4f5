const vowel = Controls {
  pitch: 1000,
  buzz: 100,
  breath: 0,
  friction: 0,
  resonances: [
    Resonance { center: 700, bandwidth: 80 },
    Resonance { center: 1200, bandwidth: 100 },
    Resonance { center: 2600, bandwidth: 160 },
  ],
}

fn hold(edit voice: Voice, controls: Controls, ticks: Int) -> List<i16> {
  var samples = List<i16>()
  for _ in 0..ticks { samples.extend(voice.render(controls)) }
  samples
}

// The magnitude of one frequency's term in the Fourier transform.
fn strength(samples: [i16], hertz: Int) -> F64 {
  var real = 0.0, imaginary = 0.0
  for at, sample in samples {
    angle = 2.0 * pi * F64(hertz * at) / 10_000.0
    real += F64(sample) * angle.cos()
    imaginary += F64(sample) * angle.sin()
  }

  (real * real + imaginary * imaginary).sqrt()
}

test "a resonator follows the textbook one in floats" {
  (center, bandwidth) = each((250, 60), (700, 80), (2600, 160), (4400, 600))
  radius = (-pi * F64(bandwidth) / 10_000.0).exp()
  b = 2.0 * radius * (2.0 * pi * F64(center) / 10_000.0).cos()
  c = -radius * radius

  tuning = tune(Resonance { center, bandwidth })
  var resonator = Resonator {}, last = 0.0, before_last = 0.0, peak = 0.0, error = 0.0
  for at in 0..500 {
    input = if at == 0 { 1_000_000 } else { 0 }
    (last, before_last) = ((1.0 - b - c) * F64(input) + b * last + c * before_last, last)
    peak = max(peak, last.abs())
    error = max(error, (F64(resonator.next(tuning, input, 0)) - last).abs())
  }

  expect error < peak / 50.0
}

test "a vowel's harmonics peak at its three resonances" {
  var voice = Voice()
  samples = hold(edit voice, vowel, 40)[1000..]
  harmonics = List.filled_by(35, n => strength(samples, 100 * n))
  peaks = List
    .filled_by(32, n => n + 2)
    .filter(n => harmonics[n] > max(harmonics[n - 1], harmonics[n + 1]))
  expect peaks == [7, 12, 26]
}

test "the buzz has the pitch that's asked for" {
  hertz = each(60, 110, 333)
  var voice = Voice()
  samples = hold(edit voice, Controls { ..vowel, pitch: 10 * hertz }, 100)
  expect List.filled_by(41, n => hertz - 20 + n).max_by(near => strength(samples, near)) == hertz
}

test "friction is shaped by the third resonator alone" {
  var voice = Voice()
  samples = hold(edit voice, Controls { ..vowel, buzz: 0, friction: 100 }, 40)
  around = [700, 1200, 2600].map(center => {
    List.filled_by(20, n => strength(samples, center - 50 + 5 * n)).sum()
  })

  expect around[2] > 10.0 * max(around[0], around[1])
}

test "with both sources off, the ringing dies away to nothing" {
  var voice = Voice()
  _ = hold(edit voice, Controls { ..vowel, breath: 100, friction: 100 }, 20)
  expect hold(edit voice, Controls { ..vowel, buzz: 0 }, 20)[500..].all(sample => sample == 0)
}
