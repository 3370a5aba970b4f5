// Turns the voice up or down. It never clips: a sample is scaled exactly, or not at all.

pub const max_volume = 400

// A percentage of the voice's own level.
pub type Volume = Int where 0 <= it <= max_volume

// It's none if the scaled sample doesn't fit in 16 bits.
pub fn scaled(sample: i16, volume: Volume) -> i16? {
  claim (result is not none) == fits(sample, volume)
  claim if result is some(level) { level == Int(sample) * volume / 100 }

  // The usual volume changes nothing, 0 is silence, and no sample is turned upside down.
  claim if volume == 100 { result == sample }
  claim if volume == 0 { result == 0 }
  claim if result is some(level) { Int(level) * sample >= 0 }

  if volume == 100 { return sample }  // This saves the usual case a division for each sample.
  i16.of(Int(sample) * volume / 100)
}

// The loudest volume, up to `limit`, at which all of these samples fit.
pub fn loudest_for(samples: [i16], limit: Volume) -> Volume {
  claim min(limit, 100) <= result <= limit
  claim all_fit(samples, result)
  claim result == limit or not all_fit(samples, result + 1)

  var loudest: Volume = limit
  for sample in samples {
    while scaled(sample, loudest) is none { loudest -= 1 }
  }

  loudest
}

pub spec fn all_fit(samples: [i16], volume: Int) -> Bool {
  every sample in samples { fits(sample, volume) }
}

spec fn fits(sample: Int, volume: Int) -> Bool { -32768 <= sample * volume / 100 <= 32767 }
