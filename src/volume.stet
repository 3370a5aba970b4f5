// Turns the voice up or down. It never clips: a sample is scaled exactly, or not at all.

pub const max_volume = 400

// A percentage of the voice's own level.
pub type Volume = Int where 0 <= it <= max_volume

// It's none if the scaled sample doesn't fit in 16 bits.
pub fn scaled(sample: i16, volume: Volume) -> i16? {
  if volume == 100 { return sample }  // This saves the usual case a division for each sample.
  i16.of(Int(sample) * volume / 100)
}

// The loudest volume, up to `limit`, at which all of these samples fit.
pub fn loudest_for(samples: [i16], limit: Volume) -> Volume {
  var loudest: Volume = limit
  for sample in samples {
    while scaled(sample, loudest) is none { loudest -= 1 }
  }

  loudest
}
