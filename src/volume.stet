// Turns the voice up or down. It never clips: a sample is scaled exactly, or not at all.

// A percentage of the voice's own level.
pub type Volume = Int where 0 <= it <= 400

// It's none if the scaled sample doesn't fit in 16 bits.
pub fn scaled(sample: i16, volume: Volume) -> i16? { i16.of(Int(sample) * volume / 100) }
