// Writes a performance as a WAV file of its audio, and a CSV file of its jaw movements.
part recording_claims

import ./glide { Glider, Pitch }
import ./jaw { Position, Travel }
import ./performance { Performance, Script }
import ./phrases { Phrase }
import ./sequencer { Note }
import ./sounds { tick_ms }
import ./toy { Motor, Setup }
import ./utterances { Origin }
import ./voice { Voice, sample_rate, tick_samples }
import ./volume { Volume, all_fit, loudest_for, max_volume, scaled }

const sample_size = 2
const header_size = 44

// A WAV file gives its size in 32 bits, which is enough for 59 hours.
const max_ticks = (u32.max_value() - header_size) / (tick_samples * sample_size)

pub data TooLong {}

// The audio would clip.
pub data TooLoud {}

// Its length is settled here, before any pitch or volume is chosen.
pub type Recording { phrases: [Phrase], motor: Motor, start: Performance, pub readonly ticks: Size }
  where ticks <= max_ticks
  claim @start.lasts(@ticks)
  claim @start.toy.setup() == Setup { phrases: @phrases, travel: @motor.travel, lag: @motor.lag }
  claim @start.toy.servo.is_at_rest(@motor.lag)

pub fn Recording.new(phrases: [Phrase], motor: Motor, script: Script) -> Recording {
  claim if succeeds { identical(result.start, Performance(phrases, motor, script)) }

  // It's refused only if it really wouldn't fit. A WAV file's 32-bit size counts 36 bytes of
  // header, and 100 for each tick.
  claim if fails {
    every at in 0..=(0xffff_ffff - 36) / 100 {
      Performance(phrases, motor, script).after(at) is some(show) and not show.is_over()
    }
  }

  start = Performance(phrases, motor, script)
  var show = copy start, ticks = 0
  while not show.is_over() {
    invariant show.is_at(start, ticks)
    invariant every at in 0..ticks { start.after(at) is some(earlier) and not earlier.is_over() }

    if ticks == max_ticks { fail TooLong {} }
    _ = show.tick()
    ticks += 1
  }

  Recording { phrases, motor, start, ticks }
}

pub fn Recording.write_audio<E>(self, pitch: Pitch, volume: Volume, add: fn([u8]) fails E) {
  add(wav_header(@ticks * tick_samples * sample_size))
  var show = copy @start, glider = Glider(@phrases), speaker = Voice()
  var bytes = [u8(0); tick_samples * sample_size]
  for at in 0..@ticks {
    invariant show.is_at(@start, at)
    invariant @voice_after(pitch, at) is some(now) and identical(now, (glider, speaker))

    tick = show.tick()
    samples = speaker.render(glider.controls(tick.beat.note, pitch))
    for index, sample in samples {
      invariant every done in 0..index {
        is_scaled(bytes.load_le16(2 * done), samples[done], volume)
      }

      level = scaled(sample, volume) else fail TooLoud {}
      bytes.store_le16(index * sample_size, u16.wrap(level))
    }

    prove @is_sound_of(pitch, volume, at, bytes)
    add(bytes)
  }
}

// The loudest volume at which no sample would clip.
pub fn Recording.loudest_volume(self, pitch: Pitch) -> Volume {
  claim result >= 100 and @fits(pitch, result, @ticks)
  claim result == 400 or not @fits(pitch, result + 1, @ticks)

  var show = copy @start, glider = Glider(@phrases), speaker = Voice(), loudest: Volume = max_volume
  for at in 0..@ticks {
    invariant show.is_at(@start, at)
    invariant @voice_after(pitch, at) is some(now) and identical(now, (glider, speaker))
    invariant loudest >= 100 and @fits(pitch, loudest, at)
    invariant loudest == 400 or not @fits(pitch, loudest + 1, at)

    tick = show.tick()
    loudest = loudest_for(speaker.render(glider.controls(tick.beat.note, pitch)), loudest)
  }

  loudest
}

fn wav_header(data_size: Size) -> List<u8> {
  claim result.size == 44
  claim result.load_le32(4) == 36 + data_size and result.load_le32(40) == data_size

  var header = copy "RIFF".bytes
  header.put_le32(u32(header_size - 8 + data_size))
  header.extend("WAVEfmt ")
  header.put_le32(16)  // The size of the next six fields.
  header.put_le16(1)   // Uncompressed.
  header.put_le16(1)   // One channel.
  header.put_le32(sample_rate)
  header.put_le32(sample_rate * sample_size)
  header.put_le16(sample_size)
  header.put_le16(8 * sample_size)
  header.extend("data")
  header.put_le32(u32(data_size))
  header
}

// `origins` says where each frame of each phrase is stored in the ROM.
pub fn Recording.write_jaw<E>(self, origins: [List<Origin>], add: fn([u8]) fails E) {
  add("ms,command,position,phrase,frame,sound\n")
  var show = copy @start, row = ""
  for at in 0..@ticks {
    invariant show.is_at(@start, at)

    tick = show.tick()
    command = thousandths(tick.command, @motor.travel)
    position = thousandths(tick.beat.jaw.start, @motor.travel)
    row.clear()
    row.add("{at * tick_ms},{command},{position},")
    if tick.beat.note is some(note) {
      origin = origins[note.phrase][note.index]
      row.add("{Int(origin.phrase) + 1},{Int(origin.index) + 1},{note.frame.sound.name}\n")
    } else {
      row.add(",,\n")
    }

    prove row.bytes == @row_at(origins, at)
    add(row)
  }
}

// Rounding down means that the motor never opens further than the plan allowed time for.
fn thousandths(position: Position, travel: Travel) -> Int { position * 1000 / travel }
