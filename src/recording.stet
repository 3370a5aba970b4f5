// Writes a performance as a WAV file of its audio, and a CSV file of its jaw movements.
import ./glide { Glider, Pitch }
import ./jaw { Position, Travel }
import ./performance { Performance, Script }
import ./phrases { Phrase }
import ./sounds { tick_ms }
import ./toy { Motor, Setup }
import ./voice { Voice, sample_rate, tick_samples }

const sample_size = 2
const header_size = 44

// A WAV file gives its size in 32 bits, which is enough for 59 hours.
const max_ticks = (u32.max_value() - header_size) / (tick_samples * sample_size)

pub data TooLong {}

// Its length is settled here, before any pitch is chosen.
pub type Recording { phrases: [Phrase], motor: Motor, start: Performance, pub readonly ticks: Size }
  where ticks <= max_ticks
  claim @start.lasts(@ticks)
  claim @start.toy.setup() == Setup { phrases: @phrases, travel: @motor.travel, lag: @motor.lag }
  claim @start.toy.servo.is_at_rest(@motor.lag)

pub fn Recording.new(phrases: [Phrase], motor: Motor, script: Script) -> Recording {
  claim if succeeds { identical(result.start, Performance(phrases, motor, script)) }

  start = Performance(phrases, motor, script)
  var show = copy start, ticks = 0
  while not show.is_over() {
    invariant show.is_at(start, ticks)
    invariant every at in 0..ticks { start.after(at) is some(earlier) and not earlier.is_over() }

    if ticks == max_ticks { fail TooLong {} }
    _ = show.tick()
    ticks += 1
  }

  Recording { phrases, motor, start, ticks }
}

pub fn Recording.write_audio<E>(self, pitch: Pitch, add: fn([u8]) fails E) {
  add(wav_header(@ticks * tick_samples * sample_size))
  var show = copy @start, glider = Glider(@phrases), speaker = Voice()
  var bytes = [u8(0); tick_samples * sample_size]
  for _ in 0..@ticks {
    tick = show.tick()
    for at, sample in speaker.render(glider.controls(tick.beat.note, pitch)) {
      bytes.store_le16(at * sample_size, u16.wrap(sample))
    }

    add(bytes)
  }
}

fn wav_header(data_size: Size) -> List<u8> {
  claim result.size == 44
  claim result.load_le32(4) == 36 + data_size and result.load_le32(40) == data_size

  var header = copy "RIFF".bytes
  header.put_le32(u32(header_size - 8 + data_size))
  header.extend("WAVEfmt ")
  header.put_le32(16)  // The size of the next six fields.
  header.put_le16(1)   // Uncompressed.
  header.put_le16(1)   // One channel.
  header.put_le32(sample_rate)
  header.put_le32(sample_rate * sample_size)
  header.put_le16(sample_size)
  header.put_le16(8 * sample_size)
  header.extend("data")
  header.put_le32(u32(data_size))
  header
}

pub fn Recording.write_jaw<E>(self, add: fn([u8]) fails E) {
  add("ms,command,position,phrase,frame,sound\n")
  var show = copy @start, row = ""
  for at in 0..@ticks {
    tick = show.tick()
    command = thousandths(tick.command, @motor.travel)
    position = thousandths(tick.beat.jaw.start, @motor.travel)
    row.clear()
    row.add("{at * tick_ms},{command},{position},")
    if tick.beat.note is some(note) {
      row.add("{note.phrase + 1},{note.index + 1},{note.frame.sound.name}\n")
    } else {
      row.add(",,\n")
    }

    add(row)
  }
}

// Rounding down means that the motor never opens further than the plan allowed time for.
fn thousandths(position: Position, travel: Travel) -> Int { position * 1000 / travel }

// All that `write_audio` writes, in one piece, so that claims can be made about it.
pub fn Recording.audio_bytes(self, pitch: Pitch) -> List<u8> {
  // At any pitch, the WAV file has 50 samples for each tick, and its header says so.
  claim result.size == 44 + 100 * @ticks
  claim result.load_le32(4) == result.size - 8 and result.load_le32(40) == result.size - 44

  var file = List<u8>()
  @write_audio(pitch, piece => file.extend(piece))
  file
}

pub proof fn pitch_never_changes_length(recording: Recording, first: Pitch, second: Pitch) {
  claim if recording.audio_bytes(first) returns one {
    if recording.audio_bytes(second) returns other { one.size == other.size }
  }
}
