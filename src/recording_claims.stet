// What's proved about the two files, byte for byte. The program runs none of this.
part of recording

// All that `write_audio` writes, in one piece, so that claims can be made about it.
pub fn Recording.audio_bytes(self, pitch: Pitch, volume: Volume) -> List<u8> {
  // At any pitch and volume, the WAV file has 50 samples for each tick, and its header says so.
  claim if succeeds { result.size == 44 + 100 * @ticks }
  claim if succeeds {
    result.load_le32(4) == result.size - 8 and result.load_le32(40) == result.size - 44
  }

  // Each 5 ms of it is made from the note that the jaw file's row for that time names.
  claim if succeeds {
    every at in 0..@ticks {
      @is_sound_of(pitch, volume, at, result[44 + 100 * at..144 + 100 * at])
    }
  }

  // The voice's own level, and any below it, is never refused.
  claim if volume <= 100 { succeeds }

  // A volume is refused only if it would clip, and the one that's offered is the loudest that
  // won't.
  claim if fails TooLoud and @loudest_volume(pitch) returns loudest {
    loudest < volume and @fits(pitch, loudest, @ticks) and not @fits(pitch, loudest + 1, @ticks)
  }

  var file = List<u8>()
  spec var count = 0
  @write_audio(pitch, volume, piece => {
    invariant count >= 0 and file.size == if count == 0 { 0 } else { 44 + 100 * (count - 1) }
    invariant every at in 0..count - 1 {
      @is_sound_of(pitch, volume, at, file[44 + 100 * at..144 + 100 * at])
    }

    file.extend(piece)
    spec count += 1
  })

  file
}

spec fn Recording.is_sound_of(self, pitch: Pitch, volume: Volume, at: Int, bytes: [u8]) -> Bool {
  opaque

  (_, _, samples) = @sound_at(pitch, at) else return false
  bytes.size == 100 and every index in 0..50 {
    is_scaled(bytes.load_le16(2 * index), samples[index], volume)
  }
}

// A player reads the bits as a signed number. That's the exact value, so it's neither wrapped nor
// clipped.
spec fn is_scaled(bits: u16, sample: Int, volume: Int) -> Bool {
  (if bits < 32768 { Int(bits) } else { Int(bits) - 65536 }) == sample * volume / 100
}

// Whether every sample of the first `ticks` ticks fits in 16 bits at this volume.
spec fn Recording.fits(self, pitch: Pitch, volume: Int, ticks: Int) -> Bool {
  every at in 0..ticks {
    @sound_at(pitch, at) is some((_, _, samples)) and all_fit(samples, volume)
  }
}

spec fn Recording.sound_at(self, pitch: Pitch, at: Int) -> (Glider, Voice, [i16; tick_samples])? {
  (glider, speaker) = try @voice_after(pitch, at)
  sounded(glider, speaker, (try @start.tick_at(at)).beat.note, pitch)
}

spec fn Recording.voice_after(self, pitch: Pitch, ticks: Int) -> (Glider, Voice)? {
  decreases ticks

  if ticks <= 0 { return (Glider(@phrases), Voice()) }
  (glider, speaker) = try @voice_after(pitch, ticks - 1)
  next = try sounded(glider, speaker, (try @start.tick_at(ticks - 1)).beat.note, pitch)
  (next.0, next.1)
}

// Proofs can't call `controls` and `render` themselves, since those edit their state. The result is
// optional so that a proof can take a panic as none.
fn sounded(
  glider: Glider,
  speaker: Voice,
  note: Note?,
  pitch: Pitch,
) -> (Glider, Voice, [i16; tick_samples])? {
  var next_glider = copy glider, next_speaker = speaker
  samples = next_speaker.render(next_glider.controls(note, pitch))
  (next_glider, next_speaker, samples)
}

pub proof fn pitch_and_volume_never_change_length(
  recording: Recording,
  pitch: Pitch,
  volume: Volume,
  other_pitch: Pitch,
  other_volume: Volume,
) {
  claim if recording.audio_bytes(pitch, volume) returns one {
    if recording.audio_bytes(other_pitch, other_volume) returns other { one.size == other.size }
  }
}

// All that `write_jaw` writes, in one piece.
pub fn Recording.jaw_bytes(self, origins: [List<Origin>]) -> List<u8> {
  // The jaw file has a row for each tick, in order, and nothing else but its heading.
  claim result == @lines(origins, 1 + @ticks)

  var file = List<u8>()
  spec var count = 0
  @write_jaw(origins, piece => {
    invariant count >= 0 and file == @lines(origins, count)

    file.extend(piece)
    spec count += 1
  })

  file
}

spec fn Recording.lines(self, origins: [List<Origin>], count: Int) -> [u8] {
  decreases count

  if count <= 0 { return [] }
  if count == 1 { return "ms,command,position,phrase,frame,sound\n".bytes }
  @lines(origins, count - 1) + @row_at(origins, count - 2)
}

spec fn Recording.row_at(self, origins: [List<Origin>], at: Int) -> [u8] {
  opaque

  tick = @start.tick_at(at) else return []
  command = @command_at(at)
  position = tick.beat.jaw.start * 1000 / @motor.travel
  movement = "{5 * at},{command},{position},".bytes
  note = tick.beat.note else return movement + ",,\n".bytes
  origin = origins.get(note.phrase)?.get(note.index) else return []
  movement + "{Int(origin.phrase) + 1},{Int(origin.index) + 1},{note.frame.sound.name}\n".bytes
}

// The number in a row's command column. Before the first row, the motor is at rest.
spec fn Recording.command_at(self, at: Int) -> Int {
  if at >= 0 and @start.tick_at(at) is some(tick) { tick.command * 1000 / @motor.travel } else { 0 }
}

// Where a motor is that has only the jaw file's rounded commands to go by. Wide open is 1000 times
// its travel, so that it moves by a whole number, 1000, in a tick.
spec fn Recording.motor_at(self, at: Int) -> Int {
  decreases at

  if at <= 0 { return 0 }
  position = @motor_at(at - 1)
  target = @command_at(at - 1 - @motor.lag) * @motor.travel
  max(position - 1000, min(target, position + 1000))
}

// What a motor does when it's fed the jaw file.
pub proof fn motor_obeys_the_file(recording: Recording, at: Int) {
  require 0 <= at < recording.ticks

  claim 0 <= recording.command_at(at) <= 1000

  // It's within a thousandth of where the plan has it, so it opens as far as the plan does.
  spec travel = recording.motor.travel
  spec motor = recording.motor_at(at)
  claim recording.start.tick_at(at) is some(tick)
    and 0 <= 1000 * tick.beat.jaw.start - motor < travel

  // It's fully shut from the start to the end of each row of a p, b or m, and when the file ends.
  claim if recording.start.tick_at(at)?.beat.note?.frame.sound is some(:p | :b | :m) {
    motor == 0 and recording.motor_at(at + 1) == 0
  }

  claim recording.motor_at(recording.ticks) == 0

  motor_follows_servo(recording, at)
  motor_follows_servo(recording, at + 1)
  motor_follows_servo(recording, recording.ticks)
}

proof fn motor_follows_servo(recording: Recording, at: Int) {
  require 0 <= at <= recording.ticks

  decreases at

  spec travel = recording.motor.travel
  spec lag = recording.motor.lag
  claim recording.motor_at(at) >= 0
  claim recording.start.after(at) is some(show)
    and show.toy.setup() == recording.start.toy.setup()
    and 0 <= 1000 * show.toy.servo.position - recording.motor_at(at) < travel
    and every ahead in 0..lag {
      recording.command_at(at - lag + ahead) == show.toy.servo.unheeded[ahead] * 1000 / travel
    }

  if at > 0 { motor_follows_servo(recording, at - 1) }
}
