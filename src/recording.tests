import codec
import ./samples { Sample, phrases_in }

// The jaw file, when each phrase is spoken just as it's stored.
fn jaw_rows(recording: Recording) -> Text {
  origins = List.filled_by(recording.phrases.size, phrase => {
    List.filled_by(recording.phrases[phrase].frames.size, index => Origin {
      phrase: u16(phrase),
      index: u16(index),
    })
  })

  recording.jaw_bytes(origins).utf8_lossy()
}

const first_phrase = Script { playlist: [0], interruptions: [] }

test "the header is that of a mono, 16-bit WAV file at 10 kHz" {
  expect codec.hex(wav_header(200))
    == "52494646ec00000057415645666d7420100000000100010010270000204e00000200100064617461c8000000"
}

test "a row has the command that's sent, and what's seen and heard" {
  phrases = phrases_in("'aa-m")
  text = jaw_rows(Recording(phrases, Motor { travel: 3, lag: 1 }, first_phrase))
  rows = text.lines()
  expect rows[..6] == [
    "ms,command,position,phrase,frame,sound",
    "0,1000,0,,,",
    "5,1000,0,1,1,aa",
    "10,1000,333,1,1,aa",
    "15,1000,666,1,1,aa",
    "20,1000,1000,1,1,aa",
  ]
  expect rows[42..49] == [
    "205,1000,1000,1,1,aa",
    "210,0,1000,1,1,aa",
    "215,0,1000,1,1,aa",
    "220,0,666,1,1,aa",
    "225,0,333,1,1,aa",
    "230,0,0,1,1,aa",
    "235,0,0,1,2,m",
  ]
}

test "the pitch doesn't change the number of samples" (
  sample: Sample,
  motor: Motor,
  interrupt_ms: u8,
  low: Pitch,
  high: Pitch,
) {
  phrases = [sample.phrase()] + phrases_in("'m-aa")
  script = Script {
    playlist: [0],
    interruptions: [performance.Interruption { phrase: 1, at_ms: 4 * Int(interrupt_ms) }],
  }

  recording = Recording(phrases, motor, script)
  (first, second) = (recording.audio_bytes(low, 100), recording.audio_bytes(high, 100))
  expect first.size == second.size and (first == second) == (low == high)
  expect first.size == 44 + first.load_le32(40)
  expect first.size == 44 + 100 * (jaw_rows(recording).lines().size - 1)
}

test "a volume scales the audio exactly, unless that would clip" (
  sample: Sample,
  motor: Motor,
  pitch: Pitch,
  volume: Volume,
) {
  phrases = [sample.phrase()]
  recording = Recording(phrases, motor, first_phrase)
  usual = samples_in(recording.audio_bytes(pitch, 100))
  (low, high) = (usual.min() else 0, usual.max() else 0)
  loudest = List
      .filled_by(401, percent => percent)
      .find_last_where(percent => -32768 <= low * percent / 100 and high * percent / 100 <= 32767)
    else panic("silence fits")

  if volume <= loudest {
    expect samples_in(recording.audio_bytes(pitch, volume))
      == usual.map(level => level * volume / 100)
  } else {
    expect recording.audio_bytes(pitch, volume) fails TooLoud {}
    expect recording.loudest_volume(pitch) == loudest
  }
}

// The samples that follow a WAV file's header.
pub fn samples_in(audio: [u8]) -> List<Int> {
  audio[44..].chunks(2).map(pair => Int(i16.wrap(pair.load_le16(0))))
}
