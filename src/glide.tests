import ./performance { Performance, Script }
import ./samples { Sample, phrase_in }
import ./toy { Motor }
import ./voice { Voice }

// The controls for each tick of a phrase, with the sound that it's part of.
fn controls_of(phrase: Phrase, pitch: Pitch = 100) -> List<(Sound, Controls)> {
  phrases: List<Phrase> = [phrase]
  var glider = Glider(phrases), found = List<(Sound, Controls)>()
  script = Script { playlist: [0], interruptions: [] }
  var show = Performance(phrases, Motor { travel: 20, lag: 0 }, script)
  while not show.is_over() {
    tick = show.tick()
    controls = glider.controls(tick.beat.note, pitch)
    if tick.beat.note is some(note) { found.push((note.frame.sound, controls)) }
  }

  found
}

fn audio_of(text: Str, pitch: Pitch, only: Sound) -> List<i16> {
  var speaker = Voice(), samples = List<i16>()
  for (sound, controls) in controls_of(phrase_in(text), pitch) {
    rendered = speaker.render(controls)
    if sound == only { samples.extend(rendered) }
  }

  samples
}

fn rms(samples: [i16]) -> Int {
  (samples.sum(sample => Int(sample) * sample) / samples.size).isqrt()
}

fn during(text: Str, only: Sound) -> List<Controls> {
  controls_of(phrase_in(text)).filter(each => each.0 == only).map(each => each.1)
}

test "the mouth glides from one vowel's shape to the next" {
  seconds = controls_of(phrase_in("'iy 'aa")).map(each => each.1.resonances[1].center)
  expect seconds.first() == 2200 and seconds.last() == 1150
  expect seconds[25] == (2200 + 1150) / 2
  for at in 1..seconds.size { expect 0 <= seconds[at - 1] - seconds[at] <= 120 }
}

test "a consonant shows in the edge of its vowel" {
  (text, least, most) = each(("'b-aa", 900, 1050), ("'d-aa", 1400, 1680), ("'g-aa", 1600, 2000))
  expect least <= during(text, :aa)[0].resonances[1].center <= most
}

test "a stop is silent until its burst" {
  expect during("'t-aa", :t).map(each => each.buzz + each.breath + each.friction > 0)
    == List.filled(11, false) + List.filled(3, true)
}

test "a puff of breath follows a p only at the start of a syllable" {
  expect during("'p-ih-n", :ih).count(each => each.breath > 0 and each.buzz == 0) == 8
  expect during(each("'s-p-ih-n", "'b-ih-n", "aa-p 'ih-n"), :ih).all(each => each.breath == 0)
}

test "every sound can be heard, and vowels are the loudest" {
  for sound in Sound.all[1..] {
    if sound.is_vowel() {
      expect rms(audio_of("^{sound.name}", 110, sound)) > 1800
    } else {
      expect 100 < rms(audio_of("'{sound.name}-ax", 110, sound)) < 1800
    }
  }
}

fn last_pitch(text: Str, vowel: Sound) -> Int {
  last = during(text, vowel).last() else panic("the phrase has that vowel")
  last.pitch
}

test "stress raises the pitch" {
  expect last_pitch("n-aa n-ow", :aa) + 100 < last_pitch("'n-aa n-ow", :aa)
  expect last_pitch("'n-aa n-ow", :aa) + 100 < last_pitch("^n-aa n-ow", :aa)
}

test "a question ends high, and a statement ends low" {
  expect last_pitch("'n-aa n-ow?", :ow) > 1400
  expect last_pitch("'n-aa n-ow.", :ow) < 850
}

fn peak(phrase: Phrase, pitch: Pitch) -> Int {
  var speaker = Voice(), loudest = 0
  for (_, controls) in controls_of(phrase, pitch) {
    for sample in speaker.render(controls) { loudest = max(loudest, Int(sample).abs()) }
  }

  loudest
}

test "the voice stays clear of clipping" (sample: Sample, pitch: Pitch) {
  expect peak(sample.phrase(), pitch) < 30_000
}

// This is the loudest vowel, and its level depends on where the harmonics fall.
test "an emphatic ae stays clear of clipping at every pitch" {
  phrase = phrase_in("^ae ^ae!")
  for pitch in 50..=400 { expect peak(phrase, pitch) < 30_000 }
}
