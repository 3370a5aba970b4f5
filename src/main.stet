// The voicebox command. It reads its input here, and writes its files through `saving`.
// "How the code fits together" in README.md follows a phrase through the other modules.
import cli
import io
import system
import ./entries { Entry }
import ./glide { Pitch }
import ./jaw
import ./named_twice
import ./notation
import ./performance { Interruption, Script }
import ./phrases { Phrase }
import ./recording { Recording }
import ./refusals { Refused }
import ./repertoire { Repertoire }
import ./rom
import ./saving
import ./sentences { Sentence }
import ./sounds { tick_ms }
import ./stopping { Stopped }
import ./toy { Motor }
import ./utterances { Unspeakable, Utterance }
import ./voice { tick_samples }
import ./volume { Volume }

// Gives a talking toy a voice, from a few bytes for each syllable.
type Command =
  | pack(phrases: cli.File, PackOptions)  // pack a text file of phrases into a ROM
  | list(rom: cli.File, sentence: List<Sentence>)  // print these sentences, or else all the phrases
  | say(rom: cli.File, sentence: List<Sentence>, SayOptions)  // speak these sentences in turn

data PackOptions {
  out: cli.File,  // the ROM to write
}

data SayOptions {
  audio: cli.File,             // the WAV file to write
  jaw: cli.File,               // the CSV file of jaw movements to write
  interrupt: List<Cue>,        // ask for a sentence at a time, as in 4@900
  pitch: Pitch = 110,          // the voice's pitch
  volume: Volume = 100,        // the voice's level, which is refused if it would clip
  jaw_travel: TravelMs = 100,  // how long the motor takes from shut to wide open
  jaw_lag: LagMs = 20,         // how long the motor takes to obey a command
}

type TravelMs = Int
  where tick_ms <= it <= jaw.max_travel * tick_ms and it % tick_ms == 0,
    "must be a multiple of 5, from 5 to 2000"

type LagMs = Int
  where 0 <= it <= toy.max_lag * tick_ms and it % tick_ms == 0,
    "must be a multiple of 5, from 0 to 500"

data Cue { sentence: Sentence, at_ms: Size }

Cue is Shown {
  fn text(self) -> Text { "{@sentence}@{@at_ms}" }
}

Cue is FromText {
  misfit = "must be a sentence and a time in milliseconds, as in 4@900"

  fn read(text: Str) -> Cue? {
    (sentence, some(time)) = text.cut('@') else return none
    Cue { sentence: try Sentence.read(sentence), at_ms: try Size.of(try time.to_int()) }
  }
}

Command is cli.Cli

SayOptions is cli.Cli {
  audio as "--audio WAV",
  jaw as "--jaw CSV",
  interrupt as "--interrupt SENTENCE@MS",
  pitch as "--pitch HZ",
  volume as "--volume PERCENT",
  jaw_travel as "--jaw-travel MS",
  jaw_lag as "--jaw-lag MS"
}

PackOptions is cli.Cli { out as "-o --out ROM" }

fn pack(source: Path, out: Path) {
  named_twice.check_existing_files(source, out)
  text = io.read(source).into_text() else fail Refused { message: "the phrases aren't UTF-8 text" }
  written = notation.parse(text) catch notation.BadLine(bad) { fail Refused { message: "{bad}" } }
  image = rom.pack(written) catch problem { fail Refused { message: "{problem}" } }
  saving.save_rom(out, image)
  Console.print(
    "{written.size.with_noun("phrase", "phrases")} in {image.size} of {rom.capacity} bytes"
  )
}

fn list(rom_file: Path, asked: [Sentence]) {
  stored = load(rom_file)
  if asked.is_empty() {
    for index, entry in stored { Console.print("{notation.write(entry)}  # {index + 1}") }
    return
  }

  // Nothing is printed unless every sentence can be put together. That's quick, so it's done twice
  // rather than keep them all.
  for sentence in asked { _ = phrase_for(stored, sentence) }
  for sentence in asked {
    Console.print(notation.write_phrase(phrase_for(stored, sentence)))
  }
}

fn phrase_for(stored: [Entry], sentence: Sentence) -> Phrase {
  utterance = Utterance(stored, sentence) catch problem { fail Refused { message: "{problem}" } }
  utterance.phrase
}

fn say(rom_file: Path, playlist: [Sentence], options: SayOptions) {
  (audio_file, jaw_file) = (options.audio.path(), options.jaw.path())
  named_twice.check_existing_files(rom_file, audio_file)
  named_twice.check_existing_files(rom_file, jaw_file)
  named_twice.check_existing_files(audio_file, jaw_file)

  stored = load(rom_file)
  var spoken = Repertoire(stored)
  script = script_for(playlist, options.interrupt, edit spoken) catch Unspeakable(problem) {
    fail Refused { message: "{problem}" }
  }

  motor = Motor { travel: options.jaw_travel / tick_ms, lag: options.jaw_lag / tick_ms }
  session = Recording(spoken.phrases, motor, script) catch _ {
    fail Refused { message: "that would be too long for a WAV file" }
  }

  saving.save_pair(
    audio_file,
    jaw_file,
    add => session.write_audio(options.pitch, options.volume, add),
    add => session.write_jaw(spoken.origins, add),
  ) catch recording.TooLoud(_) {
    // This can take long, so it comes after the save, where a signal stops it at once.
    loudest = session.loudest_volume(options.pitch)
    fail Refused {
      message: "the audio would clip at a volume of {options.volume}, and the loudest that fits is {loudest}",
    }
  }

  Console.print("{session.ticks * tick_samples} samples, {session.ticks * tick_ms} ms")
}

fn script_for(playlist: [Sentence], cues: [Cue], edit spoken: Repertoire) -> Script {
  if playlist.is_empty() and cues.is_empty() {
    fail Refused { message: "name a phrase to say, by its number" }
  }

  Script {
    playlist: playlist.map(sentence => spoken.add(sentence)),
    interruptions: cues.map(cue => Interruption {
      phrase: spoken.add(cue.sentence),
      at_ms: cue.at_ms,
    }),
  }
}

fn load(rom_file: Path) -> List<Entry> {
  image = io.read(rom_file, max_bytes: rom.capacity) catch io.Error { reason: :too_large, .. } {
    fail unusable(:not_a_rom)
  }

  rom.unpack(image) catch damage { fail unusable(damage) }
}

fn unusable(damage: rom.Damaged) -> Refused {
  Refused { message: "can't use the ROM: {damage.message}" }
}

fn run(command: Command) {
  match command {
    :pack(source, options) => pack(source.path(), options.out.path())
    :list(rom_file, asked) => list(rom_file.path(), asked)
    :say(rom_file, playlist, options) => say(rom_file.path(), playlist, options)
  }
}

fn main() -> u8 {
  command = cli.read<Command>("voicebox") catch e { return cli.report(e) }
  run(command) catch e {
    return match e {
      Refused(refused) => io.report(1, "voicebox: {system.unquoted_line(refused.message)}")
      Stopped(stopped) => {
        Signals.exit_with_signal(stopped.signal)
        stopped.signal.exit_code()
      }
      io.Error(error) => io.report(2, "voicebox: {error}")
    }
  }

  0
}
