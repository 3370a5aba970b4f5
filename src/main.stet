// The voicebox command. Only this module touches files.
import cli
import io
import system
import ./notation
import ./phrases { Phrase }
import ./rom

// Gives a talking toy a voice, from a few bytes for each syllable.
type Command =
  | pack(phrases: cli.File, PackOptions)  // pack a text file of phrases into a ROM
  | list(rom: cli.File)                   // print the phrases in a ROM

data PackOptions {
  out: cli.File,  // the ROM to write
}

Command is cli.Cli
PackOptions is cli.Cli { out as "-o --out ROM" }

// The input can be read, but not used.
data Refused { message: Text }

fn pack(source: Path, out: Path) {
  refuse_overwrite(source, out)
  written = notation.parse(io.read_text(source)) catch notation.BadLine(bad) {
    fail Refused { message: "{bad}" }
  }

  if written.is_empty() { fail Refused { message: "there are no phrases to pack" } }
  image = rom.pack(written) catch too_large {
    fail Refused {
      message: "only the first {too_large.fitting} of {written.size} phrases fit in {rom.capacity} bytes",
    }
  }

  io.save(out, image)
  Console.print(
    "{written.size.with_noun("phrase", "phrases")} in {image.size} of {rom.capacity} bytes"
  )
}

fn list(rom_file: Path) {
  for index, phrase in load(rom_file) { Console.print("{notation.write(phrase)}  # {index + 1}") }
}

fn load(rom_file: Path) -> List<Phrase> {
  image = io.read(rom_file, max_bytes: rom.capacity)
  rom.unpack(image) catch damage {
    fail Refused { message: "can't use the ROM: {damage.message}" }
  }
}

fn refuse_overwrite(kept: Path, out: Path) {
  if io.is_same_file(kept, out) { fail Refused { message: "the same file is named twice" } }
}

fn run(command: Command) {
  match command {
    :pack(source, options) => pack(source.path(), options.out.path())
    :list(rom_file) => list(rom_file.path())
  }
}

fn main() -> u8 {
  command = cli.read<Command>("voicebox") catch e { return cli.report(e) }
  run(command) catch e {
    return match e {
      Refused(refused) => io.report(1, "voicebox: {system.unquoted_line(refused.message)}")
      io.Error(error) => io.report(2, "voicebox: {error}")
    }
  }

  0
}
