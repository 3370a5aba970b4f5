// Refuses a command that names one file twice, as its input and an output or as both outputs.
//
// Only the disk knows whether two paths lead to one file, and it can only compare what exists. So
// it takes three checks, each made as soon as its case has something to compare:
//
//   check_existing_files   The file exists, as in `say toy.rom 1 --jaw ./toy.rom`.
//   check_busy_draft       It's new, and both paths ask for one draft, as `x` and `./x` do.
//   check_published_file   It's new, and the paths get different drafts, as `é` and `É` do on a disk
//                          that ignores case.
import io
import ./drafts { Draft }
import ./refusals { Refused }

fn refusal() -> Refused { Refused { message: "the same file is named twice" } }

// This comes before anything is read or written, so the other two only ever meet a new file.
pub fn check_existing_files(kept: Path, output: Path) {
  // This looks twice, since another run may replace one file and give its inode to the other.
  is_one_file = io.is_same_file(kept, output) and io.is_same_file(output, kept)

  // A device has nothing to overwrite. The save accepts /dev/null, and refuses any other.
  if is_one_file and io.stat(output)?.kind != :char_device { fail refusal() }
}

// The jaw file already has a draft. If that's this run's own, for the audio, then waiting for it to
// go would never end.
pub fn check_busy_draft(audio: Draft, jaw_file: Path) {
  if audio.may_be_for(jaw_file) { fail refusal() }
}

// The jaw file has just been published, which is the first moment that the disk can tell. If the
// audio would replace it, it's removed again, so that the refused run leaves no file.
pub fn check_published_file(audio: Draft, jaw_file: Path) {
  if io.is_same_file(audio.output, jaw_file) {
    io.remove(audio.path)
    fail refusal()
  }
}
