// Saves each command's files, so that neither a failure nor a signal leaves one partly written.
import io
import sockets { SignalQueue }
import ./drafts { Draft }
import ./named_twice
import ./stopping { Stopped }

// A ROM has no partner to match, so its runs needn't take turns, and the last to finish wins.
pub fn save_rom(rom_file: Path, image: [u8]) {
  // `save_with` refuses a device such as /dev/stdout, where the summary would join the ROM.
  stopping.holding_signals(_ => io.save_with(rom_file, add => add(image)))
}

// Both files are on the disk in full before either takes its name, so if either can't be written,
// or a signal comes first, neither is replaced. One that's /dev/null isn't made at all.
pub fn save_pair<E>(
  audio_file: Path,
  jaw_file: Path,
  write_audio: fn(fn([u8]) fails io.Error | Stopped) fails E | io.Error | Stopped,
  write_jaw: fn(fn([u8]) fails io.Error | Stopped) fails E | io.Error | Stopped,
) {
  stopping.holding_signals(signals => {
    (audio, jaw) = take_turn(audio_file, jaw_file, signals)
    if audio is some(draft) { draft.fill(signals, write_audio) }
    if jaw is some(draft) { draft.fill(signals, write_jaw) }

    // No signal stops the run from here on.
    if take jaw is some(draft) { draft.publish() }
    if take audio is some(draft) {
      named_twice.check_published_file(draft, jaw_file)
      draft.publish()
    }
  })
}

// A run that holds both drafts keeps every other run out. A lock on the folder would do that too,
// but the program may touch only the files that it's given.
//
// It holds neither draft while it waits, so runs that want the same files in another order can't
// wait for each other forever.
fn take_turn(audio_file: Path, jaw_file: Path, signals: SignalQueue) -> (Draft?, Draft?) {
  loop {
    { return start_both(audio_file, jaw_file) } catch io.Error { reason: :busy, .. } {}
    stopping.check(signals, wait: 1ms * (1 + Random.below(20)))
  }
}

fn start_both(audio_file: Path, jaw_file: Path) -> (Draft?, Draft?) {
  audio = drafts.start(audio_file)
  jaw = drafts.start(jaw_file) catch io.Error(error) {
    if error.reason is :busy and audio is some(draft) {
      named_twice.check_busy_draft(draft, jaw_file)
    }

    fail error
  }

  (audio, jaw)
}
