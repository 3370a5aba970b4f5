// Saves the audio and the jaw file as a pair.
//
// Each is written as a hidden draft, which then takes the file's name. A name has only one draft at
// a time, even if the file is new, so a run that holds both drafts keeps every other run out. A
// lock on the folder would do that too, but the program may touch only the files that it's given.
import file_changes
import file_details
import io
import sockets { SignalQueue }
import system { FileId, OpenFile }
import unicode
import ./refusals { Refused }
import ./stopping { Stopped }

const bytes_between_checks = 65536

pub fn named_twice() -> Refused { Refused { message: "the same file is named twice" } }

data GivenUp {}

// It's removed when it's dropped, unless it has been published.
unique type Draft { path: Path, folder: OpenFile, file: io.File, id: FileId } cleanup discard(id)

fn discard(id: FileId) {
  _ = Disk.unlink(id)
  _ = Disk.close(id)
}

// Both files are on the disk in full before either takes its name, so if either can't be written,
// or a signal comes first, neither is replaced. One that's /dev/null isn't made at all.
pub fn save_pair<E>(
  audio_file: Path,
  jaw_file: Path,
  write_audio: fn(fn([u8]) fails io.Error | Stopped) fails E | io.Error | Stopped,
  write_jaw: fn(fn([u8]) fails io.Error | Stopped) fails E | io.Error | Stopped,
) {
  stopping.holding_signals(signals => {
    (audio, jaw) = take_turn(audio_file, jaw_file, signals)
    if audio is some(draft) { draft.fill(signals, write_audio) }
    if jaw is some(draft) { draft.fill(signals, write_jaw) }

    // No signal stops the run from here on.
    if take jaw is some(draft) { draft.publish() }

    // Some names for a new file only turn out to be the same once it exists.
    if audio is some(draft) and io.is_same_file(audio_file, jaw_file) {
      io.remove(draft.path)
      fail named_twice()
    }

    if take audio is some(draft) { draft.publish() }
  })
}

// Holds neither draft while it waits, so runs that want the same files in another order can't wait
// for each other forever.
fn take_turn(audio_file: Path, jaw_file: Path, signals: SignalQueue) -> (Draft?, Draft?) {
  loop {
    { return start_both(audio_file, jaw_file) } catch io.Error { reason: :busy, .. } {}
    stopping.check(signals, wait: 1ms * (1 + Random.below(20)))
  }
}

fn start_both(audio_file: Path, jaw_file: Path) -> (Draft?, Draft?) {
  audio = start(audio_file)
  jaw = start(jaw_file) catch io.Error(error) {
    // This run mustn't wait for itself.
    if error.reason is :busy and audio is some(draft) and draft.may_be_for(jaw_file) {
      fail named_twice()
    }

    fail error
  }

  (audio, jaw)
}

// Returns none for /dev/null, and fails with `busy` if the file already has a draft.
fn start(output: Path) -> Draft? {
  // Beginning a save, and giving it up, refuses all that a save would, such as /dev/stdout or `a/`.
  io.save_with(output, _ => fail GivenUp {}) catch GivenUp(_) {}
  if is_device(output) { return none }

  (path, folder, name) = locate(output)
  match Disk.draft_in_turn(folder, name.bytes, :writable, none) {
    :ok(file) => Draft { path, folder, id: file.id(), file: io.File.of(file, output.display()) }
    :failed(reason) => fail io.error(output, reason)
  }
}

// The file that a save would replace, with its folder and its name there.
fn locate(output: Path) -> (Path, OpenFile, system.FileName) {
  path = file_details.resolve_link(output)
  name = path.name() else fail io.error(output, :invalid)
  match Disk.open_to_change(:path(path)) {
    :ok(folder) => (path, folder, name)
    :failed(reason) => fail io.error(output, reason)
  }
}

// Whether the file has this draft's name on a disk that ignores case.
fn Draft.may_be_for(self, output: Path) -> Bool {
  (_, folder, name) = locate(output)
  (own, other) = (file_details.metadata_of(@folder), file_details.metadata_of(folder))
  (own.device, own.inode) == (other.device, other.inode)
    and @path.name() is some(own_name)
    and unicode.name_key(own_name.bytes.utf8_lossy()) == unicode.name_key(name.bytes.utf8_lossy())
}

fn Draft.fill<E>(
  self,
  signals: SignalQueue,
  write: fn(fn([u8]) fails io.Error | Stopped) fails E | io.Error | Stopped,
) {
  file_changes.write_from(@file, 0, writer => {
    write(bytes => {
      writer.add(bytes)
      if writer.position() % bytes_between_checks < bytes.size { stopping.check(signals) }
    })

    writer.sync()
  })

  stopping.check(signals)
}

fn Draft.publish(take self) {
  match Disk.publish(@file.handle, false, false) {
    :done => {}
    :failed(reason) => fail @file.error(reason)
    else => fail @file.error(:other)
  }

  path = copy @path
  @cancel_cleanup()
  io.sync_parent(path)
}

// `save_with` drops what's sent to /dev/null, and refuses any other device.
pub fn is_device(path: Path) -> Bool { io.stat(path)?.kind == :char_device }
