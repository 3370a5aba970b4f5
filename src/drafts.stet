// A draft is a hidden file that's written in full, and then published under an output's name. A
// name has only one draft at a time, even if the file is new.
import file_changes
import file_details
import io
import sockets { SignalQueue }
import system { FileId, OpenFile }
import unicode
import ./stopping { Stopped }

// Looking for a signal after every row or tick would slow a long run.
const bytes_between_checks = 65536

// It's removed when it's dropped, unless it has been published.
pub unique type Draft {
  pub readonly output: Path,  // As the user named it.
  pub readonly path: Path,    // The file that it will replace, after following any link.
  folder: OpenFile,
  file: io.File,
  id: FileId,
} cleanup discard(id)

fn discard(id: FileId) {
  _ = Disk.unlink(id)
  _ = Disk.close(id)
}

// Returns none for /dev/null, and fails with `busy` if the file already has a draft.
pub fn start(output: Path) -> Draft? {
  if classify(output) == :dev_null { return none }

  (path, folder, name) = locate(output)
  match Disk.draft_in_turn(folder, name.bytes, :writable, mode: none) {
    :ok(file) => Draft {
      output,
      path,
      folder,
      id: file.id(),
      file: io.File.of(file, output.display()),
    }
    :failed(reason) => fail io.error(output, reason)
  }
}

type OutputKind = file | dev_null

data GivenUp {}

// Fails for an output that's neither, such as /dev/stdout or `a/`.
fn classify(output: Path) -> OutputKind {
  // Beginning a save, and giving it up, refuses all that a save would. That includes every device
  // but /dev/null.
  io.save_with(output, _ => fail GivenUp {}) catch GivenUp(_) {}
  if io.stat(output)?.kind == :char_device { :dev_null } else { :file }
}

// The file that a save would replace, with its folder and its name there.
fn locate(output: Path) -> (Path, OpenFile, system.FileName) {
  path = file_details.resolve_link(output)
  name = path.name() else fail io.error(output, :invalid)
  match Disk.open_to_change(:path(path)) {
    :ok(folder) => (path, folder, name)
    :failed(reason) => fail io.error(output, reason)
  }
}

// Whether the file has this draft's name on a disk that ignores case.
pub fn Draft.may_be_for(self, output: Path) -> Bool {
  (_, folder, name) = locate(output)
  (own, other) = (file_details.metadata_of(@folder), file_details.metadata_of(folder))
  (own.device, own.inode) == (other.device, other.inode)
    and @path.name() is some(own_name)
    and unicode.name_key(own_name.bytes.utf8_lossy()) == unicode.name_key(name.bytes.utf8_lossy())
}

pub fn Draft.fill<E>(
  self,
  signals: SignalQueue,
  write: fn(fn([u8]) fails io.Error | Stopped) fails E | io.Error | Stopped,
) {
  file_changes.write_from(@file, 0, writer => {
    write(bytes => {
      writer.add(bytes)
      if is_check_due(writer.position(), bytes.size) { stopping.check(signals) }
    })

    writer.sync()
  })

  stopping.check(signals)
}

// Whether the bytes that were just `added` took the file to a multiple of `bytes_between_checks`,
// or past one.
fn is_check_due(file_size: Size, added: Size) -> Bool { file_size % bytes_between_checks < added }

pub fn Draft.publish(take self) {
  // Nothing cancels a save, and the file isn't written again, so it can be closed first.
  match Disk.publish(@file.handle, even_if_canceled: false, stays_open: false) {
    :done => {}
    :failed(reason) => fail @file.error(reason)
    else => fail @file.error(:other)
  }

  path = copy @path
  @cancel_cleanup()
  io.sync_parent(path)
}
