// Writes the output, or the times, to a file or a pipe.
import file_changes { Writer }
import io
import tasks

// Saves a plain file whole or not at all, or sends the bytes to a pipe or a device as they come.
// With no path, that's standard output.
//
// It's like `io.save_or_print`, but leaves the exit code to the caller if standard output is a pipe
// whose reader has gone. That would make it 141.
pub fn write_to<E>(path: Path?, fill: fn(fn([u8]) fails io.Error) fails E | io.Error) {
  if path is some(file) and not is_stdout_pipe(file) {
    io.save_or_print(file, fill)
  } else {
    fill(bytes => io.write_stdout(bytes))
  }
}

fn is_stdout_pipe(path: Path) -> Bool {
  io.stat(path)?.kind is some(:pipe) and io.is_same_file(path, "/dev/stdout")
}

// Like `write_to`, but starts sending a plain file to the disk after every `sync_bytes`. Otherwise
// the disk is idle for much of the run, and the sync at the end takes seconds.
pub fn write_with_early_syncs<E>(
  path: Path?,
  sync_bytes: Int,
  fill: fn(fn([u8]) fails io.Error) fails E | io.Error,
) {
  if path is some(file) and save_if_plain_file(file, sync_bytes, fill) { return }
  write_to(path, fill)
}

// Returns false, without calling `fill`, unless `path` is a plain file that can be made or
// replaced.
fn save_if_plain_file<E>(
  path: Path,
  sync_bytes: Int,
  fill: fn(fn([u8]) fails io.Error) fails E | io.Error,
) -> Bool {
  if io.stat(path) is some(stat) and stat.kind is not :file { return false }

  var has_begun = false, synced = 0
  file_changes.save_by_writer(path, out => {
    has_begun = true
    fill(bytes => {
      out.add(bytes)
      if out.position() - synced >= sync_bytes {
        start_sync(edit out)
        synced = out.position()
      }
    })

    // This waits for any sync that's still running, and fails if that does.
    if synced > 0 { out.sync() }
  }) catch io.Error(e) {
    if has_begun { fail e }
  }

  has_begun
}

// A sync goes on in the background once the wait for it has run out.
fn start_sync(edit out: Writer) {
  out.flush()
  tasks.limit_waits(100us, () => out.sync()) catch io.Error { reason: :busy | :canceled, .. } {}
}
