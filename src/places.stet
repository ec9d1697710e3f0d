// Finds where the input, the output and the log really are, so that none is written over another.
// A standard stream counts as the file that it's redirected to.
import io
import ./source { BadInput }

pub table Clash   | message: Str {
  output_on_input | "OUTPUT is the same file as INPUT"
  log_on_input    | "the log is the same file as INPUT"
  log_on_output   | "the log is the same file as OUTPUT"
  errors_on_input | "standard error is the same file as INPUT"
}

fn input_stat(path: Path?) -> io.Stat? {
  if path is none and Stdin.stat_file() is :ok(stat) { return stat }
  io.stat(path else "/dev/stdin") catch e { fail BadInput.unreadable(e) }
}

// A terminal, a socket or /dev/null can be used twice.
fn is_shared(first: io.Stat?, second: io.Stat?) -> Bool {
  (some(a), some(b)) = (first, second) else return false
  a.is_same_file(b) and a.kind is :file | :block_device | :pipe
}

// The files needn't exist yet. A device, such as /dev/null, can be named twice.
fn is_one_file(first: Path?, second: Path?) -> Bool {
  (some(a), some(b)) = (first, second) else return false
  if io.stat(a) is some(stat) and stat.kind is not :file { return false }
  io.is_same_file(a, b) or (io.is_within(a, b) and io.is_within(b, a))
}

// Where there's no path, it's standard input, standard output and standard error in turn.
pub fn refuse_clashes(input: Path?, output: Path?, log: Path?) {
  footage = input_stat(input)
  if is_shared(footage, io.stat("/dev/stderr")) { fail Clash.errors_on_input }
  if is_shared(footage, io.stat(output else "/dev/stdout")) { fail Clash.output_on_input }
  if is_shared(footage, io.stat(log else "/dev/stderr")) { fail Clash.log_on_input }
  if is_one_file(log, output) { fail Clash.log_on_output }
}
