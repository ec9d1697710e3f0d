// Finds where the input, the output and the log really are, so that none is written over another.
// A standard stream counts as the file that it's redirected to.
import file_details
import io
import ./source { BadInput }

pub table Clash   | message: Str {
  output_on_input | "OUTPUT is the same file as INPUT"
  log_on_input    | "the log is the same file as INPUT"
  log_on_output   | "the log is the same file as OUTPUT"
  errors_on_input | "standard error is the same file as INPUT"
}

fn input_stat(path: Path?) -> io.Stat? {
  if path is none and Stdin.stat_file() is :ok(stat) { return stat }
  io.stat(path else "/dev/stdin") catch e { fail BadInput.unreadable(e) }
}

// A terminal, a socket or /dev/null can be used twice.
fn is_shared(first: io.Stat?, second: io.Stat?) -> Bool {
  (some(a), some(b)) = (first, second) else return false
  a.is_same_file(b) and a.kind is :file | :block_device | :pipe
}

// Whether saving to each of two names would make the same file.
fn lead_to_one_name(first: Path, second: Path) -> Bool {
  (a, b) = (file_details.resolve_link(first), file_details.resolve_link(second))
  io.is_within(a, b) and io.is_within(b, a)
}

// Where there's no path, it's standard input, standard output and standard error in turn.
pub fn refuse_clashes(input: Path?, output: Path?, log: Path?) {
  footage = input_stat(input)
  if is_shared(footage, io.stat("/dev/stderr")) { fail Clash.errors_on_input }

  old_output = io.stat(output else "/dev/stdout")
  old_log = io.stat(log else "/dev/stderr")
  if is_shared(footage, old_output) { fail Clash.output_on_input }
  if is_shared(footage, old_log) { fail Clash.log_on_input }
  if is_shared(old_output, old_log) { fail Clash.log_on_output }

  are_new = old_output is none and old_log is none
  if are_new and output is some(a) and log is some(b) and lead_to_one_name(a, b) {
    fail Clash.log_on_output
  }
}
