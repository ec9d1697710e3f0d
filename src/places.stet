// Finds where the input, the output, the log and the times really are, so that none is written over
// another. A standard stream counts as the file that it's redirected to.
import cli
import file_details
import io
import ./source { BadInput }

pub table Clash   | message: Str {
  output_on_input | "OUTPUT is the same file as INPUT"
  log_on_input    | "the log is the same file as INPUT"
  log_on_output   | "the log is the same file as OUTPUT"
  times_on_input  | "--times is the same file as INPUT"
  times_on_output | "--times is the same file as OUTPUT"
  times_on_log    | "--times is the same file as the log"
  errors_on_input | "standard error is the same file as INPUT"
}

fn input_stat(path: Path?) -> io.Stat? {
  if path is none and Stdin.stat_file() is :ok(stat) { return stat }
  io.stat(path else "/dev/stdin") catch e { fail BadInput.unreadable(e) }
}

// A terminal, a socket or /dev/null can be used twice.
fn is_shared(first: io.Stat?, second: io.Stat?) -> Bool {
  (some(a), some(b)) = (first, second) else return false
  a.is_same_file(b) and a.kind is :file | :block_device | :pipe
}

// Whether saving to each of two names would make the same file.
fn lead_to_one_name(first: Path, second: Path) -> Bool {
  (a, b) = (file_details.resolve_link(first), file_details.resolve_link(second))
  io.is_within(a, b) and io.is_within(b, a)
}

// Somewhere that will be written, and what's there now.
data Target { path: Path?, stat: io.Stat? }

fn Target.new(path: Path?, stream: Path) -> Target {
  Target { path, stat: io.stat(path else stream) }
}

fn Target.clashes_with(self, other: Target) -> Bool {
  if @stat is not none or other.stat is not none { return is_shared(@stat, other.stat) }
  @path is some(a) and other.path is some(b) and lead_to_one_name(a, b)
}

// Even in a socket, the times would be taken for a part of a frame.
fn Target.is_one_stream_with(self, other: Target) -> Bool {
  if @path is none and other.path is none { return true }
  @stat is some(a) and other.stat is some(b) and a.is_same_file(b) and a.kind is :socket
}

// Where there's no path, it's standard input, standard output and standard error in turn.
pub fn refuse_clashes(input: Path?, output: Path?, log: Path?, times: cli.FileOrDash?) {
  footage = input_stat(input)
  if is_shared(footage, io.stat("/dev/stderr")) { fail Clash.errors_on_input }

  for_output = Target(output, "/dev/stdout")
  for_log = Target(log, "/dev/stderr")
  if is_shared(footage, for_output.stat) { fail Clash.output_on_input }
  if is_shared(footage, for_log.stat) { fail Clash.log_on_input }
  if for_log.clashes_with(for_output) { fail Clash.log_on_output }

  times_file = times else return
  for_times = Target(times_file.path(), "/dev/stdout")
  if is_shared(footage, for_times.stat) { fail Clash.times_on_input }
  if for_times.clashes_with(for_output) or for_times.is_one_stream_with(for_output) {
    fail Clash.times_on_output
  }

  if for_times.clashes_with(for_log) { fail Clash.times_on_log }
}
