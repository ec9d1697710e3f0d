// Runs a Repairer's steps side by side. A thread or two read, one writes, and the rest measure and
// draw.
import cores
import io
import tasks { Notify }
import ./job { Job, Outcome }
import ./journal { Journal }
import ./repair { Layout, Pass, Repairer, Settings }
import ./sink
import ./source { BadInput, Source }
import ./stream { Packer }
import ./window { Block }

// Small frames are handed from thread to thread in blocks of about this size.
const block_bytes = 256 << 10
const most_block_frames = 256

// A file whose frames are larger than this is read twice, to save memory. Smaller frames can wait
// in the processor's cache until they're drawn, which is quicker.
const most_held_bytes = 512 << 10

// An output file is sent to the disk in steps of about this size.
const sync_bytes = 16 << 20

// Reading and writing can't keep more workers than this busy, and each takes memory.
const most_workers = 3

type Role = writer | reader(Pass) | worker

// A thread that has nothing to do sleeps until its bell is rung.
data Thread { role: Role, bell: Notify }

// A thread is given an item or told to stop. Until then it's given none, and sleeps.
type Turn<T> = go(T) | stop

type Shared { repairer: Repairer, sleepers: List<Thread> = [] }

locked port Board = Shared {
  input_buffer,
  add_input,
  next_job,
  finish_job,
  next_output,
  finish_writing,
  bells_to_ring,
  log,
}

fn Shared.can_go(self, role: Role) -> Bool {
  match role {
    :writer => @repairer.next_output() is not none
    :reader(pass) => @repairer.wants_input(pass)
    :worker => @repairer.has_work()
  }
}

fn Shared.turn_away<T>(edit self, thread: Thread) -> Turn<T>? {
  // A thread only sleeps while there's more to do, and once it's listed to be woken.
  claim (result is none) == not @repairer.is_done()
  claim if result is none { @sleepers.has(thread) }
  claim every other in old @sleepers { @sleepers.has(other) }

  if @repairer.is_done() { return :stop }
  @sleepers.push_unique(thread)
  none
}

fn Shared.input_buffer(edit self, thread: Thread) -> Turn<List<u8>>? {
  if @can_go(thread.role) { :go(@repairer.buffer()) } else { @turn_away(thread) }
}

fn Shared.add_input(edit self, pass: Pass, take frames: List<u8>) {
  @repairer.add_input(pass, frames)
}

fn Shared.next_job(edit self, thread: Thread) -> Turn<Job?>? {
  if @can_go(thread.role) { :go(@repairer.next_job()) } else { @turn_away(thread) }
}

fn Shared.finish_job(edit self, take outcome: Outcome) { @repairer.finish_job(outcome) }

fn Shared.next_output(edit self, thread: Thread) -> Turn<Block>? {
  if @repairer.next_output() is some(frames) { :go(frames) } else { @turn_away(thread) }
}

fn Shared.finish_writing(edit self) { @repairer.finish_writing() }

fn Shared.log(self) -> Journal { @repairer.log() }

// Picks one sleeper for each role that can go on, apart from `covered`. If there's more than one
// job, the worker that takes the first wakes the next.
fn Shared.bells_to_ring(edit self, covered: Role?) -> List<Notify> {
  // No sleeper is forgotten, and at the end they're all woken.
  claim every thread in old @sleepers { @sleepers.has(thread) or result.has(thread.bell) }
  claim if @repairer.is_done() { @sleepers.is_empty() }

  // If a sleeper could go on, one with its role is woken.
  claim every thread in old @sleepers {
    if covered != thread.role and (old self).can_go(thread.role) {
      any other in old @sleepers { other.role == thread.role and result.has(other.bell) }
    }
  }

  var woken = List<Thread>()
  for thread in reverse @sleepers {
    is_covered = covered == thread.role or woken.any(other => other.role == thread.role)
    if @repairer.is_done() or (not is_covered and @can_go(thread.role)) { woken.push(thread) }
  }

  prove every thread in @sleepers {
    if covered != thread.role and @can_go(thread.role) {
      any other in woken { other.role == thread.role }
    }
  }

  prove every thread in woken { @sleepers.has(thread) }

  @sleepers.retain(thread => not woken.has(thread))
  woken.map(thread => thread.bell)
}

// Follows each change. The bells are rung outside the lock, or a woken thread would wait for it.
fn wake_others(covered: Role? = none) {
  for bell in Board.bells_to_ring(covered) { bell.wake_all() }
}

// Writes the repaired frames to `output`, or prints them if it's none. Returns the log.
pub fn repair(input: Source, output: Path?, settings: Settings) -> Journal {
  workers = min(cores.count(), most_workers)
  block_frames = (block_bytes / settings.format.frame_bytes()).clamp(1, most_block_frames)
  reads_twice = input.can_be_read_twice() and settings.format.frame_bytes() > most_held_bytes
  layout = Layout { block_frames, slack: workers + 1, reads_twice }
  run_threads(input, output, settings, layout, workers)
}

fn run_threads(
  input: Source,
  output: Path?,
  settings: Settings,
  layout: Layout,
  workers: Int,
) -> Journal {
  var roles: List<Role> = [:writer, :reader(:first)]
  if layout.reads_twice { roles.push(:reader(:second)) }
  roles.grow_by(workers, :worker)

  with Board = Shared { repairer: Repairer.new(settings, layout) } {
    cores.each(roles.size, n => {
      thread = Thread { role: roles[n], bell: Notify.new() }
      match thread.role {
        :writer => write_all(thread, output, input.header?.packer(settings.drops_repeats))
        :reader(pass) => read_all(thread, input, pass, layout.block_frames)
        :worker => work(thread)
      }
    })

    Board.log()
  }
}

fn read_all(thread: Thread, input: Source, pass: Pass, block_frames: Int) {
  claim after Board.add_input(_, _) returned _ { wake_others called }

  var cursor = input.start
  loop {
    :ok(:go(spare)) = thread.bell.wait_for_item(() => Board.input_buffer(thread)) else return
    var frames = spare
    count = input.read_frames(edit cursor, block_frames, edit frames)
    Board.add_input(pass, frames)
    wake_others()
    if count < block_frames { return }
  }
}

fn work(thread: Thread) {
  claim after Board.finish_job(_) returned _ { wake_others called }

  loop {
    :ok(:go(next)) = thread.bell.wait_for_item(() => Board.next_job(thread)) else return
    wake_others()
    started = next else continue
    Board.finish_job(started.run())
    wake_others(covered: :worker)
  }
}

// Raw gray has no packer.
fn write_all(thread: Thread, output: Path?, take packer: Packer?) {
  claim after Board.finish_writing() returned _ { wake_others called }

  sink.write_with_early_syncs(output, sync_bytes, write => {
    loop {
      match thread.bell.wait_for_item(() => Board.next_output(thread)) {
        :ok(:go(frames)) => if edit packer is some(stream) {
          stream.write(frames.value, write)
        } else {
          write(frames.value)
        }
        :ok(:stop) => break

        // After a signal or another thread's failure, this has to fail too, so nothing is saved.
        else => fail io.Error { path: "the output", reason: :canceled }
      }

      Board.finish_writing()
      wake_others()
    }

    if edit packer is some(stream) { stream.flush(write) }
  })
}
