// Runs a Repairer's steps side by side. One thread reads, one writes, and the rest measure and
// draw.
import cores
import io
import tasks { Notify }
import ./job { Job, Outcome }
import ./repair { Layout, Pass, Repairer, Settings }
import ./source { BadInput, Source }
import ./window { Block }

// Small frames are handed from thread to thread in blocks of about this size.
const block_bytes = 256 << 10

// Reading and writing can't keep more workers than this busy, and each takes memory.
const most_workers = 3

// The Repairer that the threads share. Each change to it wakes those who can now go on.
type Shared { repairer: Repairer, bells: Bells }

data Bells { readers: [Notify; 2], workers: Notify, writer: Notify }

locked port Board = Shared {
  input_buffer,
  add_input,
  next_job,
  finish_job,
  next_output,
  finish_writing,
  log,
}

fn Shared.ring(self) {
  for pass in Pass.all {
    if @repairer.wants_input(pass) or @repairer.is_done() { @bells.readers[Int(pass)].wake_all() }
  }

  if @repairer.has_work() or @repairer.is_done() { @bells.workers.wake_all() }
  if @next_output() is not none { @bells.writer.wake_all() }
}

// A thread is given an item or told to stop. Until then it's given none, and waits.
type Turn<T> = go(T) | stop

fn Shared.input_buffer(edit self, pass: Pass) -> Turn<List<u8>>? {
  if @repairer.is_done() { return :stop }
  if @repairer.wants_input(pass) { :go(@repairer.buffer()) } else { none }
}

fn Shared.add_input(edit self, pass: Pass, take frames: List<u8>) {
  @repairer.add_input(pass, frames)
  @ring()
}

fn Shared.next_job(edit self) -> Turn<Job>? {
  if @repairer.is_done() { return :stop }
  if not @repairer.has_work() { return none }

  next = @repairer.next_job()
  @ring()
  :go(try next)
}

fn Shared.finish_job(edit self, take outcome: Outcome) {
  @repairer.finish_job(outcome)
  @ring()
}

fn Shared.next_output(self) -> Turn<Block>? {
  if @repairer.is_done() { :stop } else { :go(try @repairer.next_output()) }
}

fn Shared.finish_writing(edit self) {
  @repairer.finish_writing()
  @ring()
}

fn Shared.log(self) -> Text { @repairer.log() }

// Writes the repaired frames to `output`, or prints them if it's none. Returns the log.
pub fn repair(input: Source, output: Path?, settings: Settings) -> Text {
  workers = min(cores.count(), most_workers)
  block_frames = max(block_bytes / settings.format.size.pixels(), 1)
  reads_twice = input.size is not none
  repairer = Repairer.new(settings, Layout { block_frames, slack: workers + 1, reads_twice })
  bells = Bells {
    readers: [Notify.new(), Notify.new()],
    workers: Notify.new(),
    writer: Notify.new(),
  }

  with Board = Shared { repairer, bells } {
    cores.each(2 + Int(reads_twice) + workers, thread => match thread {
      0 => write_all(output, bells.writer)
      1 => read_all(input, :first, block_frames, bells)
      2 if reads_twice => read_all(input, :second, block_frames, bells)
      else => work(bells.workers)
    })

    Board.log()
  }
}

fn read_all(input: Source, pass: Pass, block_frames: Int, bells: Bells) {
  bell = bells.readers[Int(pass)]
  var first = 0
  loop {
    :ok(:go(spare)) = bell.wait_for_item(() => Board.input_buffer(pass)) else return
    var frames = spare
    count = input.read_frames(first, block_frames, edit frames)
    Board.add_input(pass, frames)
    if count < block_frames { return }
    first += count
  }
}

fn work(bell: Notify) {
  loop {
    :ok(:go(next)) = bell.wait_for_item(() => Board.next_job()) else return
    Board.finish_job(next.run())
  }
}

fn write_all(output: Path?, bell: Notify) {
  io.save_or_print(
    output,
    write => loop {
      match bell.wait_for_item(() => Board.next_output()) {
        :ok(:go(frames)) => write(frames.value)
        :ok(:stop) => break

        // After a signal or another thread's failure, this has to fail too, so that nothing is
        // saved.
        else => fail io.Error { path: "the output", reason: :canceled }
      }

      Board.finish_writing()
    },
  )
}
