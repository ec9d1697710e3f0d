// Repairs a stream of frames, holding only those near the one that's being written.
//
// Each block of frames is read, measured, decided on, drawn and written. A Repairer makes the
// decisions, and hands out the other steps. They can run at the same time and end in any order,
// which doesn't affect the output.
import ./decider { Decider, Decision }
import ./job { Job, Outcome }
import ./journal { Journal }
import ./measure { Measure }
import ./survey { Survey, fields_to_settle }
import ./tracker { fields_ahead }
import ./video { Format }
import ./window { Block, Window }

// A measure or a recipe reaches this many frames back, and a recipe this many forward.
const frames_behind = 2
const frames_beyond = 1

// A frame's pattern depends on the clues in this many later frames.
const frames_ahead = (fields_ahead + fields_to_settle).ceil_div(2)

pub data Settings { format: Format, noise: u8, drops_repeats: Bool = false }

// How the work is divided, which affects only time and memory.
pub data Layout {
  block_frames: Size,
  slack: Size,  // how many blocks each step may run ahead of the next
  reads_twice: Bool = false,
} where block_frames > 0, slack > 0

// A frame is drawn long after it's measured. If the input is read twice, it needn't be held so
// long.
pub type Pass = first | second

// A block of the output, which is the input's own if all of its frames were whole.
type Output = untouched | drawn(Block)

pub type Repairer {
  settings: Settings,
  layout: Layout,
  spare: List<Block> = [],  // finished with, and kept for their memory

  window: Window,
  second_window: Window,  // stays empty unless the input is read twice
  has_input_ended: Bool = false,

  next_to_measure: Int = 0,
  measured: Map<Int, List<Measure>> = Map(),  // blocks that wait for an earlier one
  blocks_surveyed: Int = 0,
  survey: Survey,

  decider: Decider,
  journal: Journal = Journal.new(),

  next_to_draw: Int = 0,
  outputs: Map<Int, Output> = Map(),
  blocks_written: Int = 0,
}
  claim 0 <= @blocks_written <= @next_to_draw <= @blocks_surveyed <= @next_to_measure
  claim @next_to_measure <= @window.blocks_read()
  claim every block, _ in @measured { @blocks_surveyed < block < @next_to_measure }
  claim every block, _ in @outputs { @blocks_written <= block < @next_to_draw }

  // Every block but the last is whole.
  claim @window.block_frames == @layout.block_frames and @window.format == @settings.format
  claim @has_input_ended or @window.frames_read == @window.blocks_read() * @layout.block_frames
  claim @window.frames_read > (@window.blocks_read() - 1) * @layout.block_frames
  claim @window.frames_read <= @window.blocks_read() * @layout.block_frames

  // The survey and the decider have got as far as the counts of blocks say.
  claim every block, measures in @measured {
    measures.size == fields_to_measure(@window, block + 1) - fields_to_measure(@window, block)
  }
  claim @survey.next_field() == fields_to_measure(@window, @blocks_surveyed) + 1
  claim @survey.clues.size > @survey.next_field() - fields_to_settle
  claim @decider.next_frame == min(@next_to_draw * @layout.block_frames, @window.frames_read)

// How many fields are measured with the first `blocks` blocks.
spec fn fields_to_measure(window: Window, blocks: Int) -> Int {
  max(2 * min(blocks * window.block_frames, window.frames_read) - 2, 0)
}

// Whether a block's job has been handed out, and hasn't come back.
spec fn Repairer.is_measuring(self, block: Int) -> Bool {
  @blocks_surveyed <= block < @next_to_measure and not @measured.has(block)
}

spec fn Repairer.is_drawing(self, block: Int) -> Bool {
  @blocks_written <= block < @next_to_draw and not @outputs.has(block)
}

// Until it's done, there's always a step to take or a job to wait for.
pub proof fn never_stalls(repairer: Repairer) {
  claim repairer.is_done()
    or repairer.wants_input(:first)
    or repairer.wants_input(:second)
    or repairer.has_work()
    or repairer.outputs.has(repairer.blocks_written)
    or repairer.is_measuring(repairer.blocks_surveyed)
    or repairer.is_drawing(repairer.blocks_written)
}

pub fn Repairer.new(settings: Settings, layout: Layout) -> Repairer {
  Repairer {
    settings,
    layout,
    window: Window.new(settings.format, layout.block_frames),
    second_window: Window.new(settings.format, layout.block_frames),
    survey: Survey.new(settings.format.size, settings.noise),
    decider: Decider.new(settings.drops_repeats),
  }
}

// Memory to fill, of any size and contents.
pub fn Repairer.buffer(edit self) -> List<u8> {
  block = @spare.pop() else return []
  block.into_owned()
}

pub fn Repairer.wants_input(self, pass: Pass) -> Bool {
  if pass is :second {
    end = min(@blocks_written + @layout.slack + @blocks_for(frames_beyond), @window.blocks_read())
    return @layout.reads_twice and @second_window.blocks_read() < end
  }

  end = if @layout.reads_twice { @blocks_surveyed + @layout.slack } else { Int.max_value() }
  in_reach = @blocks_written + @blocks_for(frames_ahead) + 2 * @layout.slack
  not @has_input_ended and @window.blocks_read() < min(end, in_reach)
}

fn Repairer.drawing_window(self) -> read Window {
  if @layout.reads_twice { @second_window } else { @window }
}

fn Repairer.blocks_for(self, frames: Int) -> Int { frames.ceil_div(@layout.block_frames) }

// Takes the next block. One that's short or empty ends the input.
pub fn Repairer.add_input(edit self, pass: Pass, take frames: List<u8>) {
  require pass is :second or not @has_input_ended
  require frames.size % @settings.format.frame_bytes() == 0

  if pass is :second {
    @second_window.add(frames)
    return
  }

  @has_input_ended = frames.size < @layout.block_frames * @settings.format.frame_bytes()
  if not frames.is_empty() { @window.add(frames) }
}

// Drawing comes first, since it frees memory.
pub fn Repairer.next_job(edit self) -> Job? {
  claim if (old self).has_work() {
    @next_to_draw + @next_to_measure > old @next_to_draw + old @next_to_measure
  }

  // It only waits for the jobs that it hands out.
  claim every block: Int {
    @is_measuring(block)
      == ((old self).is_measuring(block)
        or (result is some(job) and job.work is :measure(_, _) and job.block == block))
  }

  claim every block: Int {
    @is_drawing(block)
      == ((old self).is_drawing(block)
        or (result is some(job) and job.work is :draw(_, _) and job.block == block))
  }

  while @can_draw() {
    if @start_drawing() is some(drawing) { return drawing }
  }

  if @can_measure() { @start_measuring() } else { none }
}

// Whether `next_job` has anything to do.
pub fn Repairer.has_work(self) -> Bool { @can_draw() or @can_measure() }

pub fn Repairer.finish_job(edit self, take outcome: Outcome) {
  match take outcome {
    :drawn(block, frames) => @finish_drawing(block, frames)
    :measured(block, measures) => @finish_measuring(block, measures)
  }
}

fn Repairer.finish_drawing(edit self, block: Int, take frames: Block) {
  require @blocks_written <= block < @next_to_draw, not @outputs.has(block)

  claim every other: Int {
    @is_drawing(other) == ((old self).is_drawing(other) and other != block)
  }

  @outputs[block] = :drawn(frames)
}

fn Repairer.finish_measuring(edit self, block: Int, take measures: List<Measure>) {
  require @blocks_surveyed <= block < @next_to_measure, not @measured.has(block)
  require measures.size == @fields_measured_with(block).1

  claim every other: Int {
    @is_measuring(other) == ((old self).is_measuring(other) and other != block)
  }

  @measured[block] = measures
  while @measured.swap_remove(@blocks_surveyed) is some(next) {
    invariant old @blocks_surveyed <= @blocks_surveyed <= @next_to_measure
    invariant every other: Int {
      (other >= @blocks_surveyed and not @measured.has(other))
        == (other >= old @blocks_surveyed and not (old @measured).has(other) and other != block)
    }

    invariant every other, waiting in @measured {
      @blocks_surveyed <= other < @next_to_measure
        and waiting.size
          == fields_to_measure(@window, other + 1) - fields_to_measure(@window, other)
    }

    invariant @survey.next_field() == fields_to_measure(@window, @blocks_surveyed) + 1
    invariant @survey.clues.size > @survey.next_field() - fields_to_settle

    @survey.add_all(next)
    @blocks_surveyed += 1
  }

  if @layout.reads_twice {
    @window.release_before(@first_needed(@blocks_surveyed), edit @spare)
  }
}

fn Repairer.can_measure(self) -> Bool { @next_to_measure < @window.blocks_read() }

fn Repairer.start_measuring(edit self) -> Job {
  proved require @can_measure()

  block = @next_to_measure
  @next_to_measure += 1

  (first_field, count) = @fields_measured_with(block)
  Job {
    block,
    window: @window.part(@first_needed(block), @frames_of(block).1),
    noise: @settings.noise,
    work: :measure(first_field, count),
  }
}

// The first of them, and how many. A block's last field has to wait for the one after it, so it's
// measured with the next block.
fn Repairer.fields_measured_with(self, block: Int) -> (Int, Int) {
  (first, end) = @frames_of(block)
  first_field = max(2 * first - 1, 1)
  (first_field, 2 * end - 1 - first_field)
}

fn Repairer.frames_of(self, block: Int) -> (Int, Int) {
  first = block * @layout.block_frames
  (first, min(first + @layout.block_frames, @window.frames_read))
}

// The earliest frame that the work on a block can use.
fn Repairer.first_needed(self, block: Int) -> Int { block * @layout.block_frames - frames_behind }

fn Repairer.is_all_surveyed(self) -> Bool {
  @has_input_ended and @blocks_surveyed == @window.blocks_read()
}

fn Repairer.can_draw(self) -> Bool {
  needed = min(@next_to_draw + 1 + @blocks_for(frames_beyond), @window.blocks_read())
  undecided = if @is_all_surveyed() { 0 } else { @blocks_for(frames_ahead) }
  @next_to_draw < min(@blocks_surveyed - undecided, @blocks_written + @layout.slack)
    and needed <= @drawing_window().blocks_read()
}

// Returns none if the block needs no drawing.
fn Repairer.start_drawing(edit self) -> Job? {
  proved require @can_draw()

  claim @next_to_draw == old @next_to_draw + 1 and @blocks_written == old @blocks_written
  claim @next_to_measure == old @next_to_measure and @blocks_surveyed == old @blocks_surveyed
  claim identical(@measured, old @measured)
  claim if result is some(job) { job.block == old @next_to_draw and job.work is :draw(_, _) }
  claim every block: Int {
    @outputs.has(block)
      == ((old @outputs).has(block) or (result is none and block == old @next_to_draw))
  }

  // No frame is decided on before all the clues that count toward it are settled.
  claim before decide(_, _, survey, end) {
    survey.clues.size > 2 * (end - 1) + fields_ahead
      or (old @has_input_ended and survey.clues.size >= 2 * old @window.frames_read)
  }

  prove if not @is_all_surveyed() {
    (@next_to_draw + 1) * @layout.block_frames + frames_ahead
      <= @blocks_surveyed * @layout.block_frames
  }

  if @is_all_surveyed() { @survey.finish(@window.fields_read()) }

  block = @next_to_draw
  (first, end) = @frames_of(block)
  @next_to_draw += 1

  kept = decide(edit @decider, edit @journal, @survey, end)
  if kept.count(decision => decision.recipe == :weave(2 * decision.frame + 1)) == end - first {
    @outputs[block] = :untouched
    return none
  }

  window = @drawing_window().part(@first_needed(block), end + frames_beyond)
  Job { block, window, noise: @settings.noise, work: :draw(kept, @buffer()) }
}

// Decides on the frames up to `end`, and logs them. Returns those that aren't dropped.
fn decide(
  edit decider: Decider,
  edit journal: Journal,
  survey: Survey,
  end: Int,
) -> List<Decision> {
  claim decider.next_frame == max(old decider.next_frame, end)
  claim every Decider.decide_next(_, _) returned decision {
    decision.is_dropped or result.has(decision)
  }

  // It returns no others, and each comes once and in order.
  claim every one in result {
    not one.is_dropped and old decider.next_frame <= one.frame < end
  }

  claim every j in 0..result.size {
    every i in 0..j { result[i].frame < result[j].frame }
  }

  // The log counts just those as written, and so has a time for each.
  claim journal.frames_written() == (old journal).frames_written() + result.size

  var kept = List<Decision>()
  while decider.next_frame < end {
    decision = decider.decide_next(survey)
    journal.add(decision)
    if not decision.is_dropped { kept.push(decision) }
  }

  kept
}

// The next frames to write, if they're ready. They stay the next until `finish_writing`.
pub fn Repairer.next_output(self) -> Block? {
  match try @outputs.get(@blocks_written) {
    :untouched => @drawing_window().block(@blocks_written)
    :drawn(frames) => frames
  }
}

pub fn Repairer.finish_writing(edit self) {
  require @outputs.has(@blocks_written)

  claim @blocks_written == old @blocks_written + 1
  claim every block: Int { @is_drawing(block) == (old self).is_drawing(block) }

  if @outputs.swap_remove(@blocks_written) is some(:drawn(frames)) { @spare.push(frames) }
  @blocks_written += 1

  first = @first_needed(@blocks_written)
  edit window = if @layout.reads_twice { @second_window } else { @window }
  window.release_before(first, edit @spare)
}

pub fn Repairer.is_done(self) -> Bool {
  @has_input_ended and @blocks_written == @window.blocks_read()
}

pub fn Repairer.log(self) -> Journal { @journal }
