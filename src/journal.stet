// The log of decisions. It has a heading for each scene, and a line for each stretch of frames that
// were treated alike. Frames are numbered as in the input, from 0.
import ./cadence { Pattern }
import ./decider { Decision }
import ./timing { Span }

type Treatment = re_paired(Pattern) | partner_cut_off | no_pattern

fn treatment_of(decision: Decision) -> Treatment {
  pattern = decision.pattern else return :no_pattern
  if decision.recipe is :weave(_) { :re_paired(pattern) } else { :partner_cut_off }
}

data Stretch {
  scene_start: Int,
  treatment: Treatment,
  first_frame: Int,
  frames: Int = 0,
  dropped: Int = 0,
}

fn Stretch.end(self) -> Int { @first_frame + @frames }

pub type Journal { stretches: List<Stretch> = [] }
  // Each stretch starts where the one before it ends.
  claim every n, stretch in @stretches {
    0 <= stretch.dropped <= stretch.frames
      and stretch.first_frame == if n == 0 { 0 } else { @stretches[n - 1].end() }
  }

pub fn Journal.new() -> Journal { Journal {} }

pub fn Journal.next_frame(self) -> Int { @stretches.last()?.end() else 0 }

pub spec fn Journal.frames_written(self) -> Int {
  @stretches.sum(stretch => stretch.frames - stretch.dropped)
}

pub fn Journal.add(edit self, decision: Decision) {
  require decision.frame == @next_frame()

  claim @frames_written() == (old self).frames_written() + Int(not decision.is_dropped)

  treatment = treatment_of(decision)
  continues = @stretches.last() is some(last)
    and last.scene_start == decision.scene_start
    and last.treatment == treatment
  if not continues {
    @stretches.push(Stretch {
      scene_start: decision.scene_start,
      treatment,
      first_frame: decision.frame,
    })
  }

  edit stretch = @stretches[@stretches.size - 1]
  stretch.frames += 1
  stretch.dropped += Int(decision.is_dropped)
}

// There's one for each line of the log that lists frames.
pub fn Journal.spans(self) -> List<Span> {
  claim result.sum(span => span.written) == @frames_written()
  claim every n, span in result {
    span.first_frame == if n == 0 { 0 } else { result[n - 1].first_frame + result[n - 1].frames }
  }

  @stretches.map(stretch => Span {
    first_frame: stretch.first_frame,
    frames: stretch.frames,
    written: stretch.frames - stretch.dropped,
  })
}

fn heading(scene_start: Int) -> Text {
  if scene_start == 0 { return "from the start" }
  if scene_start % 2 == 0 {
    "cut before frame {scene_start / 2}"
  } else {
    "cut between the fields of frame {scene_start / 2}"
  }
}

fn Stretch.line(self) -> Text {
  last_frame = @first_frame + @frames - 1
  span = if @frames == 1 { "frame {@first_frame}" } else { "frames {@first_frame}-{last_frame}" }
  how = match @treatment {
    :re_paired(pattern) =>
      "re-paired, {pattern.cadence.title} pattern {pattern.letters(2 * @first_frame)}"
    :partner_cut_off => "rebuilt, the other half of the picture was cut off"
    :no_pattern => "rebuilt, no pattern"
  }

  "  {span}: {how}{dropped_note(@dropped)}\n"
}

// Unlike `with_noun`, it puts no commas in the number, so that a script can read the log.
fn counted(count: Int, noun: Str) -> Text {
  if count == 1 { "1 {noun}" } else { "{count} {noun}s" }
}

fn dropped_note(dropped: Int) -> Text {
  if dropped == 0 { "" } else { ", {counted(dropped, "repeat")} dropped" }
}

pub fn Journal.text(self) -> Text {
  var text = "", scenes = 0, re_paired = 0, rebuilt = 0
  for index, stretch in @stretches {
    if index == 0 or stretch.scene_start != @stretches[index - 1].scene_start {
      scenes += 1
      text.add("scene {scenes}, {heading(stretch.scene_start)}\n")
    }

    text.add(stretch.line())
    if stretch.treatment is :re_paired(_) {
      re_paired += stretch.frames
    } else {
      rebuilt += stretch.frames
    }
  }

  total = counted(re_paired + rebuilt, "frame")
  dropped = dropped_note(@stretches.sum(stretch => stretch.dropped))
  text + "{total} read: {re_paired} re-paired, {rebuilt} rebuilt{dropped}\n"
}
