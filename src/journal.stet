// The log of decisions. It has a heading for each scene, and a line for each span of frames that
// were treated alike. Frames are numbered as in the input, from 0.
import ./cadence { Pattern }
import ./decider { Decision }
import ./timing { Span }

type Treatment = re_paired(Pattern) | partner_cut_off | no_pattern

fn treatment_of(decision: Decision) -> Treatment {
  pattern = decision.pattern else return :no_pattern
  if decision.recipe is :weave(_) { :re_paired(pattern) } else { :partner_cut_off }
}

// A line of the log.
data Entry { scene_start: Int, treatment: Treatment, span: Span }

pub type Journal { entries: List<Entry> = [] }
  // Each span starts where the one before it ends.
  claim every n, entry in @entries {
    0 <= entry.span.written <= entry.span.frames
      and entry.span.first_frame == if n == 0 { 0 } else { @entries[n - 1].span.end() }
  }

pub fn Journal.new() -> Journal { Journal {} }

pub fn Journal.next_frame(self) -> Int { @entries.last()?.span.end() else 0 }

pub spec fn Journal.frames_written(self) -> Int { @entries.sum(entry => entry.span.written) }

pub fn Journal.add(edit self, decision: Decision) {
  require decision.frame == @next_frame()

  claim @frames_written() == (old self).frames_written() + Int(not decision.is_dropped)

  treatment = treatment_of(decision)
  continues = @entries.last() is some(last)
    and last.scene_start == decision.scene_start
    and last.treatment == treatment
  if not continues {
    @entries.push(Entry {
      scene_start: decision.scene_start,
      treatment,
      span: Span { first_frame: decision.frame, frames: 0, written: 0 },
    })
  }

  edit span = @entries[@entries.size - 1].span
  span.frames += 1
  span.written += Int(not decision.is_dropped)
}

// There's one for each line of the log that lists frames.
pub fn Journal.spans(self) -> List<Span> {
  claim result.sum(span => span.written) == @frames_written()
  claim every n, span in result {
    span.first_frame == if n == 0 { 0 } else { result[n - 1].first_frame + result[n - 1].frames }
  }

  @entries.map(entry => entry.span)
}

fn heading(scene_start: Int) -> Text {
  if scene_start == 0 { return "from the start" }
  if scene_start % 2 == 0 {
    "cut before frame {scene_start / 2}"
  } else {
    "cut between the fields of frame {scene_start / 2}"
  }
}

fn Entry.line(self) -> Text {
  (first, last) = (@span.first_frame, @span.end() - 1)
  frames = if first == last { "frame {first}" } else { "frames {first}-{last}" }
  how = match @treatment {
    :re_paired(pattern) => "re-paired, {pattern.cadence.title} pattern {pattern.letters(2 * first)}"
    :partner_cut_off => "rebuilt, the other half of the picture was cut off"
    :no_pattern => "rebuilt, no pattern"
  }

  "  {frames}: {how}{dropped_note(@span.dropped())}\n"
}

// Unlike `with_noun`, it puts no commas in the number, so that a script can read the log.
fn counted(count: Int, noun: Str) -> Text {
  if count == 1 { "1 {noun}" } else { "{count} {noun}s" }
}

fn dropped_note(dropped: Int) -> Text {
  if dropped == 0 { "" } else { ", {counted(dropped, "repeat")} dropped" }
}

pub fn Journal.text(self) -> Text {
  var text = "", scenes = 0, re_paired = 0, rebuilt = 0
  for index, entry in @entries {
    if index == 0 or entry.scene_start != @entries[index - 1].scene_start {
      scenes += 1
      text.add("scene {scenes}, {heading(entry.scene_start)}\n")
    }

    text.add(entry.line())
    if entry.treatment is :re_paired(_) {
      re_paired += entry.span.frames
    } else {
      rebuilt += entry.span.frames
    }
  }

  total = counted(re_paired + rebuilt, "frame")
  dropped = dropped_note(@entries.sum(entry => entry.span.dropped()))
  text + "{total} read: {re_paired} re-paired, {rebuilt} rebuilt{dropped}\n"
}
