// The heavy work on one block of frames. A job holds all that it needs, so any thread can run it.
import ./decider { Decision }
import ./measure { Measure, least_comb_for, measure }
import ./render { is_drawn, render }
import ./window { Block, Window }

pub data Job { block: Int, window: Window, noise: u8, work: Work }

pub type Work =
  | measure(first_field: Int, count: Int)
  | draw(decisions: List<Decision>, buffer: List<u8>)

pub type Outcome = measured(block: Int, List<Measure>) | drawn(block: Int, Block)

pub fn Job.run(take self) -> Outcome {
  Job { block, window, noise, work } = take self
  least_comb = least_comb_for(window.format.size)
  match take work {
    :measure(first, count) =>
      :measured(block, List.filled_by(count, n => measure(window, first + n, noise, least_comb)))
    :draw(decisions, buffer) => :drawn(block, Frozen.of(draw(window, decisions, noise, buffer)))
  }
}

fn draw(window: Window, decisions: [Decision], noise: u8, take frames: List<u8>) -> List<u8> {
  spec size = window.format.frame_bytes()
  claim result.size == decisions.size * size
  claim every n, decision in decisions {
    is_drawn(window, 2 * decision.frame, decision.recipe, noise, result[n * size..(n + 1) * size])
  }

  bytes = window.format.frame_bytes()
  frames.grow_to(decisions.size * bytes, 0)
  frames.truncate(decisions.size * bytes)
  for n, decision in decisions {
    render(window, 2 * decision.frame, decision.recipe, noise, edit frames[n * bytes..][..bytes])
  }

  frames
}
