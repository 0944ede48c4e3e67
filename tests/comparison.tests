// Grows a plan a step at a time, and checks that `play` agrees with a model about each step.

import ./exact_model { ExactModel }
import ./helpers { refusal_of }
import ./model { Model }
import /hourglass { play }
import /src/fraction { Fraction }
import /src/plan { Step }
import /src/props { Prop }
import /src/refusal { Reason }
import /src/timeline { Entry }

pub trait PlaysSteps {
  play_step(edit self, step: Step) fails Reason
  history(self) -> List<Entry>

  // Whether the last step needed a fraction that doesn't fit.
  excuses_overflow(self) -> Bool
}

pub Model is PlaysSteps {
  fn play_step(edit self, step: Step) fails Reason { @take_step(step) }

  fn history(self) -> List<Entry> { @entries }

  fn excuses_overflow(self) -> Bool { false }
}

pub ExactModel is PlaysSteps {
  fn play_step(edit self, step: Step) fails Reason { @take_step(step) }

  fn history(self) -> List<Entry> { @entries }

  fn excuses_overflow(self) -> Bool { @may_overflow }
}

pub data Comparison<M: PlaysSteps + Copy + Owned> {
  props: List<Prop>,
  model: M,
  plan: List<Step> = [],
  step_times: List<Fraction> = [],
}

// A step that's refused is dropped once the refusals are compared, so that plans grow long. It has
// to be the one that's reported, even with the `later` steps after it.
pub fn Comparison.try_step(edit self, next: Step, later: [Step] = []) {
  (index, longer) = (@plan.size, @plan + [next])
  var trial = copy @model
  refusal = refusal_by(edit trial, next)
  if trial.excuses_overflow() and refusal_of(@props, longer) == (index, :overflow) { return }
  if refusal is some(reason) {
    expect refusal_of(@props, longer + later) == (index, reason)
    return
  }

  entries = trial.history()
  @model = trial
  @plan = longer
  @step_times.push(entries[entries.size - 1].time)

  timeline = play(@props, @plan)
  expect timeline.entries == entries
  expect timeline.step_times == @step_times
}

fn refusal_by(edit model: any PlaysSteps, next: Step) -> Reason? {
  model.play_step(next) catch reason { return reason }
  none
}
