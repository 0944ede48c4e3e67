// Equal goals of water, or of length, ask for that many portions at once.

import ./plan { PropId }
import ./puzzle { Answer, Goal }
import ./spec/meeting_goals { clash }
import ./verdict { Measure }

// What has been counted toward the goals so far. Equal goals share a key.
pub type Portions {
  // The step at which each goal was first met.
  steps: Map<Goal, Size> = Map(),
  counted: Set<(Goal, PropId)> = Set(),
}
  claim every key in @counted { @steps.has(key.0) }

pub fn Portions.new() -> Portions { Portions {} }

pub spec fn Portions.would_count(self, goal: Goal, answer: Answer) -> Bool {
  if answer is :water(step, prop) | :length(step, prop) {
    (@steps.get(goal) else step) == step and not @counted.has((goal, prop))
  } else {
    true
  }
}

// Counts an answer that measures its goal's amount. Fails with the reason if it doesn't count.
pub fn Portions.count(edit self, goal: Goal, answer: Answer) fails Measure {
  claim succeeds == (old self).would_count(goal, answer)
  claim every later_goal: Goal {
    every later: Answer {
      @would_count(later_goal, later)
        == ((old self).would_count(later_goal, later)
          and not (succeeds and later_goal == goal and clash(answer, later)))
    }
  }

  if answer is :water(step, prop) | :length(step, prop) {
    if @steps.get_or_insert(goal, step) != step { fail :another_step(step) }
    if not @counted.add((goal, prop)) { fail :already_counted(prop) }
  }
}
