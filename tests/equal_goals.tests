// Equal goals of water, or of length, ask for that many portions at once.

import ./helpers { jug_of, step, whole }
import ./letters { Plan, outcome }
import /src/plan { Action, PropId }

fn pour(from: PropId, into: PropId) -> Action { :pour(from, into, :empty_or_full) }

// Step 0 leaves 1, 4 and 3 in the jugs, and step 1 leaves 4, 4 and 0.
fn eight_pints(goals: [Int], answers: [(Size, PropId)]) -> Plan {
  Plan {
    props: [jug_of(8, water: 8), jug_of(5), jug_of(3)],
    steps: [
      step(:now, [pour(0, 1), pour(1, 2), pour(2, 0), pour(1, 2), pour(0, 1), pour(1, 2)]),
      step(:now, [pour(2, 0)]),
    ],
    goals: goals.map(pints => :water(whole(pints))),
    answers: answers.map(((at, jug)) => :water(at, jug)),
  }
}

test "eight pints aren't shared while the jugs hold 1, 4 and 3" {
  plan = eight_pints([4, 4], [(0, 1), (0, 1)])
  expect outcome(Plan { ..plan, steps: plan.steps[..1] }) is :missed([only], _) and only.goal == 1
}
