import ./helpers { glass_of, jug_of, refusal_of, step, times, when_out, whole }
import /src/fraction { one }
import /src/plan { Action, Until }

// Each jug leaks one unit a minute, so the time that it takes to run out shows what it held.
const jugs = [
  jug_of(9, water: 6, leak: one, marks: [4]),
  jug_of(5, water: 1, leak: one, marks: [2]),
]

fn time_left(jug: Size, actions: [Action]) -> Text {
  times(jugs, [step(:now, actions), when_out(jug)]).trim_prefix("0 ")
}

test "four minutes from a three and a leaking five" {
  decant = Action.pour(1, 0, :empty_or_full)
  steps = [step(:now, [:fill(1), decant, :drain(0), decant, :fill(1), decant]), when_out(1)]
  expect times([jug_of(3), jug_of(5, leak: one)], steps) == "0 4"
}

test "a pour may stop at a mark on either jug, however it's worded" {
  at_source_mark: Until = each(:source_at(whole(4)), :target_at(whole(3)), :moved(whole(2)))
  expect time_left(0, [:pour(0, 1, at_source_mark)]) == "4"
  expect time_left(1, [:pour(0, 1, at_source_mark)]) == "3"
  expect time_left(0, [:pour(0, 1, :target_at(whole(2)))]) == "5"
}

test "the tap and the drain may stop at a mark" {
  expect time_left(0, [:drain_to(0, whole(4))]) == "4"
  expect time_left(1, [:fill_to(1, whole(2))]) == "2"
}

test "pouring nothing changes nothing" {
  expect time_left(1, [:drain(0), :pour(0, 1, :empty_or_full), :fill_to(1, one)]) == "1"
}

test "stopping anywhere else is a guess" {
  action: Action =
    each(:pour(0, 1, :moved(whole(3))), :fill_to(1, whole(4)), :drain_to(0, whole(2)))
  expect refusal_of(jugs, [step(:now, [action])]) == (0, :guess(:unmarked_level))
}

test "water can't run backward, spill over or come from nowhere" {
  action: Action = each(
    :pour(0, 1, :source_at(whole(9))),
    :pour(1, 0, :target_at(whole(4))),
    :pour(0, 1, :moved(whole(6))),
    :pour(1, 0, :target_at(whole(9))),
    :fill_to(0, whole(4)),
    :fill_to(0, whole(10)),
    :drain_to(1, whole(2)),
  )
  expect refusal_of(jugs, [step(:now, [action])]) == (0, :mistake(:out_of_reach))
}

test "a pour needs two different jugs" {
  props = [jug_of(3), glass_of(4)]
  reasons =
    [0, 1, 2].map(target => refusal_of(props, [step(:now, [:pour(0, target, :empty_or_full)])]))
  expect reasons[0] == (0, :mistake(:same_jug(0)))
  expect reasons[1] == (0, :mistake(:wrong_kind(1)))
  expect reasons[2] == (0, :mistake(:no_such_prop(2)))
}
