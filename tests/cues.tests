// When a cue counts. The tests go by kind of cue: times, events, amounts, and nothing left.

import ./helpers {
  even_candle, glass_of, jug_of, refusal_of, step, times, uneven_candle, when_out, whole,
}
import ./letters { Attempt, outcome }
import ./rooms { flip_all, glasses, mixed_room, start_all }
import /hourglass { play }
import /src/fraction { Fraction, one, zero }
import /src/plan { Action, Cue, Step }

const half = Fraction(1, 2)

// A time is only a cue if an event falls on it.

test "a time on the clock is accepted if an event falls on it" {
  steps = [
    flip_all,
    step(:at(zero)),
    step(:at(whole(4))),
    step(:after(whole(3))),
    step(:after(zero)),
  ]
  expect times(glasses, steps) == "0 0 4 7 7"
}

test "any other time is a guess, and the first guess is the one that's reported" {
  time = each(Fraction(3_999_999_999, 1_000_000_000), whole(5), whole(8))
  steps = [flip_all, step(:at(time), [:flip(9)]), step(:at(whole(99)))]
  expect refusal_of(glasses, steps) == (1, :guess(:nothing_to_see(time)))
}

// A step waits for the next time that its event happens.

test "an event that's on its way again is waited for" {
  expect times(glasses, [flip_all, when_out(0, [:flip(2)]), when_out(2)]) == "0 4 8"
}

test "an event that happens again cues another step, though the clock got there first" {
  steps = [step(:now, [:flip(0)]), when_out(0, [:flip(0)]), step(:after(whole(4))), when_out(0)]
  expect times([glass_of(4)], steps) == "0 4 8 8"
}

test "a cue that has gone by is a mistake" {
  late = step(each(:on(:runs_out(0)), :at(whole(4))))
  expect refusal_of(glasses, [flip_all, when_out(1), late]) == (2, :mistake(:never_comes))
}

test "a jug that's filled to its mark has that amount, but reaching the mark was no event" {
  (props, fill) = ([jug_of(4, marks: [2])], step(:now, [:fill_to(0, whole(2))]))
  expect refusal_of(props, [fill, step(:on(:reaches_mark(0, whole(2))))])
    == (1, :mistake(:never_comes))
  expect times(props, [fill, step(:left(0, whole(2)))]) == "0 0"
}

test "a prop that isn't there is a mistake" {
  stray = each(when_out(3), step(:now, [:flip(3)]))
  expect refusal_of(glasses, [stray]) == (0, :mistake(:no_such_prop(3)))
}

// An event that happens once cues one step at most.

const waits_for_glass: [Cue; 2] = [:on(:runs_out(0)), :left(0, zero)]

test "a second wait for a glass is a mistake, unless it's running again" {
  (first, second) = (each(waits_for_glass), each(waits_for_glass))
  (props, start) = ([glass_of(4)], step(:now, [:flip(0)]))
  expect refusal_of(props, [start, step(first), step(second)]) == (2, :mistake(:never_comes))
  expect times(props, [start, step(first, [:flip(0)]), step(second)]) == "0 4 8"
}

test "two glasses that run out together cue a step each, and no more" {
  props = [glass_of(4), glass_of(4)]
  steps = [step(:now, [:flip(0), :flip(1)]), when_out(1), when_out(0), step(:now)]
  expect times(props, steps) == "0 4 4 4"
  expect refusal_of(props, steps + [when_out(1)]) == (4, :mistake(:never_comes))
}

test "a time isn't a wait for an event, and flames meeting isn't running out" {
  (props, meet) = ([uneven_candle(12)], step(:on(:flames_meet(0))))
  steps = [
    step(:now, [:light(0, :top), :light(0, :bottom)]),
    step(:at(whole(6))),
    meet,
    when_out(0),
  ]
  expect times(props, steps) == "0 6 6 6"
  expect refusal_of(props, steps + [meet]) == (4, :mistake(:never_comes))
}

test "a mark at the bottom is an event of its own, and a full jug never reaches one at its brim" {
  props = [jug_of(4, water: 4, leak: whole(1), marks: [0, 4])]
  at_bottom = step(:on(:reaches_mark(0, zero)))
  expect times(props, [at_bottom, when_out(0)]) == "4 4"
  expect times(props, [when_out(0), at_bottom]) == "4 4"
  expect refusal_of(props, [step(:on(:reaches_mark(0, whole(4))))]) == (0, :mistake(:never_comes))
}

test "a mark cues one step, but an amount above zero cues any number" {
  props = [jug_of(4, water: 4, leak: one, marks: [2])]
  (at_level, at_mark) = (step(:left(0, whole(2))), step(:on(:reaches_mark(0, whole(2)))))
  steps = [at_level, at_mark, at_level, when_out(0)]
  expect times(props, steps) == "2 2 2 4"
  expect refusal_of(props, [at_level, at_mark, at_mark]) == (2, :mistake(:never_comes))
  expect refusal_of(props, steps + [step(:left(0, zero))]) == (4, :mistake(:never_comes))
}

// An event that has just happened only cues a step if its prop still shows it.

test "a glass that ran out, but now lies full on its side, cues no wait for it to run out" {
  // Glasses 0 and 2 both run out at 4, so the first cue may or may not use up glass 0's event.
  first: Cue = each(:on(:runs_out(2)), :at(whole(4)), :on(:runs_out(0)), :left(0, zero))
  steps = [flip_all, step(first, [:flip(0), :lay_down(0)]), step(each(waits_for_glass))]
  expect play(glasses, steps[..2]).entries[1].left[0] == whole(4)
  expect refusal_of(glasses, steps) == (2, :mistake(:never_comes))
  expect outcome(Attempt { props: glasses, steps }) == :refused(2, none, :mistake(:never_comes))
}

const twins = [glass_of(4), glass_of(4)]

// Both glasses run out at 4, when the actions are done.
fn wait_for_twin(actions: [Action]) -> List<Step> {
  [step(:now, [:flip(0), :flip(1)]), when_out(0, actions), when_out(1)]
}

test "a glass cues a wait for it to run out if it's running again, or empty" {
  expect times(twins, wait_for_twin([:flip(1)])) == "0 4 8"
  expect times(twins, wait_for_twin([:lay_down(1)])) == "0 4 4"
  expect times(twins, wait_for_twin([:flip(1), :flip(1)])) == "0 4 4"
}

const two = whole(2)
const jug_and_glass = [jug_of(4, water: 4, leak: one, marks: [2]), glass_of(2)]

// The jug reaches its mark at 2, when the actions are done.
fn wait_for_mark(actions: [Action]) -> List<Step> {
  [step(:now, [:flip(1)]), when_out(1, actions), step(:on(:reaches_mark(0, two)))]
}

test "a drained jug doesn't cue a wait for its mark" {
  expect refusal_of(jug_and_glass, wait_for_mark([:drain(0)])) == (2, :mistake(:never_comes))
}

test "a jug cues a wait for its mark if it's at the mark, or above it again" {
  expect times(jug_and_glass, wait_for_mark([])) == "0 2 2"
  expect times(jug_and_glass, wait_for_mark([:drain(0), :fill_to(0, two)])) == "0 2 2"
  expect times(jug_and_glass, wait_for_mark([:fill(0)])) == "0 2 4"
}

test "a snuffed candle still cues a wait for the mark that it has just reached" {
  steps = [
    step(:now, [:flip(1), :light(0, :top)]),
    when_out(1, [:snuff(0, :top)]),
    step(:on(:reaches_mark(0, half))),
  ]
  expect times([even_candle(4, [half]), glass_of(2)], steps) == "0 2 2"
}

// An amount is only a cue at the start, or if an event falls on it.

test "an amount is a cue if an event falls on it" {
  cue: Cue = each(:left(1, whole(3)), :left(2, half), :left(3, whole(3)))
  expect times(mixed_room, [start_all, step(cue), step(cue)]) == "0 4 4"
  expect times(mixed_room, [start_all, step(:left(0, zero)), step(cue)]) == "0 4 4"
}

test "any other amount is a guess" {
  cue: Cue = each(:left(0, whole(2)), :left(2, Fraction(3, 4)), :left(3, whole(4)))
  expect refusal_of(mixed_room, [start_all, step(cue)]) == (1, :guess(:nothing_to_see(whole(2))))
}

test "an amount that's never reached is a mistake" {
  expect refusal_of(mixed_room, [start_all, step(:left(0, whole(5)))])
    == (1, :mistake(:never_comes))
  expect refusal_of(mixed_room, [step(:left(2, half))]) == (0, :mistake(:never_comes))
}

test "half of an uneven candle is a guess, even when a glass runs out at half its time" {
  expect refusal_of(mixed_room, [start_all, step(:left(4, half))]) == (1, :guess(:uneven_candle(4)))
}

test "all of an unlit candle is a cue at the start, unless it burns unevenly" {
  steps = [step(:left(0, one))]
  expect refusal_of([uneven_candle(12)], steps) == (0, :guess(:uneven_candle(0)))
  expect times([even_candle(12)], steps) == "0"
}

// A wait for nothing to be left is a wait for the prop to run out.

test "anyone can see that none of an uneven candle is left" {
  expect times(mixed_room, [start_all, step(:left(4, zero))]) == "0 8"
}

test "any prop that has just run out, and is still empty, has nothing left for one step" {
  (id, time) = each((0, 4), (2, 8), (3, 10), (4, 8))
  after = step(:left(id, zero))
  expect times(mixed_room, [start_all, step(:at(whole(time))), after]) == "0 {time} {time}"
  expect refusal_of(mixed_room, [start_all, when_out(id), after]) == (2, :mistake(:never_comes))
}

test "a glass that's flipped as it runs out has nothing left when it's next empty" {
  after = step(:left(0, zero))
  expect times(mixed_room, [start_all, when_out(0, [:flip(0)]), after]) == "0 4 8"
  expect times(mixed_room, [start_all, step(:at(whole(4)), [:flip(0), :flip(0)]), after]) == "0 4 4"
  expect refusal_of(mixed_room, [start_all, when_out(0, [:flip(0), :flip(0)]), after])
    == (2, :mistake(:never_comes))
}

// A jug that the solver has emptied can be seen to have nothing left, though that's no event.

const decant = Action.pour(0, 1, :empty_or_full)
const when_empty = step(:left(0, zero))
const jugs_and_timer = [jug_of(3, water: 3), jug_of(5), glass_of(4)]
const flip_timer = step(:now, [:flip(2)])

test "pour the jug out, and when it's empty, flip the glass" {
  steps = [flip_timer, when_out(2, [decant]), step(:left(0, zero), [:flip(2)]), when_out(2)]
  expect times(jugs_and_timer, steps) == "0 4 4 8"
  expect play(jugs_and_timer, steps).entries[1].events == [:runs_out(2)]
}

test "a jug that's poured out hasn't run out" {
  steps = [flip_timer, when_out(2, [decant]), when_out(0)]
  expect refusal_of(jugs_and_timer, steps) == (2, :mistake(:never_comes))
}

test "a jug that was emptied at an earlier time is no cue" {
  steps = [step(:now, [:flip(2), decant]), when_out(2), when_empty]
  expect refusal_of(jugs_and_timer, steps) == (2, :mistake(:never_comes))
}

test "any drain or pour will do, however often it's asked, even if the jug was already empty" {
  water = each(0, 3)
  action: Action = each(:drain(0), :drain_to(0, zero), decant, :pour(0, 1, :moved(whole(water))))
  steps = [step(:now, [action]), when_empty, step(:now, [:fill(1)]), when_empty]
  expect times([jug_of(3, water), jug_of(5)], steps) == "0 0 0 0"
}

test "an empty jug that nobody has drained or poured from is no cue" {
  actions: List<Action> = each([], [:drain(1)], [:fill_to(0, zero)], [:pour(1, 0, :empty_or_full)])
  steps = [step(:now, actions), when_empty]
  expect refusal_of([jug_of(3), jug_of(5)], steps) == (1, :mistake(:never_comes))
}

test "a jug that still has water is waited for, if it leaks" {
  props = [jug_of(5, water: 5, leak: one), jug_of(2)]
  expect times(props, [step(:now, [decant]), when_empty]) == "0 3"
  expect times(props, [step(:now, [:drain(0)]), when_empty]) == "0 0"
  expect times(props, [step(:now, [:drain(0), :fill(0)]), when_empty]) == "0 5"
  expect refusal_of(props, [step(:left(1, zero))]) == (0, :mistake(:never_comes))
  expect refusal_of(jugs_and_timer, [step(:now, [:drain(0), :fill(0)]), when_empty])
    == (1, :mistake(:never_comes))
}

test "a jug that has run out and is then drained has nothing left, however often it's asked" {
  props = [jug_of(4, water: 4, leak: one, marks: [2])]
  (at_level, at_mark) = (step(:left(0, whole(2))), step(:on(:reaches_mark(0, whole(2)))))
  steps = [at_level, at_mark, at_level, when_out(0, [:fill(0), :drain(0)]), when_empty, when_empty]
  expect times(props, steps) == "2 2 2 4 4 4"
}

test "a wait for a drained jug to be empty still counts as a wait for it to run out" {
  (props, drain) = ([jug_of(4, water: 4, leak: one)], step(:at(whole(4)), [:drain(0)]))
  expect times(props, [drain, when_out(0), when_empty]) == "4 4 4"
  expect refusal_of(props, [drain, when_empty, when_out(0)]) == (2, :mistake(:never_comes))
}
