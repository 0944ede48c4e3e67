import /hourglass { play }
import /src/candle { Candle, CandleMark }
import /src/fraction { Fraction, zero }
import /src/glass { Glass }
import /src/jug { Jug }
import /src/plan { Action, Cue, PropId, Step }
import /src/props { Prop }
import /src/refusal { Reason }

pub fn whole(number: Int) -> Fraction { Fraction(number, 1) }

pub fn glass_of(minutes: Int) -> Prop { :glass(Glass { duration: whole(minutes) }) }

pub fn uneven_candle(minutes: Int) -> Prop {
  :candle(Candle { duration: whole(minutes), burn: :uneven })
}

pub fn even_candle(minutes: Int, marks: [CandleMark] = []) -> Prop {
  :candle(Candle { duration: whole(minutes), burn: :even(marks) })
}

pub fn jug_of(capacity: Int, water: Int = 0, leak: Fraction = zero, marks: [Int] = []) -> Prop {
  :jug(Jug { capacity: whole(capacity), water: whole(water), leak, marks: marks.map(whole) })
}

pub fn step(cue: Cue, actions: [Action] = []) -> Step { Step { cue, actions } }

pub fn when_out(prop: PropId, actions: [Action] = []) -> Step {
  step(:on(:runs_out(prop)), actions)
}

// Returns the times of the steps, as in "0 7/2 9".
pub fn times(props: [Prop], steps: [Step]) -> Text {
  play(props, steps).step_times.map(time => "{time}").join(" ")
}

pub fn refusal_of(props: [Prop], steps: [Step]) -> (Int, Reason)? {
  _ = play(props, steps) catch refusal { return (refusal.step, refusal.reason) }
  none
}
