import ./helpers { glass_of, refusal_of, step, times, when_out }

test "nine minutes from a four and a seven" {
  steps = [
    step(:now, [:flip(0), :flip(1)]),
    when_out(0, [:flip(0)]),
    when_out(1, [:flip(1)]),
    when_out(0, [:flip(1)]),
    when_out(1),
  ]
  expect times([glass_of(4), glass_of(7)], steps) == "0 4 7 8 9"
}

test "a glass on its side keeps its sand until it's stood up, either way" {
  props = [glass_of(4), glass_of(7)]
  (start, pause) = (step(:now, [:flip(0), :flip(1)]), when_out(0, [:flip(0), :lay_down(1)]))
  expect times(props, [start, pause, when_out(0, [:stand_up(1)]), when_out(1)]) == "0 4 8 11"
  expect times(props, [start, pause, when_out(0, [:flip(1)]), when_out(1)]) == "0 4 8 12"
  expect refusal_of(props, [start, pause, when_out(1)]) == (2, :mistake(:never_comes))
}

test "a glass that's flipped twice never starts" {
  steps = [step(:now, [:flip(0), :flip(0)]), when_out(0)]
  expect refusal_of([glass_of(4)], steps) == (1, :mistake(:never_comes))
}
