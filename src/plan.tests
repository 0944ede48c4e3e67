fn event_text(event: Event) -> Text { event.text() }

test event_text {
  :runs_out(0)                     => "prop 0 runs out"
  :flames_meet(0)                  => "the flames of prop 0 meet"
  :reaches_mark(0, Fraction(1, 5)) => "prop 0 reaches its mark at 1/5"
}
