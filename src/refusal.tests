fn message(reason: Reason) -> Text { Refusal { step: 2, reason }.text() }

test message {
  :guess(:unmarked_level)    => "step 2 relies on guessing: nothing shows where to stop pouring"
  :mistake(:spent_candle(1)) => "step 2 can't be done: prop 1 has burned away"
  :overflow                  => "step 2 needs a fraction that's too large to hold exactly"
}

const half = Fraction(1, 2)

fn guess_text(guess: Guess) -> Text { guess.text() }

test guess_text {
  :nothing_to_see(half)  => "nothing can be seen to happen at time 1/2"
  :uneven_candle(3)      => "prop 3 burns unevenly, so its length doesn't tell the time"
  :no_such_mark(3, half) => "prop 3 has no mark at 1/2"
}

fn mistake_text(mistake: Mistake) -> Text { mistake.text() }

test mistake_text {
  :no_such_prop(3) => "there's no prop 3"
  :never_comes     => "its cue has gone by, or never comes"
  :wrong_kind(3)   => "prop 3 is the wrong kind for that action"
  :same_jug(3)     => "prop 3 can't be poured into itself"
  :out_of_reach    => "the pour can't reach that level"
}
