fn message(reason: Reason) -> Text { Refusal { step: 2, reason }.text() }

test message {
  :guess(:unmarked_level)    => "step 2 relies on guessing: nothing shows where to stop pouring"
  :mistake(:spent_candle(1)) => "step 2 can't be done: prop 1 has burned away"
  :overflow                  => "step 2 needs a fraction that's too large to hold exactly"
}
