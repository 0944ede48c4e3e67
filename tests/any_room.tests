// Random plans in random rooms: any number of props, of any kinds, in any order.

import random
import ./comparison { Comparison }
import ./dealer { Dealer, awkward_room, small_room }
import ./exact_model { ExactModel }
import ./helpers { step, when_out }
import ./ratio { exact }
import /src/candle { Candle, CandleMark }
import /src/fraction { Denominator, Fraction, one }
import /src/glass { Glass }
import /src/jug { Jug }
import /src/plan { End, Step }

// Deals up to twelve props, and a plan for them.
fn compare_in_any_room(take dealer: Dealer) {
  for _ in 0..dealer.rng.below(13) { dealer.props.push(dealer.prop()) }
  compare_a_plan(dealer)
}

fn compare_a_plan(take dealer: Dealer, opening: [Step] = []) {
  var comparison = Comparison { props: dealer.props, model: ExactModel(dealer.props) }
  for turn in 0..30 {
    next = opening.get(turn) else dealer.step(comparison.model)
    comparison.try_step(next, later: [step(dealer.blind_cue())])
  }
}

test "any room of small fractions agrees with the exact model" (seed: u64) {
  compare_in_any_room(small_room(random.new(seed)))
}

test "any room of awkward fractions agrees with the exact model" (
  numbers: [Denominator; 4],
  seed: u64,
) {
  compare_in_any_room(awkward_room(numbers, random.new(seed)))
}

test "fractions on the edge of overflow agree with the exact model" (seed: u64) {
  var rng = random.new(seed)
  large: List<Denominator> = List.filled_by(2, _ => max(1, Int(rng.next() >> (1 + rng.below(48)))))
  compare_in_any_room(awkward_room(large + [1, 2, 3], rng))
}

// In a crowded room, some prop nearly always excuses an overflow. This has just one of each kind,
// with marks that are close to an end, and its plan begins by burning some of the candle.
test "a sparse room only overflows if a listed fraction doesn't fit" (seed: u64) {
  var dealer = Dealer { rng: random.new(seed), sizes: [] }
  for _ in 0..2 {
    // The product of two of these doesn't fit.
    parts = (1 << 32) + dealer.rng.below(1 << 32)
    dealer.sizes += [Fraction(1, parts), Fraction(3, parts), Fraction(parts - 1, parts)]
  }

  mark = dealer.pick(dealer.sizes.filter_map(share => CandleMark.of(share)))
  dealer.props = [
    :glass(Glass { duration: dealer.size() }),
    :candle(Candle { duration: one, burn: :even([mark]) }),
    :jug(Jug { capacity: one, leak: one, marks: [dealer.size()] }),
  ]
  opening = [
    step(:now, [:flip(0), :light(1, dealer.pick(End.all))]),
    when_out(0, [:light(1, dealer.pick(End.all))]),
  ]
  compare_a_plan(dealer, opening)
}
