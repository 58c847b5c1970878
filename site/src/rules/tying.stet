// Tying and untying his own cord, one knot at a time.
import json { Json }
import ./bundle { Cord, Good }
import ./knots { Count, Knot, max_count }

// Unlike a bundle's cord, his own may be bare.
pub type OwnCount = Int where 0 <= it <= max_count

pub data OwnCord { good: Good, count: OwnCount = 0 }
OwnCord is Json

// Returns what the cord says, or none if it's bare.
pub fn OwnCord.message(self) -> Cord? {
  claim (result is none) == (@count == 0)
  claim if result is some(cord) { cord.good == @good and cord.count == @count }

  Cord { good: @good, count: try Count.of(@count) }
}

pub type Step = tie(Knot) | untie(Knot)

// Returns the count after this step, or none if the step is refused.
pub fn Step.applied_to(self, count: OwnCount) -> OwnCount? {
  OwnCount.of(match self {
    :tie(knot) => count + knot.worth
    :untie(knot) => count - knot.worth
  })
}

// Whether a step swaps ten ones for a ten, and ten tens for a hundred. Untying swaps them back.
pub data Exchanges { ones_and_ten: Bool = false, tens_and_hundred: Bool = false }

pub fn Step.exchanges(self, count: OwnCount) -> Exchanges {
  // The step and its exchanges account for every knot that comes or goes.
  claim if @applied_to(count) is some(later) {
    every knot: Knot {
      digit(later, knot) == digit(count, knot) + gain(self, result, knot)
    }
  }

  (knot, digit_that_carries) = match self {
    :tie(tied) => (tied, 9)
    :untie(untied) => (untied, 0)
  }

  ones_and_ten = knot == :one and count % 10 == digit_that_carries
  reaches_tens = knot == :ten or ones_and_ten
  Exchanges {
    ones_and_ten,
    tens_and_hundred: reaches_tens and count / 10 % 10 == digit_that_carries,
  }
}

spec fn digit(count: Int, knot: Knot) -> Int {
  match knot {
    :hundred => count / 100
    :ten => count / 10 % 10
    :one => count % 10
  }
}

// How many knots of one kind the cord gains.
spec fn gain(step: Step, exchanges: Exchanges, knot: Knot) -> Int {
  tens_made = if exchanges.ones_and_ten { 1 } else { 0 }
  hundreds_made = if exchanges.tens_and_hundred { 1 } else { 0 }
  by_exchange = match knot {
    :hundred => hundreds_made
    :ten => tens_made - 10 * hundreds_made
    :one => -10 * tens_made
  }

  match step {
    :tie(tied) => by_exchange + if tied == knot { 1 } else { 0 }
    :untie(untied) => -by_exchange - if untied == knot { 1 } else { 0 }
  }
}

test "a step is refused just when it would go above 140 or below 0" {
  expect Step.tie(:one).applied_to(139) == 140 and Step.tie(:one).applied_to(140) is none
  expect Step.tie(:ten).applied_to(130) == 140 and Step.tie(:ten).applied_to(131) is none
  expect Step.untie(:one).applied_to(1) == 0 and Step.untie(:one).applied_to(0) is none
  expect Step.untie(:hundred).applied_to(100) == 0 and Step.untie(:hundred).applied_to(99) is none
}

test "a step between 99 and 100 takes both exchanges" {
  both = Exchanges { ones_and_ten: true, tens_and_hundred: true }
  expect Step.tie(:one).exchanges(99) == both and Step.untie(:one).exchanges(100) == both
  expect Step.tie(:ten).exchanges(99) == Exchanges { tens_and_hundred: true }
  expect Step.untie(:one).exchanges(30) == Exchanges { ones_and_ten: true }
  expect Step.untie(:hundred).exchanges(100) == Exchanges {}
}
