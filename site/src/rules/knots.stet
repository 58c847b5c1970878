// How a number is tied into a cord, and read back from it.

// This is as many things as the sky has room for.
pub const max_count = 140

pub type Count = Int where 1 <= it <= max_count

// One bump under the thumb. Hundreds are tied near the top of a cord and tens in the middle. The
// ones are the turns of a single long knot near the end, and a zero is a stretch of bare cord.
pub table Knot | worth: Int {
  hundred      | 100
  ten          | 10
  one          | 1
}

pub fn total(knots: [Knot]) -> Int { knots.sum(knot => knot.worth) }

// Returns a cord's knots from top to bottom.
pub fn tie(count: Count) -> List<Knot> {
  claim total(result) == count
  claim result.count(knot => knot == :hundred) == count / 100
  claim result.count(knot => knot == :ten) == count / 10 % 10
  claim result.count(knot => knot == :one) == count % 10
  claim every i in 1..result.size { result[i - 1].worth >= result[i].worth }

  hundreds = List.filled(count / 100, Knot.hundred)
  tens = List.filled(count / 10 % 10, Knot.ten)
  ones = List.filled(count % 10, Knot.one)
  hundreds + tens + ones
}

expect tie(1) == [:one]
expect tie(40) == [:ten, :ten, :ten, :ten]
expect tie(102) == [:hundred, :one, :one]
expect tie(121) == [:hundred, :ten, :ten, :one]
