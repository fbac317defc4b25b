// Whether a printed average could have come from whole-number ratings. This is the GRIM test of
// Brown and Heathers (2017). It uses integers alone, so there is no rounding error to allow for.
must only panic explicitly

// These limits keep every product below inside an Int.
pub type SampleSize = Int where 1 <= it <= 1_000_000, "Enter a whole number from 1 to 1,000,000."
pub type Items = Int where 1 <= it <= 1_000, "Enter a whole number from 1 to 1,000."
pub type Count = Int where 1 <= it <= 1_000_000_000
pub type Units = Int where -1_000_000_000 <= it <= 1_000_000_000
pub type Places = Int where 0 <= it <= 6

// An average as it was printed. 3.47 is 347 units, at two places.
pub data Mean { units: Units, places: Places }

pub table units_in_one(places: Places) -> Int {
  0    => 1
  1    => 10
  2    => 100
  3    => 1_000
  4    => 10_000
  5    => 100_000
  else => 1_000_000
}

// The code and its claims share that table, so it has a claim of its own.
claim units_in_one(0) == 1
  and every places in 1..=6 { units_in_one(places) == 10 * units_in_one(places - 1) }

// Whether total / count is within half a unit of the mean. A tie counts in both directions, since
// programs differ in how they round one.
pub spec fn rounds_to(total: Int, count: Int, mean: Mean) -> Bool {
  -count <= 2 * (total * units_in_one(mean.places) - mean.units * count) <= count
}

// A run of whole totals. If it's empty, `last` is the nearest total that's too small, and `first`
// is the nearest that's too large.
pub data Totals { first: Int, last: Int }

pub fn Totals.is_empty(self) -> Bool { @first > @last }

// Returns the totals of `count` ratings whose average could be printed as `mean`.
pub fn fitting_totals(mean: Mean, count: Count) -> Totals {
  claim every total: Int {
    (result.first <= total <= result.last) == rounds_to(total, count, mean)
  }

  claim result.first <= result.last + 1

  halves_in_one = 2 * units_in_one(mean.places)
  Totals {
    first: ((2 * mean.units - 1) * count).ceil_div(halves_in_one),
    last: ((2 * mean.units + 1) * count).floor_div(halves_in_one),
  }
}

// With this many ratings every printed average is possible, so passing the check says nothing.
pub fn is_always_possible(mean: Mean, count: Count) -> Bool {
  claim if result { not fitting_totals(mean, count).is_empty() }

  count >= units_in_one(mean.places)
}

// Authors who averaged real ratings, and rounded in the usual way, are never told that they can't
// have.
pub proof fn an_honest_average_is_possible(ratings: [i32], count: Count, mean: Mean) {
  require count == ratings.size

  spec total = ratings.sum(rating => Int(rating))

  require mean.units == (2 * total * units_in_one(mean.places) + count).floor_div(2 * count)

  claim not fitting_totals(mean, count).is_empty()

  // Their own total is one that fits.
  prove rounds_to(total, count, mean)
}
