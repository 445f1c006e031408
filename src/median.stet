// The middle of some measurements, which a few spoiled ones can't move far.
must not panic

part proofs/median

// Of two middle values it takes the mean, since the higher one would favor one direction.
pub fn of(values: [Int]) -> Int {
  require values.size > 0
  claim follows_majority(result, values)
  claim (any value in values { value <= result }) and (any value in values { value >= result })

  lower = ranked(values, (values.size - 1) / 2)
  upper = ranked(values, values.size / 2)

  // Both follow the majority, so their mean does too.
  proof {
    middle_follows_majority(lower, values)
    middle_follows_majority(upper, values)
  }

  Int((i128(lower) + upper) / 2)
}

// The values are ranked from 0, which is the lowest.
fn ranked(values: [Int], rank: Size) -> Int {
  require rank < values.size
  claim count_at_most(values, result) > rank
  claim count_at_least(values, result) >= values.size - rank

  sorted = values.sorted()
  sorted[rank]
}

// The middle keeps to any limit that most of the values keep to.
pub spec fn follows_majority(middle: Int, values: [Int]) -> Bool {
  every limit: Int {
    (if 2 * count_at_least(values, limit) > values.size { middle >= limit })
      and (if 2 * count_at_most(values, limit) > values.size { middle <= limit })
  }
}

pub spec fn count_at_least(values: [Int], limit: Int) -> Int {
  values.count(value => value >= limit)
}

pub spec fn count_at_most(values: [Int], limit: Int) -> Int {
  values.count(value => value <= limit)
}

pub proof fn negating_negates_the_median(values: List<Int>, negated: List<Int>) {
  require is_negated(values, negated), values.size > 0
  claim of(negated) == -of(values)

  negating_reverses_the_ranks(values, negated, (values.size - 1) / 2)
  negating_reverses_the_ranks(values, negated, values.size / 2)  // The two middle values swap.
}

pub spec fn is_negated(values: [Int], negated: [Int]) -> Bool {
  negated.size == values.size and every i, value in values { negated[i] == -value }
}
