// Why the median is like most of the values, and favors neither sign.
part of median

// Half of the values and a majority of them have one in common.
proof fn middle_follows_majority(middle: Int, values: [Int]) {
  require 2 * count_at_most(values, middle) >= values.size
  require 2 * count_at_least(values, middle) >= values.size
  claim follows_majority(middle, values)
}

proof fn negating_reverses_the_ranks(values: List<Int>, negated: List<Int>, rank: Size) {
  require is_negated(values, negated), rank < values.size
  claim ranked(negated, values.size - 1 - rank) == -ranked(values, rank)
}
