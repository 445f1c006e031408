// Why the median is like most of the values, and favors neither sign.
part of median

proof fn counts_around_rank(values: [Int], sorted: [Int], rank: Int) {
  require 0 <= rank < sorted.size, is_permutation(sorted, values)
  require every j in 0..sorted.size {
    every i in 0..j { sorted[i] <= sorted[j] }
  }

  claim count_at_most(values, sorted[rank]) > rank
  claim count_at_least(values, sorted[rank]) >= sorted.size - rank

  prove sorted[..rank + 1].count(value => value <= sorted[rank]) == rank + 1
}

// Half of the values and a majority of them have one in common.
proof fn middle_follows_majority(middle: Int, values: [Int]) {
  require 2 * count_at_most(values, middle) >= values.size
  require 2 * count_at_least(values, middle) >= values.size
  claim follows_majority(middle, values)
}

proof fn negating_reverses_the_ranks(values: List<Int>, negated: List<Int>, rank: Size) {
  require is_negated(values, negated), rank < values.size
  claim ranked(negated, values.size - 1 - rank) == -ranked(values, rank)

  middle = ranked(values, rank)
  mirror = ranked(negated, values.size - 1 - rank)
  negating_swaps_the_counts(values, negated, mirror)
  counts_overlap(values, value => value <= middle, value => value >= -mirror)
}

proof fn negating_swaps_the_counts(values: [Int], negated: [Int], limit: Int) {
  require is_negated(values, negated)
  claim count_at_most(negated, limit) == count_at_least(values, -limit)
  claim count_at_least(negated, limit) == count_at_most(values, -limit)
}
