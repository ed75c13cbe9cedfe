// The lemmas behind sieve.stet's claims.
part of sieve

proof fn sorting_ranks(sorted: [Candidate], records: [Candidate]) {
  require is_permutation(sorted, records), sorted.sorted((a, b) => a.number < b.number)
  claim if has_distinct_numbers(records) { are_ranked_from(0, sorted, records) }

  if has_distinct_numbers(records) {
    prove every at in 0..sorted.size { rank(sorted[at].number, records) == at } by {
      rank_is_position(sorted, at)
    }
  }
}

proof fn rank_is_position(sorted: [Candidate], at: Int) {
  require 0 <= at < sorted.size
  require every i in 0..sorted.size { (sorted[i].number < sorted[at].number) == (i < at) }
  claim rank(sorted[at].number, sorted) == at
}

// A larger group's slack is a smaller share of it.
proof fn slack_shrinks(
  count: Size,
  size: Size,
  margin: Margin,
  most: Size,
  least_size: Size,
  widest_margin: Margin,
) {
  claim if 0 < least_size <= size
      and margin <= widest_margin
      and count * least_size <= most * size {
    slack(count, margin) * least_size <= (slack(most, widest_margin) + widest_margin) * size
  }

  if 0 < least_size <= size and margin <= widest_margin and count * least_size <= most * size {
    (root, above) = (count.isqrt(), most.isqrt() + 1)
    root_shrinks(root, above, least_size, size, count, most)
    products_grow(margin, widest_margin, margin * least_size, widest_margin * size)
  }
}

proof fn root_shrinks(root: Int, above: Int, small: Int, large: Int, count: Int, most: Int) {
  require 0 <= root, root * root <= count, 0 < above, most < above * above
  require 0 < small <= large, count * small <= most * large
  claim root * small <= above * large

  mul_monotonic(root * root, count, small)
  mul_monotonic(most + 1, above * above, large)
}

proof fn products_grow(a: Int, larger_a: Int, b: Int, larger_b: Int) {
  require 0 <= a <= larger_a, 0 <= b <= larger_b
  claim a * b <= larger_a * larger_b
}

proof fn expected_number_grows(count: i128, size: Size, most: i128, other_size: Size) {
  claim if size > 0 and other_size > 0 and count * other_size <= most * size {
    expected_number(count, size) <= expected_number(most, other_size)
  }

  if 0 < count and size > 0 and 0 < most < other_size and count * other_size <= most * size {
    quotients_grow(count * u64.max_value(), size, most * u64.max_value(), other_size)
  }
}

proof fn quotients_grow(a: Int, b: Int, c: Int, d: Int) {
  require a >= 0, c >= 0, b > 0, d > 0, a * d <= c * b
  claim a / b <= c / d

  mul_monotonic(a / b * b, a, d)
}
