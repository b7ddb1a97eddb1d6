// Counting pairs, which is how sites are compared both for a placement and for a suggestion.

part of locating

type PairCount = Int where 0 <= it <= 1 << 60

// How many pairs of these items pass the test.
pub spec fn pair_count<T: Exact>(items: [T], test: fn(T, T) -> Bool) -> Int {
  claim 0 <= result <= items.size * items.size

  if items.size == 0 { return 0 }
  (rest, last) = (items[..items.size - 1], items[items.size - 1])
  pair_count(rest, test) + rest.count(other => test(other, last))
}

// How many pairs of these times differ. They're in ascending order.
fn count_differing_pairs(times: [Int]) -> PairCount {
  proved require times.size <= max_count
  proved require times.sorted((a, b) => a < b)
  claim result == disjoint_count(times, times) and result <= times.size * max_count
  claim never panics
  claim terminates

  var pairs = 0, smaller = 0
  for at in 0..times.size {
    // `smaller` is how many times are less than the previous one.
    invariant if at == 0 {
      smaller == 0
    } else {
      0 <= smaller < at and every i, time in times { (time < times[at - 1]) == (i < smaller) }
    }

    if at > 0 and times[at] != times[at - 1] { smaller = at }
    spec current = times[at]
    proof count_of_prefix(times, smaller, time => time < current)
    pairs += smaller
  }

  pairs
}

// How many ways there are to take a window that closes before another opens.
fn count_disjoint_windows(openings: [i128], closings: [i128]) -> Int {
  proved require openings.size <= max_count, closings.size <= max_count
  proved require closings.sorted((a, b) => a < b)
  claim result == disjoint_count(openings, closings) and 0 <= result <= 1 << 60
  claim never panics
  claim terminates

  var pairs = 0
  for opening in openings {
    closed = closings.partition_point(closing => closing < opening)
    proof count_of_prefix(closings, closed, closing => closing < opening)
    pairs += closed
  }

  pairs
}
