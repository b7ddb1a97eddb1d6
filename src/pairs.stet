// Counting pairs, which is how sites are compared both for a placement and for a suggestion.

part of locating

type PairCount = Int where 0 <= it <= 1 << 60

// How many pairs of these items pass the test.
pub spec fn pair_count<T: Exact>(items: [T], test: fn(T, T) -> Bool) -> Int {
  claim 0 <= result <= items.size * items.size

  if items.size == 0 { return 0 }
  (rest, last) = (items[..items.size - 1], items[items.size - 1])
  pair_count(rest, test) + rest.count(other => test(other, last))
}

// How many pairs of some nodes have different clues, given the clues of those that have one.
fn unequal_pairs(take clues: List<Int>, node_count: Size) -> PairCount {
  proved require clues.size <= node_count <= max_count
  claim result
    == (old clues).size * (node_count - (old clues).size) + gap_count(old clues, old clues)
  claim never panics
  claim terminates

  clues.sort_by_int(clue => clue)
  proof order_keeps_gap_count(clues, clues, old clues, old clues)
  clues.size * (node_count - clues.size) + count_unequal(clues)
}

// How many pairs of these clues differ. They're in ascending order.
fn count_unequal(clues: [Int]) -> PairCount {
  proved require clues.size <= max_count
  proved require clues.sorted((a, b) => a < b)
  claim result == gap_count(clues, clues) and result <= clues.size * max_count
  claim never panics
  claim terminates

  var pairs = 0, smaller = 0
  for at in 0..clues.size {
    // `smaller` is how many clues are less than the previous one.
    invariant if at == 0 {
      smaller == 0
    } else {
      0 <= smaller < at and every i, clue in clues { (clue < clues[at - 1]) == (i < smaller) }
    }

    if at > 0 and clues[at] != clues[at - 1] { smaller = at }
    spec current = clues[at]
    proof count_of_prefix(clues, smaller, clue => clue < current)
    pairs += smaller
  }

  pairs
}
