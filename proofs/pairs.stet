// Why sorting lets pairs be counted without visiting each of them.

part of locating

// How many ways there are to take an end and a beginning that's after it.
spec fn gap_count<T: Exact + Ordered>(beginnings: [T], ends: [T]) -> Int {
  beginnings.sum(beginning => ends.count(end => end < beginning))
}

proof fn order_keeps_gap_count<T: Exact + Ordered>(
  beginnings: [T],
  ends: [T],
  other_beginnings: [T],
  other_ends: [T],
) {
  require is_permutation(beginnings, other_beginnings), is_permutation(ends, other_ends)
  claim gap_count(beginnings, ends) == gap_count(other_beginnings, other_ends)

  prove every beginning in beginnings {
    ends.count(end => end < beginning) == other_ends.count(end => end < beginning)
  }

  permutation_sum(
    beginnings,
    other_beginnings,
    beginning => other_ends.count(end => end < beginning),
  )
}

proof fn gaps_of_one_more<T: Exact + Ordered>(beginnings: [T], ends: [T], first: T, last: T) {
  require not (last < first)
  claim gap_count(beginnings + [first], ends + [last])
    == gap_count(beginnings, ends)
      + ends.count(end => end < first)
      + beginnings.count(beginning => last < beginning)

  gaps_of_one_more_end(beginnings, ends, last)
}

proof fn gaps_of_one_more_end<T: Exact + Ordered>(beginnings: [T], ends: [T], last: T) {
  claim gap_count(beginnings, ends + [last])
    == gap_count(beginnings, ends) + beginnings.count(beginning => last < beginning)
}

// Each item has a span from `first` to `last`, or none. Two items are apart if only one has a span,
// or one's span ends before the other's begins.
spec fn means_no_overlap<U: Exact, T: Exact + Ordered>(
  items: [U],
  first: fn(U) -> T?,
  last: fn(U) -> T?,
  are_apart: fn(U, U) -> Bool,
) -> Bool {
  (every a in items {
    (first(a) is none) == (last(a) is none) and not are_apart(a, a)
  })
    and every a in items {
      every b in items {
        Int(are_apart(a, b))
          == if first(a) is some(first_a)
              and last(a) is some(last_a)
              and first(b) is some(first_b)
              and last(b) is some(last_b) {
                Int(last_a < first_b) + Int(last_b < first_a)
              } else {
                Int((first(a) is none) != (first(b) is none))
              }
      }
    }
}

proof fn apart_pairs_are_gaps<U: Exact, T: Exact + Ordered>(
  items: [U],
  first: fn(U) -> T?,
  last: fn(U) -> T?,
  are_apart: fn(U, U) -> Bool,
) {
  require means_no_overlap(items, first, last, are_apart)
  claim pair_count(items, are_apart)
    == items.filter_map(first).size * (items.size - items.filter_map(first).size)
      + gap_count(items.filter_map(first), items.filter_map(last))

  if items.size == 0 { return }
  (rest, item) = (items[..items.size - 1], items[items.size - 1])
  prove items.filter_map(first)
    == rest.filter_map(first) + if first(item) is some(time) { [time] } else { [] }
  prove items.filter_map(last)
    == rest.filter_map(last) + if last(item) is some(time) { [time] } else { [] }
  prove pair_count(items, are_apart)
    == pair_count(rest, are_apart) + rest.count(other => are_apart(other, item))
  apart_pairs_are_gaps(rest, first, last, are_apart)
  apart_from_one(items, items.size - 1, item, first, last, are_apart)
  if first(item) is some(beginning) and last(item) is some(end) {
    gaps_of_one_more(rest.filter_map(first), rest.filter_map(last), beginning, end)
  }
}

proof fn apart_from_one<U: Exact, T: Exact + Ordered>(
  items: [U],
  count: Int,
  item: U,
  first: fn(U) -> T?,
  last: fn(U) -> T?,
  are_apart: fn(U, U) -> Bool,
) {
  require means_no_overlap(items, first, last, are_apart),
    0 <= count <= items.size,
    items.size > 0,
    identical(item, items[items.size - 1])
  claim items[..count].count(other => are_apart(other, item))
    == if first(item) is some(item_first) and last(item) is some(item_last) {
      count
        - items[..count].filter_map(first).size
        + items[..count].filter_map(last).count(end => end < item_first)
        + items[..count].filter_map(first).count(beginning => item_last < beginning)
    } else {
      items[..count].filter_map(first).size
    }

  decreases count

  if count > 0 {
    apart_from_one(items, count - 1, item, first, last, are_apart)
  }
}

proof fn pairs_of_mapped<T: Exact, U: Exact>(
  items: [T],
  f: fn(T) -> U,
  test: fn(T, T) -> Bool,
  mapped_test: fn(U, U) -> Bool,
) {
  require every a in items {
    every b in items { test(a, b) == mapped_test(f(a), f(b)) }
  }

  claim pair_count(items, test) == pair_count(items.map(f), mapped_test)

  if items.size > 0 {
    pairs_of_mapped(items[..items.size - 1], f, test, mapped_test)
  }
}

proof fn no_pairs<T: Exact>(items: [T], test: fn(T, T) -> Bool) {
  claim (pair_count(items, test) == 0) == every j in 0..items.size {
    every i in 0..j { not test(items[i], items[j]) }
  }

  if items.size > 0 { no_pairs(items[..items.size - 1], test) }
}

proof fn count_of_prefix<T: Exact>(items: [T], size: Int, test: fn(T) -> Bool) {
  require 0 <= size <= items.size, every at, item in items { test(item) == (at < size) }
  claim items.count(test) == size
}
