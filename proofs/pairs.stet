// Why sorting lets pairs be counted without visiting each of them.

part of locating

// How many ways there are to take an end and a beginning that's after it.
spec fn disjoint_count<T: Exact + Ordered>(beginnings: [T], ends: [T]) -> Int {
  beginnings.sum(beginning => ends.count(end => end < beginning))
}

proof fn order_keeps_disjoint_count<T: Exact + Ordered>(
  beginnings: [T],
  ends: [T],
  other_beginnings: [T],
  other_ends: [T],
) {
  require is_permutation(beginnings, other_beginnings), is_permutation(ends, other_ends)
  claim disjoint_count(beginnings, ends) == disjoint_count(other_beginnings, other_ends)
}

proof fn one_more_span<T: Exact + Ordered>(beginnings: [T], ends: [T], first: T, last: T) {
  require not (last < first)
  claim disjoint_count(beginnings + [first], ends + [last])
    == disjoint_count(beginnings, ends)
      + ends.count(end => end < first)
      + beginnings.count(beginning => last < beginning)

  one_more_end(beginnings, ends, last)
}

proof fn one_more_end<T: Exact + Ordered>(beginnings: [T], ends: [T], last: T) {
  claim disjoint_count(beginnings, ends + [last])
    == disjoint_count(beginnings, ends) + beginnings.count(beginning => last < beginning)
}

// Each item has a span from `first` to `last`, or none. Two items are apart if only one has a span,
// or one's span ends before the other's begins.
spec fn means_no_overlap<U: Exact, T: Exact + Ordered>(
  items: [U],
  first: fn(U) -> T?,
  last: fn(U) -> T?,
  are_apart: fn(U, U) -> Bool,
) -> Bool {
  (every a in items {
    (first(a) is none) == (last(a) is none) and not are_apart(a, a)
  })
    and every a in items {
      every b in items {
        Int(are_apart(a, b))
          == if first(a) is some(first_a)
              and last(a) is some(last_a)
              and first(b) is some(first_b)
              and last(b) is some(last_b) {
                Int(last_a < first_b) + Int(last_b < first_a)
              } else {
                Int((first(a) is none) != (first(b) is none))
              }
      }
    }
}

proof fn apart_pairs_are_disjoint<U: Exact, T: Exact + Ordered>(
  items: [U],
  first: fn(U) -> T?,
  last: fn(U) -> T?,
  are_apart: fn(U, U) -> Bool,
) {
  require means_no_overlap(items, first, last, are_apart)
  claim pair_count(items, are_apart)
    == items.filter_map(first).size * (items.size - items.filter_map(first).size)
      + disjoint_count(items.filter_map(first), items.filter_map(last))

  if items.size == 0 { return }
  (rest, item) = (items[..items.size - 1], items[items.size - 1])
  apart_pairs_are_disjoint(rest, first, last, are_apart)
  apart_from_one(items, items.size - 1, item, first, last, are_apart)
  if first(item) is some(beginning) and last(item) is some(end) {
    one_more_span(rest.filter_map(first), rest.filter_map(last), beginning, end)
  }
}

proof fn apart_from_one<U: Exact, T: Exact + Ordered>(
  items: [U],
  count: Int,
  item: U,
  first: fn(U) -> T?,
  last: fn(U) -> T?,
  are_apart: fn(U, U) -> Bool,
) {
  require means_no_overlap(items, first, last, are_apart),
    0 <= count <= items.size,
    items.size > 0,
    identical(item, items[items.size - 1])
  claim items[..count].count(other => are_apart(other, item))
    == if first(item) is some(item_first) and last(item) is some(item_last) {
      count
        - items[..count].filter_map(first).size
        + items[..count].filter_map(last).count(end => end < item_first)
        + items[..count].filter_map(first).count(beginning => item_last < beginning)
    } else {
      items[..count].filter_map(first).size
    }

  decreases count

  if count > 0 {
    apart_from_one(items, count - 1, item, first, last, are_apart)
  }
}

proof fn pairs_of_mapped<T: Exact, U: Exact>(
  items: [T],
  f: fn(T) -> U,
  test: fn(T, T) -> Bool,
  mapped_test: fn(U, U) -> Bool,
) {
  require every a in items {
    every b in items { test(a, b) == mapped_test(f(a), f(b)) }
  }

  claim pair_count(items, test) == pair_count(items.map(f), mapped_test)

  if items.size > 0 {
    pairs_of_mapped(items[..items.size - 1], f, test, mapped_test)
  }
}

proof fn no_pairs<T: Exact>(items: [T], test: fn(T, T) -> Bool) {
  claim (pair_count(items, test) == 0) == every j in 0..items.size {
    every i in 0..j { not test(items[i], items[j]) }
  }

  if items.size > 0 { no_pairs(items[..items.size - 1], test) }
}

proof fn count_of_prefix<T: Exact>(items: [T], size: Int, test: fn(T) -> Bool) {
  require 0 <= size <= items.size, every at, item in items { test(item) == (at < size) }
  claim items.count(test) == size
}

proof fn uncounted_pair(count: Int, a: Int, b: Int, test: fn(Int, Int) -> Bool) {
  require 0 <= a < b < count, pair_count(range_list(0, count), test) == 0
  claim not test(a, b)

  no_pairs(range_list(0, count), test)
  prove range_list(0, count)[a] == a and range_list(0, count)[b] == b
}

// If only pairs of changed items can begin to pass the test, few more pairs pass it.
proof fn few_more_pairs<T: Exact>(
  items: [T],
  is_changed: fn(T) -> Bool,
  before: fn(T, T) -> Bool,
  after: fn(T, T) -> Bool,
) {
  require every a in items {
    every b in items {
      if after(a, b) { before(a, b) or (is_changed(a) and is_changed(b)) }
    }
  }

  spec changed = items.count(is_changed)
  claim pair_count(items, after) <= pair_count(items, before) + changed * changed

  if items.size == 0 { return }
  (rest, last) = (items[..items.size - 1], items[items.size - 1])
  few_more_pairs(rest, is_changed, before, after)
  prove rest.count(other => after(other, last))
    <= rest.count(other => before(other, last))
      + if is_changed(last) { rest.count(is_changed) } else { 0 }
}

proof fn pairs_agree<T: Exact>(items: [T], one: fn(T, T) -> Bool, other: fn(T, T) -> Bool) {
  require every a in items {
    every b in items { one(a, b) == other(a, b) }
  }

  claim pair_count(items, one) == pair_count(items, other)
}

proof fn pairs_of_filtered<T: Exact>(
  items: [T],
  is_included: fn(T) -> Bool,
  test: fn(T, T) -> Bool,
  whole_test: fn(T, T) -> Bool,
) {
  require every a in items {
    every b in items {
      whole_test(a, b) == (is_included(a) and is_included(b) and test(a, b))
    }
  }

  claim pair_count(items, whole_test) == pair_count(items.filter(is_included), test)

  if items.size == 0 { return }
  (rest, last) = (items[..items.size - 1], items[items.size - 1])
  pairs_of_filtered(rest, is_included, test, whole_test)
  prove identical(
    items.filter(is_included),
    rest.filter(is_included) + if is_included(last) { [last] } else { [] },
  )
  prove rest.count(other => whole_test(other, last))
    == if is_included(last) {
      rest.filter(is_included).count(other => test(other, last))
    } else {
      0
    }
}

// If two tests only differ on the pairs with one node, so do their counts.
proof fn pairs_differ_at(
  count: Int,
  node: Int,
  one: fn(Int, Int) -> Bool,
  other: fn(Int, Int) -> Bool,
) {
  require 0 <= node, 0 <= count, not one(node, node), not other(node, node)
  require every a in 0..count {
    one(a, node) == one(node, a)
      and other(a, node) == other(node, a)
      and every b in 0..count { a == node or b == node or one(a, b) == other(a, b) }
  }

  spec nodes = range_list(0, count)
  claim pair_count(nodes, one) - pair_count(nodes, other)
    == if node < count {
      nodes.count(a => one(a, node)) - nodes.count(a => other(a, node))
    } else {
      0
    }

  decreases count

  if count == 0 { return }
  (rest, last) = (range_list(0, count - 1), count - 1)
  pairs_differ_at(count - 1, node, one, other)
  prove nodes == rest + [last] and nodes[..last] == rest
  if node < last {
    count_differs_at(rest, node, a => one(a, last), a => other(a, last))
  }
}

proof fn count_among_nodes(nodes: [Int], node_count: Int, test: fn(Int) -> Bool) {
  require are_ascending_nodes(nodes, node_count)
  claim nodes.count(test) == range_list(0, node_count).count(node => nodes.has(node) and test(node))

  all = range_list(0, node_count)
  prove every node in nodes {
    all[node] == node and all.filter(each => nodes.has(each)).has(node)
  }

  same_members_sorted(all.filter(node => nodes.has(node)), nodes, (a, b) => a < b)
}

proof fn few_nodes_ascend(nodes: [Int], node_count: Size) {
  require are_ascending_nodes(nodes, node_count)
  claim nodes.size <= node_count

  pigeonhole_in_range(nodes, node => node, 0, node_count)
}
