import random
import ./plain
import ./samples {
  Sample, burst, complete, extreme_burst, heard, long_sample, pipe, reading_of, row, sample,
  wide_sample,
}

// Each run is a link with its first and last positions, and `next` is a site with its pairs.
fn answer(nodes: [Int], runs: [(Int, Int, Int)], next: (Int, Int)? = none) -> LinkLocation {
  LinkLocation {
    candidates: nodes,
    stretches: runs.map(((link, first, last)) => Stretch { link, first, last }),
    next: next.map(((site, pairs_told_apart)) => NextSite { site, pairs_told_apart }),
  }
}

test "a burst between two junctions is found, though no node fits" {
  readings = heard([(0, 7230), (3, 7120)])
  expect row().locate_along_links(readings, 5, none) == answer([], [(2, 75, 85)], (2, 0))
  expect row().locate_along_links(readings, 0, none) == answer([], [(2, 80, 80)])
  expect row().locate(readings, each(0, 5), none) == Location { candidates: [], next: none }
}

test "a burst near a junction may be on the pipe to either side" {
  expect row().locate_along_links(heard([(0, 7103), (3, 7248)]), 5, none)
    == answer([1], [(0, 98, 99), (1, 1, 7)], (2, 0))
}

test "a burst beyond both sensors may be anywhere there, unless its start is known" {
  readings = heard([(0, 7230), (2, 7080)])
  expect row().locate_along_links(readings, 0, none) == answer([2, 3], [(2, 1, 199)], (3, 6))
  expect row().locate_along_links(readings, 0, 7000) == answer([], [(2, 80, 80)])
}

test "a link that no quickest route uses can have two stretches, or one where they meet" {
  links = [Link { from: 0, to: 1, time: 100 }, Link { from: 1, to: 0, time: 20 }]
  network = Network.new(2, links, [0, 1])
  expect network.locate_along_links(heard([(0, 40)]), 2, 0)
    == answer([], [(0, 38, 42), (0, 78, 82)], (1, 4))
  expect network.locate_along_links(heard([(0, 40), (1, 20)]), 2, 0) == answer([], [(0, 78, 82)])
  expect network.locate_along_links(heard([(0, 59)]), 2, 0) == answer([], [(0, 57, 63)], (1, 1))
}

test "a burst on a one-way link never reaches the end behind it" {
  network = Network.new(2, [Link { from: 0, to: 1, time: 100, is_one_way: true }], [0, 1])
  readings = [Reading { site: 0, arrival: :unreached }] + heard([(1, 30)])
  expect network.locate_along_links(readings, 0, 0) == answer([], [(0, 70, 70)])
  expect network.locate_along_links(readings, 0, none) == answer([1], [(0, 1, 99)])
}

test "a loop has positions, and a link that takes 0 or 1 has none" {
  links = [
    Link { from: 0, to: 1, time: 1 },
    Link { from: 0, to: 0, time: 10 },
    Link { from: 0, to: 1, time: 0 },
  ]

  network = Network.new(2, links, [0])
  expect network.locate_along_links(heard([(0, 3)]), 0, 0) == answer([], [(1, 3, 3), (1, 7, 7)])
  expect network.locate_along_links([], 0, 0) == answer([0, 1], [(1, 1, 9)], (0, 4))
}

test "a burst between two positions needs 1 more of tolerance" {
  readings = heard([(0, 1000), (1, 1001)])
  expect pipe(100).locate_along_links(readings, 0, none) == answer([], [])
  expect pipe(100).locate_along_links(readings, 1, none) == answer([], [(0, 49, 50)])
}

test "a link may have billions of positions" {
  (network, readings) = (pipe(4_000_000_000), heard([(0, 1_000_000_000), (1, 3_000_000_000)]))
  expect network.locate_along_links(readings, 1000, none)
    == answer([], [(0, 999_999_000, 1_000_001_000)])
  expect network.locate_along_links(readings, Int.max_value(), none)
    == answer([0, 1], [(0, 1, 3_999_999_999)])
}

test "a stretch of one position is one candidate" {
  expect pipe(2).locate_along_links([], 0, 0) == answer([0, 1], [(0, 1, 1)], (0, 3))
}

test "a candidate has to fit both of two readings at one site" {
  near = heard([(0, 96), (0, 104)])
  expect row().locate(near, 5, 0) == Location { candidates: [1], next: none }
  expect row().locate_along_links(near, 5, 0) == answer([1], [(0, 99, 99), (1, 1, 1)], (2, 0))

  too_far_apart = heard([(0, 94), (0, 106)])
  heard_and_not = heard([(0, 100)]) + [Reading { site: 0, arrival: :unreached }]
  for readings in [too_far_apart, heard_and_not] {
    expect row().locate(readings, 5, 0) == Location { candidates: [], next: none }
    expect row().locate_along_links(readings, 5, 0) == answer([], [])
  }
}

test "a network of no nodes has no candidates, no stretches and no suggestion" {
  network = Network.new(0, [], [])
  expect network.locate([], 0, none) == Location { candidates: [], next: none }
  expect network.locate_along_links([], 0, none) == answer([], [])
}

test "the next site is the one for real nodes at the ends of the stretches" (
  network_seed: u64,
  event_seed: u64,
) {
  for given in [sample(network_seed), long_sample(network_seed), wide_sample(network_seed)] {
    for (_, seen) in [burst(given, event_seed), extreme_burst(given, event_seed)] {
      found = given.network().locate_along_links(seen.readings, seen.tolerance, seen.started_at)
      expect found.next == plain.next_along_links(given, seen, found.candidates, found.stretches)
    }
  }
}

// The rest are README.md's limits.

test "locate may give one wrong node for a burst that's found along the links" {
  links = [Link { from: 0, to: 1, time: 100 }, Link { from: 0, to: 2, time: 300 }]
  network = Network.new(3, links, [0, 1, 2])
  expect network.place_sensors(:known) == complete([0])

  // The burst is 100 along link 1.
  expect network.locate(heard([(0, 100)]), 5, 0) == Location { candidates: [1], next: none }
  expect network.locate_along_links(heard([(0, 100)]), 5, 0)
    == answer([1], [(0, 95, 99), (1, 95, 105)], (1, 6))
  further = network.locate_along_links(heard([(0, 100), (1, 200)]), 5, 0)
  expect further.candidates == []
    and further.stretches == [Stretch { link: 1, first: 95, last: 105 }]
}

test "adding 1 to the tolerance covers an event between whole positions and start times" (
  seed: u64,
  event_seed: u64,
) {
  // The event happens in a copy of the network that's timed in tenths.
  given = long_sample(seed)
  fine = Sample { ..given, links: given.links.map(link => Link { ..link, time: link.time * 10 }) }
  (index, tenths) = fine.some_position(event_seed) else return
  split = fine.split_at([(index, tenths)]).network()
  var rng = random.new(event_seed +% 1)
  (start, tolerance) = (rng.below(10), 1 + rng.below(2))
  readings = given.sites.map(site => reading_of(split, given.node_count, site, travel => {
    soonest = (start + travel).ceil_div(10) - tolerance
    latest = (start + travel) / 10 + tolerance
    [soonest, latest][rng.below(2)]
  }))

  started_at: Int? = if rng.below(2) == 0 { (start + 5) / 10 } else { none }
  found = given.network().locate_along_links(readings, tolerance + 1, started_at)
  link = given.links[index]
  expect [tenths / 10, tenths.ceil_div(10)].any(position => {
    if position == 0 { return found.candidates.has(link.from) }
    if position == link.time { return found.candidates.has(link.to) }
    found.stretches.any(run => run.link == index and run.first <= position <= run.last)
  })
}

test "a complete placement may leave a long stretch" {
  links = [Link { from: 0, to: 1, time: 10 }, Link { from: 1, to: 1, time: 1000 }]
  network = Network.new(2, links, [0, 1])
  placement = network.place_sensors(:unknown)
  expect placement.is_complete and placement.sensors.sorted() == [0, 1]
  expect network.locate_along_links(heard([(0, 310), (1, 300)]), 0, none)
    == answer([1], [(1, 1, 999)])
}

test "no site is suggested if the ends of a stretch look alike, though one could shorten it" {
  links = [Link { from: 0, to: 0, time: 10 }, Link { from: 0, to: 1, time: 50, is_one_way: true }]
  network = Network.new(2, links, [0, 1])
  expect network.locate_along_links(heard([(0, 3)]), 2, 0) == answer([], [(0, 1, 9)])
  expect network.locate_along_links(heard([(0, 3), (1, 57)]), 2, 0) == answer([], [(0, 5, 5)])
}
