import ./plain
import ./samples { Scale, Slip, burst, extreme_burst, heard, long_sample, nodes }

test "readings that pull both ways can leave several stretches on one link" {
  // The ends of a long pipe are joined by a short way round, which has a sensor at each node.
  links = [
    Link { from: 0, to: 1, time: 100 },
    Link { from: 0, to: 2, time: 10 },
    Link { from: 2, to: 1, time: 10 },
  ]

  network = Network.new(3, links, nodes(3))
  expect network.locate_along_links(heard([(2, 40)]), 1, 0).stretches
    == [Stretch { link: 0, first: 29, last: 31 }, Stretch { link: 0, first: 69, last: 71 }]
}

test "a repeated link gets stretches of its own" {
  link = Link { from: 0, to: 1, time: 10 }
  network = Network.new(2, [link, Link { ..link, from: 1, to: 0 }, link], [0])
  expect network.locate_along_links(heard([(0, 3)]), 0, 0).stretches == [
    Stretch { link: 0, first: 3, last: 3 },
    Stretch { link: 1, first: 7, last: 7 },
    Stretch { link: 2, first: 3, last: 3 },
  ]
}

test "a position is left out if its event would have begun before the clock did" {
  network = Network.new(2, [Link { from: 0, to: 1, time: 10 }], [0])
  (first, last) = (Int.min_value(), Int.max_value())
  expect network.locate_along_links(heard([(0, first + 4)]), 0, none).stretches
    == [Stretch { link: 0, first: 1, last: 4 }]
  expect network.locate_along_links(heard([(0, 3)]), last, first).stretches
    == [Stretch { link: 0, first: 4, last: 9 }]
  expect network.locate_along_links(heard([(0, last)]), last, first).stretches.is_empty()
}

test "the stretches match a search of every position, even with a bad reading" (
  network_seed: u64,
  event_seed: u64,
  slip: Slip,
) {
  given = long_sample(network_seed)
  network = given.network()
  for (_, exact) in [burst(given, event_seed), extreme_burst(given, event_seed)] {
    for one in [exact, exact.spoiled(slip)] {
      location = network.locate_along_links(one.readings, one.tolerance, one.started_at)
      expect location.stretches == plain.stretches(given, one)
      expect location.candidates
        == network.locate(one.readings, one.tolerance, one.started_at).candidates
    }
  }
}

// There may be too many positions to try, so this tries the true one and those at each boundary.
test "the true place is found, and each stretch ends just where the positions stop fitting" (
  network_seed: u64,
  scale: Scale,
  event_seed: u64,
) {
  given = scale.sample(network_seed)
  for (place, seen) in [burst(given, event_seed), extreme_burst(given, event_seed)] {
    location = given.network().locate_along_links(seen.readings, seen.tolerance, seen.started_at)
    match place {
      :node(node) => expect location.candidates.has(node)
      :along(link, position) => expect location.stretches.any(stretch => {
        stretch.link == link and stretch.first <= position <= stretch.last
      })
    }

    tried = location.stretches.flat_map(stretch => {
      (link, first, last) = (stretch.link, stretch.first, stretch.last)
      [first - 1, first, (first + last) / 2, last, last + 1]
        .filter(position => 0 < position < given.links[link].time)
        .map(position => ((link, position), first <= position <= last))
    })

    expect plain.which_fit(given, seen, tried.map(one => one.0)) == tried.map(one => one.1)
  }
}
