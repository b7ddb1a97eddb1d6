import ./plain
import ./samples {
  Scale, even_links, event, extreme_event, heard, line, nodes, reading_of, sample, star,
}

test "the next site is on the side that the first sensor can't make out" {
  location = line(5, [2, 4]).locate(heard([(2, 10)]), 1, 0)
  expect location
    == Location { candidates: [1, 3], next: NextSite { site: 4, pairs_told_apart: 1 } }
}

test "no site is suggested if none could help" {
  expect line(5, nodes(5)).locate(heard([(0, 10)]), 0, 0)
    == Location { candidates: [1], next: none }
  expect line(5, nodes(5)).locate(heard([(0, 15)]), 0, 0) == Location { candidates: [], next: none }
  expect star(4, [0, 1]).locate(heard([(1, 20)]), 0, 0)
    == Location { candidates: [2, 3], next: none }
}

test "with an unknown start, a first reading is suggested even if no second one could follow" {
  network = line(3, [0])
  expect network.locate([], 0, none).next == NextSite { site: 0, pairs_told_apart: 0 }
  expect network.locate(heard([(0, 50)]), 0, none) == Location { candidates: nodes(3), next: none }
}

test "if no site is sure to help, the one where the candidates differ most is suggested" {
  // A reading of 20 at site 4 would fit all four candidates, but one of 0 would only fit node 3.
  links = even_links([(1, 2), (2, 3), (3, 4), (2, 0)]) + [Link { from: 2, to: 5, time: 50 }]
  location = Network.new(6, links, [2, 4, 5]).locate(heard([(2, 0)]), 10, 0)
  expect location.candidates == [0, 1, 2, 3]
  expect location.next == NextSite { site: 4, pairs_told_apart: 0 }
}

test "suggestions that aren't sure to help may visit every site, and rule out nothing" {
  network = line(5, nodes(5))
  var readings = heard([(0, 20)])
  for site in [1, 3, 4, 2] {
    expect network.locate(readings, 10, 0)
      == Location { candidates: [1, 2, 3], next: NextSite { site, pairs_told_apart: 0 } }
    readings.push(reading_of(network, 2, site, travel => travel))
  }

  expect network.locate(readings, 10, 0) == Location { candidates: [1, 2, 3], next: none }
}

test "the next site matches a search of all possible readings" (
  network_seed: u64,
  event_seed: u64,
) {
  network = sample(network_seed).network()
  seen = event(network, event_seed)
  location = network.locate(seen.readings, seen.tolerance, seen.started_at)
  expect location.next == plain.next_site(network, seen)
}

test "following the suggestions learns as much as reading every site" (
  network_seed: u64,
  event_seed: u64,
) {
  network = sample(network_seed).network()
  seen = event(network, event_seed)
  start = seen.started_at else 77
  everywhere = Map.of(network.sites, site => {
    error = site % (2 * seen.tolerance + 1) - seen.tolerance
    (site, reading_of(network, seen.origin, site, travel => start + travel + error))
  })

  var readings = List<Reading>()
  while network.locate(readings, seen.tolerance, seen.started_at).next is some(next) {
    readings.push(everywhere[next.site])
  }

  expect network.locate(readings, seen.tolerance, seen.started_at)
    == network.locate(everywhere.values(), seen.tolerance, seen.started_at)
}

test "the next site is the same wherever the event is on the clock" {
  start = each(Int.min_value(), 0, Int.max_value() - 10)
  expect line(5, [2, 4]).locate(heard([(2, start + 10)]), 1, start)
    == Location { candidates: [1, 3], next: NextSite { site: 4, pairs_told_apart: 1 } }
}

test "a site isn't credited for arrivals that are past the end of the clock" {
  // Nodes 1 and 2 are equally far from site 3, though the clock couldn't show either arrival.
  location = star(4, [0, 3]).locate(heard([(0, Int.max_value())]), 0, Int.max_value() - 10)
  expect location
    == Location { candidates: [1, 2, 3], next: NextSite { site: 3, pairs_told_apart: 2 } }
}

test "with the largest tolerance, only a site that misses some candidates is sure to help" {
  network = Network.new(5, even_links([(0, 1), (1, 2), (2, 3)]), [1, 3, 4])
  (tolerance, started_at) = (Int.max_value(), each(Int.min_value(), 0, Int.max_value()))
  expect network.locate([], tolerance, started_at).next == NextSite { site: 3, pairs_told_apart: 4 }
  expect line(4, [1, 3]).locate([], tolerance, started_at).next
    == NextSite { site: 3, pairs_told_apart: 0 }
}

test "the answer matches a plain one with times near the ends of their range" (
  network_seed: u64,
  scale: Scale,
  event_seed: u64,
) {
  network = scale.sample(network_seed).network()
  for seen in [extreme_event(network, event_seed), event(network, event_seed)] {
    location = network.locate(seen.readings, seen.tolerance, seen.started_at)
    expect location.candidates.has(seen.origin)
    expect location == plain.wide_location(network, seen)
  }
}
