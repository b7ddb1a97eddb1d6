import ./plain
import ./samples { Scale, Slip, even_links, event, heard, line, nodes, reading_of, sample }

test "a reading may be off by exactly the tolerance, and no more" {
  network = line(5, [0])
  expect network.locate(heard([(0, 125)]), 5, 100).candidates == [2, 3]
  expect network.locate(heard([(0, 124)]), 5, 100).candidates == [2]
  expect network.locate(heard([(0, 125)]), 4, 100).candidates.is_empty()
}

test "arrival times alone locate an event, even with errors in opposite directions" {
  network = line(5, [0, 4])
  expect network.locate(heard([(0, 1010), (4, 1030)]), 0, none).candidates == [1]
  expect network.locate(heard([(0, 1013), (4, 1027)]), 3, none).candidates == [1]
  expect network.locate(heard([(0, 1013), (4, 1026)]), 3, none).candidates.is_empty()
  expect network.locate(heard([(0, 1010)]), 0, none).candidates == nodes(5)
}

test "a sensor that's never reached rules out the nodes that it would hear" {
  network = Network.new(4, even_links([(0, 1), (2, 3)]), [0])
  expect network.locate([Reading { site: 0, arrival: :unreached }], 0, none).candidates == [2, 3]
  expect network.locate(heard([(0, 7)]), 0, none).candidates == [0, 1]
  expect network.locate([], 0, none).candidates == nodes(4)
}

test "times at the ends of the clock's range don't overflow" {
  network = line(3, nodes(3))
  (first, last) = (Int.min_value(), Int.max_value())
  expect network.locate(heard([(0, last), (2, last - 20)]), 0, none).candidates == [2]
  expect network.locate(heard([(0, first), (2, first + 20)]), 1, none).candidates == [0]
  expect network.locate(heard([(0, first), (2, last)]), last, none).candidates == [0]
  expect network.locate(heard([(0, last)]), last, first).candidates.is_empty()
  expect network.locate(heard([(0, 0)]), last, first).candidates == [1, 2]
  expect network.locate([], last, none).candidates == nodes(3)
}

test "readings within the tolerance keep the true origin" (
  network_seed: u64,
  scale: Scale,
  event_seed: u64,
) {
  network = scale.sample(network_seed).network()
  seen = event(network, event_seed)
  expect network.locate(seen.readings, seen.tolerance, seen.started_at).candidates.has(seen.origin)
}

test "the candidates match a plain search, even with a bad reading" (
  network_seed: u64,
  event_seed: u64,
  slip: Slip,
) {
  network = sample(network_seed).network()
  seen = event(network, event_seed).spoiled(slip)
  location = network.locate(seen.readings, seen.tolerance, seen.started_at)
  expect location.candidates == plain.candidates(network, seen)
}

test "exact readings from a placement leave only what's indistinguishable" (
  seed: u64,
  scale: Scale,
  start: StartTime,
) {
  network = scale.sample(seed).network()
  placement = network.place_sensors(start)
  for origin in 0..network.node_count {
    readings = placement.sensors.map(site => reading_of(network, origin, site, time => 500 + time))
    candidates = network.locate(readings, 0, if start is :known { 500 } else { none }).candidates
    expect candidates.has(origin)
    expect candidates == [origin] or placement.indistinguishable.has(candidates)
  }
}
