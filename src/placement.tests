import ./plain
import ./samples { Scale, complete, even_links, large_sample, line, nodes, row, sample, star }

test "a line needs one end with a known start, and both without" {
  network = line(6, nodes(6))
  expect network.place_sensors(:known) == complete([0])
  expect network.place_sensors(:unknown) == complete([0, 5])
}

test "the README's four nodes need a sensor at each end" {
  expect row().place_sensors(:unknown) == complete([0, 3])
}

test "equal branches with no site are listed together" {
  network = star(5, [0, 1])
  expect network.place_sensors(:known)
    == Placement { sensors: [1], is_complete: false, indistinguishable: [[2, 3, 4]], unheard: [] }
  expect network.place_sensors(:unknown).indistinguishable == [[0, 2, 3, 4]]
}

test "each separate piece gets its own pair of sensors when the start is unknown" {
  network = Network.new(6, even_links([(0, 1), (1, 2), (3, 4), (4, 5)]), nodes(6))
  expect network.place_sensors(:unknown) == complete([0, 2, 3, 5])
}

test "with no sites, only a network of no nodes is complete" {
  node_count = each(0, 1, 2)
  placement = Network.new(node_count, [], []).place_sensors(each(StartTime.all))
  expect placement.sensors.is_empty() and placement.is_complete == (node_count == 0)
  expect placement.unheard == nodes(node_count)
}

// The one-way line 0 → 1 → 2 → 3.
fn sewer(sites: [Int]) -> Network {
  links = even_links([(0, 1), (1, 2), (2, 3)]).map(link => Link { ..link, is_one_way: true })
  Network.new(4, links, sites)
}

// The origins of the events that would look like no event at all.
fn missed_origins(network: Network, sensors: [Int]) -> List<Int> {
  network.locate(sensors.map(site => Reading { site, arrival: :unreached }), 0, none).candidates
}

test "a leak at the end of a one-way line doesn't look like no leak at all" {
  network = sewer(nodes(4))
  placement = network.place_sensors(each(StartTime.all))
  expect placement.is_complete
  expect missed_origins(network, placement.sensors) == []
}

test "a last pick hears what the others miss, and may make one of them redundant" {
  network = sewer(nodes(4))
  expect plain.picks(network, :known) == [2, 3]
  expect network.place_sensors(:known) == complete([3])
  expect network.place_sensors(:unknown) == complete([1, 0, 2, 3])
}

test "the nodes below the last site are listed as unheard" {
  expect sewer([0, 1, 2]).place_sensors(:known)
    == Placement { sensors: [2], is_complete: false, indistinguishable: [], unheard: [3] }
  expect sewer([0, 1]).place_sensors(:known)
    == Placement { sensors: [1], is_complete: false, indistinguishable: [[2, 3]], unheard: [2, 3] }
}

test "a sensor is kept if no other hears one of its nodes" {
  network = Network.new(3, even_links([(1, 2)]), nodes(3))
  expect plain.picks(network, :unknown) == [0, 1, 2]
  expect network.place_sensors(:unknown) == complete([0, 1, 2])
}

test "the lowest site hears the last piece, even if it can't tell its nodes apart" {
  links = [Link { from: 0, to: 1, time: 10 }, Link { from: 2, to: 3, time: 0 }]
  expect Network.new(4, links, nodes(4)).place_sensors(:known)
    == Placement { sensors: [0, 2], is_complete: false, indistinguishable: [[2, 3]], unheard: [] }
}

test "a lone node still needs a sensor" {
  expect Network.new(1, [], [0]).place_sensors(each(StartTime.all)) == complete([0])
}

test "the sensors miss only what every site would, and nothing if they're complete" (
  seed: u64,
  scale: Scale,
  start: StartTime,
) {
  network = scale.sample(seed).network()
  placement = network.place_sensors(start)
  missed = missed_origins(network, placement.sensors)
  expect missed == missed_origins(network, network.sites)
  expect missed == placement.unheard
  if placement.is_complete { expect missed == [] }
}

test "a first pick is dropped once later ones do its work" {
  // The middle node has a different time to each node, so it's picked as the first reference.
  links = [Link { from: 0, to: 1, time: 10 }, Link { from: 0, to: 2, time: 20 }]
  network = Network.new(3, links, nodes(3))
  expect plain.picks(network, :unknown) == [0, 1, 2]
  expect network.place_sensors(:unknown).sensors == [1, 2]
}

test "the sensors do all that the sites can, and none can be spared" (
  seed: u64,
  scale: Scale,
  start: StartTime,
) {
  network = scale.sample(seed).network()
  Placement { sensors, is_complete, indistinguishable, unheard } = network.place_sensors(start)
  expect sensors.all(sensor => network.sites.has(sensor))
  expect indistinguishable == plain.look_alikes(network, network.sites, start)
  expect indistinguishable == plain.look_alikes(network, sensors, start)
  expect unheard == plain.unheard(network, network.sites)
  expect unheard == plain.unheard(network, sensors)
  expect is_complete == (indistinguishable.is_empty() and unheard.is_empty())
  for at in 0..sensors.size {
    rest = sensors[..at] + sensors[at + 1..]
    expect plain.look_alikes(network, rest, start) != indistinguishable
      or plain.unheard(network, rest) != unheard
  }
}

test "the sensors are those of a plain greedy search" (seed: u64, scale: Scale, start: StartTime) {
  network = scale.sample(seed).network()
  expect network.place_sensors(start).sensors == plain.placed_sensors(network, start)
}

test "the picks are the same when there are too many sites to try one by one" {
  count = 80
  legs = List.filled_by(count - 1, at => (max(at - 4, 0), at + 1))
  network = Network.new(count, even_links(legs), nodes(count))
  start = each(StartTime.all)
  expect network.place_sensors(start).sensors == plain.placed_sensors(network, start)
}

test "the picks are the same in large networks with one-way links and several pieces" {
  set_time_limit(120s)
  network = large_sample(u64(each(0..4)), 80).network()
  start = each(StartTime.all)
  expect network.place_sensors(start).sensors == plain.placed_sensors(network, start)
}
