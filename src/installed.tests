// Building on the sensors that are already installed.
import random
import ../locating { Network, Placement, StartTime }
import ./plain
import ./samples {
  Scale, complete, even_links, fork, large_sample, line, nodes, row, some_sites, star,
}

test "the installed sensors come first, in ascending order and once each" {
  expect row().place_more_sensors([], :unknown) == complete([0, 3])
  expect row().place_more_sensors([3], :unknown) == complete([3, 0])
  expect row().place_more_sensors([3, 0, 3], :unknown) == complete([0, 3])
}

test "an installed sensor does the job of the one that would have been picked" {
  expect row().place_sensors(:known) == complete([0])
  expect row().place_more_sensors([2], :known) == complete([2])
}

test "each installed leaf of a star saves a new one" {
  expect star(5, nodes(5)).place_sensors(:known) == complete([1, 2, 3])
  expect star(5, nodes(5)).place_more_sensors([4], :known) == complete([4, 1, 2])
  expect star(5, nodes(5)).place_more_sensors([4, 3], :known) == complete([3, 4, 1])
}

test "two sensors on a ring need a third only if the start is unknown" {
  ring = Network.new(6, even_links(nodes(6).map(node => (node, (node + 1) % 6))), nodes(6))
  expect ring.place_more_sensors([5, 3], :known) == complete([3, 5])
  expect ring.place_more_sensors([5, 3], :unknown) == complete([3, 5, 0])
}

test "a redundant new pick is dropped before an installed sensor is weighed" {
  links = even_links([(0, 1), (0, 2), (0, 3), (0, 4), (0, 5), (1, 2), (1, 3), (3, 6)])
  network = Network.new(7, links, nodes(7))
  expect network.place_sensors(:unknown) == complete([1, 4, 5, 6])
  expect plain.picks(network, :unknown, [2]) == [2, 1, 4, 5, 6]
  expect network.place_more_sensors([2], :unknown) == complete([2, 4, 5, 6])
}

test "a new sensor hears a node that the installed ones only tell apart" {
  expect fork().place_more_sensors([2], :known) == complete([2, 1])
}

test "an installed sensor stays if nothing else hears one of its nodes" {
  expect fork().place_more_sensors([0, 1, 2], :known) == complete([1, 2])
}

test "nodes that no site could hear earn no new sensor" {
  expect row(6).place_more_sensors([3], :known)
    == Placement { sensors: [3], is_complete: false, indistinguishable: [[4, 5]], unheard: [4, 5] }
}

test "an installed sensor is left out if the new ones do its work" {
  expect row().place_more_sensors([2], :unknown) == complete([0, 3])
  expect line(5, nodes(5)).place_more_sensors([2], :unknown) == complete([0, 4])
  expect star(5, nodes(5)).place_more_sensors([0, 4], :known) == complete([4, 1, 2])
}

test "installed sensors that do each other's work are left out, lowest first" {
  expect row().place_more_sensors([3, 2, 0], :unknown) == complete([0, 3])
  expect row().place_more_sensors([3, 2, 0], :known) == complete([3])
  expect row().place_more_sensors([0, 3], :known) == complete([3])
  expect star(5, nodes(5)).place_more_sensors(nodes(5), :known) == complete([2, 3, 4])
}

test "building on an installed sensor may ask for more new sites than a fresh placement" {
  links = even_links([(0, 1), (0, 2), (1, 3), (1, 5), (2, 3), (3, 4), (3, 6), (4, 6)])
  network = Network.new(7, links, nodes(7))
  expect network.place_sensors(:known) == complete([2, 4])
  expect network.place_more_sensors([3], :known) == complete([0, 1, 4])
}

test "a network of no nodes is complete with no sensors" {
  expect Network.new(0, [], []).place_more_sensors([], each(StartTime.all)) == complete([])
}

test "with nothing installed, the placement is the one that starts from nothing" (
  seed: u64,
  scale: Scale,
  start: StartTime,
) {
  network = scale.sample(seed).network()
  expect network.place_more_sensors([], start) == network.place_sensors(start)
}

test "no new site is asked for when the installed sensors do all that the sites could" (
  seed: u64,
  scale: Scale,
  start: StartTime,
  installed_seed: u64,
) {
  network = scale.sample(seed).network()
  earlier = network.place_more_sensors(some_sites(network, installed_seed), start)
  expect network.place_more_sensors(earlier.sensors, start)
    == Placement { ..earlier, sensors: earlier.sensors.sorted() }
}

test "no sensor can be spared, whether it's new or installed" (
  seed: u64,
  scale: Scale,
  start: StartTime,
  installed_seed: u64,
) {
  network = scale.sample(seed).network()
  sensors = network.place_more_sensors(some_sites(network, installed_seed), start).sensors
  for spared in sensors {
    rest = sensors.filter(sensor => sensor != spared)
    expect plain.look_alikes(network, rest, start) != plain.look_alikes(network, sensors, start)
      or plain.unheard(network, rest) != plain.unheard(network, sensors)
  }
}

fn expect_plain_answer(network: Network, installed: [Int], start: StartTime) {
  sensors = plain.placed_sensors(network, start, installed)
  indistinguishable = plain.look_alikes(network, network.sites, start)
  unheard = plain.unheard(network, network.sites)
  is_complete = indistinguishable.is_empty() and unheard.is_empty()
  expect network.place_more_sensors(installed, start)
    == Placement { sensors, is_complete, indistinguishable, unheard }
}

test "the placement is a plain search's, whatever the order and repeats of what's installed" (
  seed: u64,
  scale: Scale,
  start: StartTime,
  installed_seed: u64,
) {
  network = scale.sample(seed).network()
  var rng = random.new(installed_seed), installed = some_sites(network, installed_seed)
  installed.append(installed.filter(_ => rng.below(4) == 0))
  rng.shuffle(edit installed)
  expect_plain_answer(network, installed, start)
}

test "it's a plain search's in large networks with one-way links and several pieces" {
  set_time_limit(120s)
  network = large_sample(u64(each(0..4)), 80).network()
  expect_plain_answer(network, network.sites.filter(site => site % 13 == 5), each(StartTime.all))
}
