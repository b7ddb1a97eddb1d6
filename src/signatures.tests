import ./plain
import ./samples { Scale, even_links, line, nodes }

test "a sensor in the middle of a line confuses its two sides" {
  network = line(5, nodes(5))
  expect network.look_alikes([2], :known) == [[0, 4], [1, 3]]
  expect network.look_alikes([0], :known).is_empty()
  expect network.look_alikes([], :known) == [nodes(5)]
}

test "without a start time, only nodes between the sensors are told apart" {
  network = line(5, nodes(5))
  expect network.look_alikes([0], :unknown) == [nodes(5)]
  expect network.look_alikes([1, 3], :unknown) == [[0, 1], [3, 4]]
  expect network.look_alikes([0, 4], :unknown).is_empty()
}

test "which sensors hear nothing is part of a signature" {
  network = Network.new(5, even_links([(0, 1), (2, 3)]), nodes(5))
  expect network.look_alikes([0], :known) == [[2, 3, 4]]
  expect network.look_alikes([0], :unknown) == [[0, 1], [2, 3, 4]]
  expect network.look_alikes([0, 2, 3], :unknown) == [[0, 1]]
}

test "the groups match those of signatures that are written out" (
  seed: u64,
  scale: Scale,
  picks: List<u8>,
) {
  network = scale.sample(seed).network()
  sensors = picks.map(pick => Int(pick) % network.node_count).filter(node => network.is_site(node))
  for start in StartTime.all {
    expect network.look_alikes(sensors, start) == plain.look_alikes(network, sensors, start)
  }
}
