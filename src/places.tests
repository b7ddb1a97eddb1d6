import ./samples { Scale }

test "a signal leaves a two-way link by whichever end is quicker" {
  links = [Link { from: 0, to: 1, time: 100 }, Link { from: 1, to: 0, time: 20 }]
  network = Network.new(3, links, [0, 2])
  expect network.travel_time_from(:along(0, 40), 0) == 40
  expect network.travel_time_from(:along(0, 90), 0) == 30
  expect network.travel_time_from(:along(0, 40), 2) is none
}

test "a signal only runs forward on a one-way link, even one that leads back to its own node" {
  links = [
    Link { from: 0, to: 1, time: 100, is_one_way: true },
    Link { from: 1, to: 1, time: 10, is_one_way: true },
  ]

  network = Network.new(2, links, [0, 1])
  expect network.travel_time_from(:along(0, 1), 0) is none
  expect network.travel_time_from(:along(0, 1), 1) == 99
  expect network.travel_time_from(:along(1, 1), 1) == 9
}

test "a position is as far from each site as a node there would be" (seed: u64, scale: Scale) {
  given = scale.sample(seed)
  (link, position) = given.some_position(seed) else return
  (network, split) = (given.network(), given.split_at([(link, position)]).network())
  for site in given.sites {
    expect network.travel_time_from(:along(link, position), site)
      == split.travel_time(given.node_count, site)
  }
}
