import ./samples { Sample, Scale, even_links, line, nodes }

test "a signal takes the quickest route" {
  links = even_links([(0, 1), (1, 2)]) + [Link { from: 0, to: 2, time: 25 }]
  network = Network.new(4, links, [0, 2])
  expect network.travel_time(0, 2) == 20 and network.travel_time(2, 0) == 20
  expect network.travel_time(2, 2) == 0
  expect network.travel_time(3, 2) is none
}

test "a signal doesn't go back up a one-way link" {
  network = Network.new(2, [Link { from: 0, to: 1, time: 7, is_one_way: true }], [0, 1])
  expect network.travel_time(0, 1) == 7
  expect network.travel_time(1, 0) is none
}

test "a route may take longer than the longest link" {
  time = u32.max_value()
  network = Network.new(3, [Link { from: 0, to: 1, time }, Link { from: 1, to: 2, time }], [2])
  expect network.travel_time(0, 2) == 8_589_934_590
}

expect line(4, [3, 1, 3]).sites == [1, 3]
expect Network.new(0, [], []).node_count == 0

// Spreads a signal from the origin by trying every link over and over.
fn plain_times_from(origin: Int, given: Sample) -> Map<Int, Int> {
  var times = Map.of_pairs([(origin, 0)])
  for _ in 0..given.node_count {
    for link in given.links {
      cross(edit times, link.from, link.to, link.time)
      if not link.is_one_way { cross(edit times, link.to, link.from, link.time) }
    }
  }

  times
}

fn cross(edit times: Map<Int, Int>, from: Int, to: Int, time: Int) {
  departure = times.get(from) else return
  if times.get(to) is some(best) and best <= departure + time { return }
  times[to] = departure + time
}

test "the sites and travel times match a plain search" (seed: u64, scale: Scale) {
  given = scale.sample(seed)
  network = given.network()
  expect network.sites == nodes(given.node_count).filter(node => given.sites.has(node))
  for node in -1..=given.node_count { expect network.is_site(node) == given.sites.has(node) }
  for origin in 0..given.node_count {
    times = plain_times_from(origin, given)
    for site in given.sites { expect network.travel_time(origin, site) == times.get(site) }
  }
}

// The proof holds whichever lead the search follows first, so only this would notice a bad order.
test "the search stays quick when every stage has a tempting slow link" {
  stages = 31
  var links = List<Link>()
  for stage in 0..stages {
    (near, detour, far) = (2 * stage, 2 * stage + 1, 2 * stage + 2)
    links.push(Link { from: far, to: near, time: u32(1 << (stages - stage)), is_one_way: true })
    links.push(Link { from: detour, to: near, time: 1, is_one_way: true })
    links.push(Link { from: far, to: detour, time: 0, is_one_way: true })
  }

  expect Network.new(2 * stages + 1, links, [0]).travel_time(2 * stages, 0) == stages
}

test "a loop that takes no time gives no route to the rest of the network" {
  links = [Link { from: 0, to: 1, time: 0 }, Link { from: 2, to: 1, time: 5, is_one_way: true }]
  network = Network.new(3, links, nodes(3))
  expect network.travel_time(2, 0) == 5 and network.travel_time(0, 1) == 0
  expect network.travel_time(0, 2) is none
}
