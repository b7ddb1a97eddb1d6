// Networks, placements and readings for the tests to share.
import random
import ../locating { Link, Network, Place, Placement, Reading }

pub fn nodes(count: Size) -> List<Int> { List.filled_by(count, node => node) }

// Two-way links that each take 10.
pub fn even_links(ends: [(Int, Int)]) -> List<Link> {
  ends.map(((from, to)) => Link { from, to, time: 10 })
}

// The nodes in a row, 10 apart.
pub fn line(count: Size, sites: [Int]) -> Network {
  Network.new(count, even_links(List.filled_by(count - 1, node => (node, node + 1))), sites)
}

// Two nodes that are both sites, and one link.
pub fn pipe(time: u32) -> Network { Network.new(2, [Link { from: 0, to: 1, time }], [0, 1]) }

// README.md's four nodes. Any others have no links and aren't sites.
pub fn row(node_count: Size = 4) -> Network {
  links = [
    Link { from: 0, to: 1, time: 100 },
    Link { from: 1, to: 2, time: 50 },
    Link { from: 2, to: 3, time: 200 },
  ]

  Network.new(node_count, links, [0, 2, 3])
}

// Node 0 has a link of 10 to each of the others.
pub fn star(count: Size, sites: [Int]) -> Network {
  Network.new(count, even_links(List.filled_by(count - 1, at => (0, at + 1))), sites)
}

// One-way links from node 0 to each of the other two.
pub fn fork() -> Network {
  links = [
    Link { from: 0, to: 1, time: 10, is_one_way: true },
    Link { from: 0, to: 2, time: 20, is_one_way: true },
  ]

  Network.new(3, links, nodes(3))
}

pub fn complete(sensors: [Int]) -> Placement {
  Placement { sensors, is_complete: true, indistinguishable: [], unheard: [] }
}

pub data Sample { node_count: Size, links: List<Link>, sites: List<Int> }

// A small network. Its times are short so that they often tie, and it may be in several pieces.
pub fn sample(seed: u64) -> Sample {
  var rng = random.new(seed)
  random_sample(edit rng, 1 + rng.below(10), [0, 1, 2, 3, 4])
}

// A few nodes whose links have many positions, though not too many to try them all.
pub fn long_sample(seed: u64) -> Sample {
  var rng = random.new(seed)
  random_sample(edit rng, 1 + rng.below(6), [0, 1, 2, 3, 4, 7, 12, 19, 30])
}

// A network of up to 30 nodes, whose links may take as long as a link can.
pub fn wide_sample(seed: u64) -> Sample {
  var rng = random.new(seed)
  longest = u32.max_value()
  times: List<u32> = match rng.below(3) {
    0 => [0, 1, longest - 1, longest]
    1 => [1 << 31, longest]
    else => List.filled_by(20, _ => u32(rng.below(1 << 32) >> rng.below(32)))
  }

  random_sample(edit rng, 1 + rng.below(30), times)
}

// A network with at least this many sites, in several pieces and with some one-way links.
pub fn large_sample(seed: u64, site_count: Size) -> Sample {
  var rng = random.new(seed), links = List<Link>()
  node_count = site_count + rng.below(8)
  pieces = 2 + rng.below(2)
  for to in pieces..node_count {
    for _ in 0..=rng.below(2) {
      from = to - pieces * (1 + rng.below(min(to / pieces, 3)))
      links.push(Link { from, to, time: u32(1 + rng.below(3)), is_one_way: rng.below(8) == 0 })
    }
  }

  var sites = nodes(node_count)
  rng.shuffle(edit sites)
  Sample { node_count, links, sites: sites[..site_count] }
}

// The sites are in no order, and some are listed twice.
fn random_sample(edit rng: random.Rng, node_count: Size, times: [u32]) -> Sample {
  one_way_share = rng.below(3)
  site_share = 1 + rng.below(4)
  links = List.filled_by(rng.below(2 * node_count + 1), _ => Link {
    from: rng.below(node_count),
    to: rng.below(node_count),
    time: times[rng.below(times.size)],
    is_one_way: rng.below(3) < one_way_share,
  })

  var sites = nodes(node_count).filter(_ => rng.below(4) < site_share)
  sites.append(sites.filter(_ => rng.below(4) == 0))
  rng.shuffle(edit sites)
  Sample { node_count, links, sites }
}

pub type Scale = small | wide

pub fn Scale.sample(self, seed: u64) -> Sample {
  match self {
    :small => sample(seed)
    :wide => wide_sample(seed)
  }
}

pub fn Sample.network(self) -> Network { Network.new(@node_count, @links, @sites) }

// Some of the sites, in ascending order. They're usually few, but may be all of them.
pub fn some_sites(network: Network, seed: u64) -> List<Int> {
  var rng = random.new(seed)
  one_in = [1, 2, 4, 4, 8, 8][rng.below(6)]
  network.sites.filter(_ => rng.below(one_in) == 0)
}

// The same network with a new node at each of these positions, which are each a link and a position
// on it. The new nodes are numbered after the others, in the order in which they're given.
pub fn Sample.split_at(self, cuts: [(Int, Int)]) -> Sample {
  var links = List<Link>()
  for index, link in @links {
    var from = link.from, passed = 0
    for at in nodes(cuts.size).filter(at => cuts[at].0 == index).sorted_by(at => cuts[at].1) {
      (to, position) = (@node_count + at, cuts[at].1)
      links.push(Link { ..link, from, to, time: u32(position - passed) })
      (from, passed) = (to, position)
    }

    links.push(Link { ..link, from, time: u32(link.time - passed) })
  }

  Sample { ..self, node_count: @node_count + cuts.size, links }
}

// A link and a position on it, often one next to an end. It's none if no link has any positions.
pub fn Sample.some_position(self, seed: u64) -> (Int, Int)? {
  var rng = random.new(seed)
  link = try rng.choice(nodes(@links.size).filter(link => @links[link].time > 1))
  last = Int(@links[link].time) - 1
  (link, [1, last, 1 + rng.below(last), 1 + rng.below(last)][rng.below(4)])
}

pub fn heard(arrivals: [(Int, Int)]) -> List<Reading> {
  arrivals.map(((site, time)) => Reading { site, arrival: :at(time) })
}

// What the site reads of an event at this origin. `shown` turns the travel time into the time that
// the sensor shows, and isn't called if the signal never gets there.
pub fn reading_of(network: Network, origin: Int, site: Int, shown: fn(Int) -> Int) -> Reading {
  travel = network.travel_time(origin, site) else return Reading { site, arrival: :unreached }
  Reading { site, arrival: :at(shown(travel)) }
}

pub data Event { origin: Int, readings: List<Reading>, tolerance: Int, started_at: Int? }

pub type Slip = Int where -4 <= it <= 4

// The same event, but its first reading is off by `slip` more, if the clock could show that.
pub fn Event.spoiled(self, slip: Slip) -> Event {
  var seen = copy self
  if @readings.first()?.arrival is some(:at(time)) and time.checked_add(slip) is some(off) {
    seen.readings[0].arrival = :at(off)
  }

  seen
}

// An event that starts within 5 of time 0, with readings that are within its tolerance.
pub fn event(network: Network, seed: u64, at: Int? = none) -> Event {
  var rng = random.new(seed), readings = List<Reading>()
  origin = at else rng.below(network.node_count)
  (start, tolerance) = (rng.below(11) - 5, rng.below(3))
  for _ in 0..rng.below(5) {
    site = rng.choice(network.sites) else break
    error = rng.below(2 * tolerance + 1) - tolerance
    readings.push(reading_of(network, origin, site, travel => start + travel + error))
  }

  Event { origin, readings, tolerance, started_at: if rng.below(2) == 0 { start } else { none } }
}

// An event whose start, tolerance and errors are often at or near the ends of their ranges. Its
// readings are within the tolerance. One that the clock couldn't show is left out.
pub fn extreme_event(network: Network, seed: u64, at: Int? = none) -> Event {
  var rng = random.new(seed), readings = List<Reading>()
  (first, last) = (Int.min_value(), Int.max_value())
  origin = at else rng.below(network.node_count)
  start = [first + margin(edit rng), margin(edit rng), last - margin(edit rng)][rng.below(3)]
  tolerance = [margin(edit rng), last / 2 + margin(edit rng), last - margin(edit rng)][rng.below(3)]
  for _ in 0..rng.below(5) {
    site = rng.choice(network.sites) else break
    size = max(tolerance - margin(edit rng), 0)
    error = [-size, 0, size][rng.below(3)]
    offset = i128(start) + error
    if network.travel_time(origin, site) is some(travel) and Int.of(offset + travel) is none {
      continue
    }

    readings.push(reading_of(network, origin, site, travel => Int(offset + travel)))
  }

  Event { origin, readings, tolerance, started_at: if rng.below(2) == 0 { start } else { none } }
}

// The same kinds of event, but usually partway along a link. The readings come from a network with
// a real node there.
pub fn burst(given: Sample, seed: u64) -> (Place, Event) { burst_by(given, seed, event) }

pub fn extreme_burst(given: Sample, seed: u64) -> (Place, Event) {
  burst_by(given, seed, extreme_event)
}

fn burst_by(given: Sample, seed: u64, make: fn(Network, u64, Int?) -> Event) -> (Place, Event) {
  if seed % 8 != 0 and given.some_position(seed) is some((link, position)) {
    split = given.split_at([(link, position)]).network()
    return (:along(link, position), make(split, seed +% 1, given.node_count))
  }

  seen = make(given.network(), seed, none)
  (:node(seen.origin), seen)
}

// A time that's about as long as a route in a small sample, or in a wide one.
fn margin(edit rng: random.Rng) -> Int { rng.below([1, 8, 8, 1 << 34][rng.below(4)]) }
