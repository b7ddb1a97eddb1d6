// Networks for the tests to share.
import random
import ../locating { Link, Network, Reading }

pub fn nodes(count: Size) -> List<Int> { List.filled_by(count, node => node) }

// Two-way links that each take 10.
pub fn even_links(ends: [(Int, Int)]) -> List<Link> {
  ends.map(((from, to)) => Link { from, to, time: 10 })
}

// The nodes in a row, 10 apart.
pub fn line(count: Size, sites: [Int]) -> Network {
  Network.new(count, even_links(List.filled_by(count - 1, node => (node, node + 1))), sites)
}

pub data Sample { node_count: Size, links: List<Link>, sites: List<Int> }

// A small network. Its times are short so that they often tie, and it may be in several pieces.
pub fn sample(seed: u64) -> Sample {
  var rng = random.new(seed)
  node_count = 1 + rng.below(10)
  one_way_share = rng.below(3)
  site_share = 1 + rng.below(4)
  links = List.filled_by(rng.below(2 * node_count + 1), _ => Link {
    from: rng.below(node_count),
    to: rng.below(node_count),
    time: u32(rng.below(5)),
    is_one_way: rng.below(3) < one_way_share,
  })

  Sample { node_count, links, sites: nodes(node_count).filter(_ => rng.below(4) < site_share) }
}

pub fn Sample.network(self) -> Network { Network.new(@node_count, @links, @sites) }

pub fn heard(arrivals: [(Int, Int)]) -> List<Reading> {
  arrivals.map(((site, time)) => Reading { site, arrival: :at(time) })
}

pub data Event { origin: Int, readings: List<Reading>, tolerance: Int, started_at: Int? }

// An event that starts within 5 of time 0, with readings that are within its tolerance.
pub fn event(network: Network, seed: u64) -> Event {
  var rng = random.new(seed), readings = List<Reading>()
  (origin, start, tolerance) = (rng.below(network.node_count), rng.below(11) - 5, rng.below(3))
  for _ in 0..rng.below(5) {
    site = rng.choice(network.sites) else break
    error = rng.below(2 * tolerance + 1) - tolerance
    travel = network.travel_time(origin, site)
    readings.push(Reading {
      site,
      arrival: if travel is some(time) { :at(start + time + error) } else { :unreached },
    })
  }

  Event { origin, readings, tolerance, started_at: if rng.below(2) == 0 { start } else { none } }
}
