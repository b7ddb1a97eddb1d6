// Slow and obvious versions of the rules, written from the spec. They use nothing of the package's
// but its travel times.
import ../locating { Location, Network, NextSite, StartTime, Stretch }
import ./samples { Event, Sample, nodes }

// The arrival times, counted from the start if that's known, and otherwise from the earliest.
fn signature(network: Network, sensors: [Int], start: StartTime, node: Int) -> List<Int?> {
  times = sensors.map(sensor => network.travel_time(node, sensor))
  zero = if start is :known { 0 } else { times.filter_map(time => time).min() else 0 }
  times.map(time => time.map(arrival => arrival - zero))
}

pub fn look_alikes(network: Network, sensors: [Int], start: StartTime) -> List<List<Int>> {
  nodes(network.node_count)
    .group_by(node => signature(network, sensors, start, node))
    .values()
    .filter(group => group.size > 1)
}

pub fn alike_pairs(network: Network, sensors: [Int], start: StartTime, among: [Int]) -> Int {
  signatures = among.map(node => signature(network, sensors, start, node))
  var pairs = 0
  for at, one in signatures { pairs += signatures[..at].count(other => other == one) }
  pairs
}

pub fn unheard(network: Network, sensors: [Int]) -> List<Int> {
  nodes(network.node_count).filter(node => sensors.all(s => network.travel_time(node, s) is none))
}

// All the picks, before any are dropped. The installed sites count as the first ones.
pub fn picks(network: Network, start: StartTime, installed: [Int] = []) -> List<Int> {
  var sensors = greedy_picks(network, start, installed)
  for node in nodes(network.node_count) {
    if not unheard(network, sensors).has(node) { continue }
    hearing = network.sites.filter(site => network.travel_time(node, site) is not none)
    if hearing.min() is some(lowest) { sensors.push(lowest) }
  }

  sensors
}

fn greedy_picks(network: Network, start: StartTime, installed: [Int]) -> List<Int> {
  all = nodes(network.node_count)
  var sensors = all.filter(node => installed.has(node))
  loop {
    pairs = alike_pairs(network, sensors, start, all)
    if pairs == alike_pairs(network, network.sites, start, all) { return sensors }
    best = network.sites.sorted_by(site => alike_pairs(network, sensors + [site], start, all))[0]
    if alike_pairs(network, sensors + [best], start, all) < pairs {
      sensors.push(best)
    } else {
      missed = unheard(network, sensors)
      sensors.push(network.sites.sorted_by(s => alike_pairs(network, [s], :known, missed))[0])
    }
  }
}

pub fn placed_sensors(network: Network, start: StartTime, installed: [Int] = []) -> List<Int> {
  picked = picks(network, start, installed)
  var sensors = copy picked
  new_picks = picked.filter(sensor => not installed.has(sensor))
  for sensor in new_picks + installed.sorted() {
    rest = sensors.filter(other => other != sensor)
    if look_alikes(network, rest, start) == look_alikes(network, sensors, start)
        and unheard(network, rest) == unheard(network, sensors) {
      sensors = rest
    }
  }

  sensors
}

fn explains(network: Network, event: Event, origin: Int, start: Int) -> Bool {
  event.readings.all(reading => {
    travel = network.travel_time(origin, reading.site) else return reading.arrival is :unreached
    reading.arrival is :at(time) and (i128(time) - start - travel).abs() <= event.tolerance
  })
}

// Tries each start time in turn. No sample's readings are explained only by one beyond this range.
fn starts(network: Network, event: Event, origin: Int) -> List<Int> {
  var found = List<Int>()
  for start in (event.started_at else -60)..=(event.started_at else 60) {
    if explains(network, event, origin, start) { found.push(start) }
  }

  found
}

pub fn candidates(network: Network, event: Event) -> List<Int> {
  nodes(network.node_count).filter(origin => not starts(network, event, origin).is_empty())
}

// All that a sensor at the site could read if the event is at this origin. None is for unreached.
fn possible_readings(network: Network, event: Event, origin: Int, site: Int) -> Set<Int?> {
  var possible = Set<Int?>()
  for start in starts(network, event, origin) {
    for error in -event.tolerance..=event.tolerance {
      possible.add(network.travel_time(origin, site).map(travel => start + travel + error))
    }
  }

  possible
}

pub fn next_site(network: Network, event: Event) -> NextSite? {
  origins = candidates(network, event)
  var best: NextSite? = none, best_score = (0, 0)
  for site in network.sites {
    if event.readings.any(reading => reading.site == site) { continue }
    possible = origins.map(origin => possible_readings(network, event, origin, site))
    var pairs = 0, spread = 0
    for at, one in possible {
      for other in possible[..at] {
        if not one.has_any(other) { pairs += 1 }
        spread += distance(one, other) else 0
      }
    }

    if (pairs, spread) > best_score {
      best = NextSite { site, pairs_told_apart: pairs }
      best_score = (pairs, spread)
    }
  }

  best
}

fn distance(one: Set<Int?>, other: Set<Int?>) -> Int? {
  (a, b) = (one.filter_map(time => time), other.filter_map(time => time))
  ((try a.min()) - (try b.min())).abs() + ((try a.max()) - (try b.max())).abs()
}

// The first and the last start that explain the readings. With a huge tolerance there are too many
// to try, so this tries those at which the clock ends, or some reading is only just allowed.
fn start_limits(network: Network, event: Event, origin: Int) -> (i128, i128)? {
  var tries: List<i128> = [Int.min_value(), Int.max_value()]
  for reading in event.readings {
    :at(time) = reading.arrival else continue
    travel = network.travel_time(origin, reading.site) else continue
    tries.extend([i128(time) - travel - event.tolerance, i128(time) - travel + event.tolerance])
  }

  if event.started_at is some(start) { tries = [start] }
  found =
    tries.filter(start => Int.of(start) is some(time) and explains(network, event, origin, time))
  (try found.min(), try found.max())
}

// The same as `candidates` and `next_site`, for times of any size.
pub fn wide_location(network: Network, event: Event) -> Location {
  origins = nodes(network.node_count).filter(node => start_limits(network, event, node) is not none)
  Location { candidates: origins, next: wide_next_site(network, event, origins) }
}

fn wide_next_site(network: Network, event: Event, origins: [Int]) -> NextSite? {
  var best: NextSite? = none, best_score = (0, i128(0))
  for site in network.sites {
    if event.readings.any(reading => reading.site == site) { continue }
    arrivals = origins.map(origin => arrival_limits(network, event, origin, site))
    var pairs = 0, spread: i128 = 0
    for at, one in arrivals {
      for other in arrivals[..at] {
        if one is some((one_first, one_last)) and other is some((other_first, other_last)) {
          separation = max(one_first, other_first) - min(one_last, other_last)
          if separation > i128(event.tolerance) * 2 { pairs += 1 }
          spread += (one_first - other_first).abs() + (one_last - other_last).abs()
        } else if one != other {
          pairs += 1
        }
      }
    }

    if (pairs, spread) > best_score {
      best = NextSite { site, pairs_told_apart: pairs }
      best_score = (pairs, spread)
    }
  }

  best
}

// When the signal could truly arrive at the site, at the earliest and at the latest.
fn arrival_limits(network: Network, event: Event, origin: Int, site: Int) -> (i128, i128)? {
  (first, last) = try start_limits(network, event, origin)
  travel = try network.travel_time(origin, site)
  (first + travel, last + travel)
}

// Whether each of these positions fits the readings, as a real node there would.
pub fn which_fit(given: Sample, event: Event, positions: [(Int, Int)]) -> List<Bool> {
  cuts = Set.of(positions).keys()
  split = given.split_at(cuts).network()
  node_at = Map.of(nodes(cuts.size), at => (cuts[at], given.node_count + at))
  positions.map(position => start_limits(split, event, node_at[position]) is not none)
}

// Tries every position on every link, and joins up those that fit.
pub fn stretches(given: Sample, event: Event) -> List<Stretch> {
  var positions = List<(Int, Int)>(), found = List<Stretch>()
  for index, link in given.links {
    for position in 1..Int(link.time) { positions.push((index, position)) }
  }

  for at, fits in which_fit(given, event, positions) {
    (link, position) = positions[at]
    if not fits { continue }
    if found.last() is some(run) and run.link == link and run.last == position - 1 {
      found[found.size - 1].last = position
    } else {
      found.push(Stretch { link, first: position, last: position })
    }
  }

  found
}

// The suggestion for these candidate nodes, and for a real node at each end of these stretches.
pub fn next_along_links(given: Sample, event: Event, origins: [Int], runs: [Stretch]) -> NextSite? {
  ends = Set.of(runs.flat_map(run => [(run.link, run.first), (run.link, run.last)])).keys()
  added = nodes(ends.size).map(at => given.node_count + at)
  wide_next_site(given.split_at(ends).network(), event, origins + added)
}
