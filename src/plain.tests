// Slow and obvious versions of the rules, written from the spec. They use nothing of the package's
// but its travel times.
import ../locating { Network, StartTime }
import ./samples { Event, nodes }

// The arrival times, counted from the start if that's known, and otherwise from the earliest.
fn signature(network: Network, sensors: [Int], start: StartTime, node: Int) -> List<Int?> {
  times = sensors.map(sensor => network.travel_time(node, sensor))
  zero = if start is :known { 0 } else { times.filter_map(time => time).min() else 0 }
  times.map(time => time.map(arrival => arrival - zero))
}

pub fn look_alikes(network: Network, sensors: [Int], start: StartTime) -> List<List<Int>> {
  nodes(network.node_count)
    .group_by(node => signature(network, sensors, start, node))
    .values()
    .filter(group => group.size > 1)
}

fn alike_pairs(network: Network, sensors: [Int], start: StartTime, among: [Int]) -> Int {
  signatures = among.map(node => signature(network, sensors, start, node))
  var pairs = 0
  for at, one in signatures { pairs += signatures[..at].count(other => other == one) }
  pairs
}

// The greedy picks, before any are dropped.
pub fn picks(network: Network, start: StartTime) -> List<Int> {
  all = nodes(network.node_count)
  var sensors = List<Int>()
  loop {
    pairs = alike_pairs(network, sensors, start, all)
    if pairs == alike_pairs(network, network.sites, start, all) { return sensors }
    best = network.sites.sorted_by(site => alike_pairs(network, sensors + [site], start, all))[0]
    if alike_pairs(network, sensors + [best], start, all) < pairs {
      sensors.push(best)
    } else {
      unheard = all.filter(node => sensors.all(s => network.travel_time(node, s) is none))
      sensors.push(network.sites.sorted_by(s => alike_pairs(network, [s], :known, unheard))[0])
    }
  }
}

pub fn placed_sensors(network: Network, start: StartTime) -> List<Int> {
  picked = picks(network, start)
  var sensors = copy picked
  for sensor in picked {
    rest = sensors.filter(other => other != sensor)
    if look_alikes(network, rest, start) == look_alikes(network, sensors, start) { sensors = rest }
  }

  sensors
}

// Tries each start time in turn. No sample's readings are explained only by one beyond this range.
pub fn fits(network: Network, event: Event, origin: Int) -> Bool {
  for start in (event.started_at else -60)..=(event.started_at else 60) {
    is_explained = event.readings.all(reading => {
      travel = network.travel_time(origin, reading.site) else return reading.arrival is :unreached
      reading.arrival is :at(time) and (time - start - travel).abs() <= event.tolerance
    })

    if is_explained { return true }
  }

  false
}

pub fn candidates(network: Network, event: Event) -> List<Int> {
  nodes(network.node_count).filter(origin => fits(network, event, origin))
}
