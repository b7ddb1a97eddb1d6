// README.md's way to check sensors against a tolerance.
import locating { Network, Reading, StartTime }

pub fn is_pinned_down(
  network: Network,
  sensors: [Int],
  start: StartTime,
  tolerance: Int,
  origin: Int,
) -> Bool {
  exact = sensors.map(site => {
    time = network.travel_time(origin, site) else return Reading { site, arrival: :unreached }
    Reading { site, arrival: :at(time) }
  })

  started_at: Int? = if start is :known { 0 } else { none }
  network.locate(exact, 2 * tolerance, started_at).candidates == [origin]
    and exact.any(reading => reading.arrival is :at(_))
}

// An event at a node that passes the check never goes unnoticed.
pub proof fn pinned_node_is_heard(
  network: Network,
  sensors: [Int],
  start: StartTime,
  tolerance: Int,
  origin: Int,
) {
  claim if is_pinned_down(network, sensors, start, tolerance, origin) returns true {
    network.is_heard(sensors, origin)
  }
}
