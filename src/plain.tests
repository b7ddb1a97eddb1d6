// Slow and obvious versions of the rules, written from the spec. They use nothing of the package's
// but its travel times.
import ../locating { Network, StartTime }
import ./samples { nodes }

// The arrival times, counted from the start if that's known, and otherwise from the earliest.
fn signature(network: Network, sensors: [Int], start: StartTime, node: Int) -> List<Int?> {
  times = sensors.map(sensor => network.travel_time(node, sensor))
  zero = if start is :known { 0 } else { times.filter_map(time => time).min() else 0 }
  times.map(time => time.map(arrival => arrival - zero))
}

pub fn look_alikes(network: Network, sensors: [Int], start: StartTime) -> List<List<Int>> {
  nodes(network.node_count)
    .group_by(node => signature(network, sensors, start, node))
    .values()
    .filter(group => group.size > 1)
}
