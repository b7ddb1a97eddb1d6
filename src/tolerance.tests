// README.md's way to check a placement against a tolerance.
import ../demo/tolerance { is_pinned_down }
import ../locating { Link, Network, Reading, StartTime }
import ./samples { complete, even_links, fork, heard, line, nodes, reading_of, row, sample }

test "a complete placement may not pin down an origin, though its exact reading does" {
  network = line(3, nodes(3))
  expect network.place_sensors(:known) == complete([0])
  expect network.locate(heard([(0, 10)]), 5, 0).candidates == [1]
  expect network.locate(heard([(0, 15)]), 5, 0).candidates == [1, 2]
  expect not is_pinned_down(network, [0], :known, 5, 1)
  expect is_pinned_down(network, [0], :known, 4, 1)
}

fn pinned_nodes(
  network: Network,
  sensors: [Int],
  start: StartTime = :known,
  tolerance: Int = 1,
) -> List<Int> {
  nodes(network.node_count)
    .filter(origin => is_pinned_down(network, sensors, start, tolerance, origin))
}

test "a node that no sensor hears fails the check, even if it's the only one" {
  expect pinned_nodes(Network.new(3, even_links([(0, 1)]), [0, 1]), [0]) == [0, 1]
  expect pinned_nodes(fork(), [2]) == [0, 2]
  expect pinned_nodes(fork(), [2, 1]) == [0, 1, 2]
  expect pinned_nodes(Network.new(1, [], [0]), []) == []
}

test "an installed sensor that's left out may still help at a tolerance" {
  links = [Link { from: 0, to: 2, time: 1000 }, Link { from: 1, to: 2, time: 1001 }]
  network = Network.new(3, links, nodes(3))
  expect network.place_more_sensors([0, 2], :known) == complete([2])
  expect pinned_nodes(network, [0, 2], :known, 5) == [0, 1, 2]
  expect pinned_nodes(network, [2], :known, 5) == [2]
}

test "with the start unknown, two nodes fail once the tolerance is half the time between them" {
  expect pinned_nodes(row(), [0, 3], :unknown, 24) == [0, 1, 2, 3]
  expect pinned_nodes(row(), [0, 3], :unknown, 25) == [0, 3]
}

// Each set of readings that an event at this origin and time 0 could give.
fn all_readings(
  network: Network,
  sensors: [Int],
  tolerance: Int,
  origin: Int,
) -> List<List<Reading>> {
  site = sensors.first() else return [[]]
  var here = nodes(2 * tolerance + 1)
    .map(step => reading_of(network, origin, site, time => time - tolerance + step))

  // A site that's never reached has just the one reading.
  here.dedup()
  all_readings(network, sensors[1..], tolerance, origin)
    .flat_map(rest => here.map(reading => rest + [reading]))
}

type SmallTolerance = Int where 0 <= it <= 2

test "an origin passes exactly when any readings would show an event, and no other candidate" (
  seed: u64,
  start: StartTime,
  tolerance: SmallTolerance,
) {
  network = sample(seed).network()
  placed = network.place_sensors(start).sensors
  sensors = placed.first_items(3)
  started_at: Int? = if start is :known { 0 } else { none }
  for origin in 0..network.node_count {
    expect is_pinned_down(network, sensors, start, tolerance, origin)
      == all_readings(network, sensors, tolerance, origin).all(readings => {
        readings.any(reading => reading.arrival is :at(_))
          and network.locate(readings, tolerance, started_at).candidates == [origin]
      })
  }
}
