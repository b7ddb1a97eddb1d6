// Checks that on every shape of network, placing sensors costs no more than a few dozen passes over
// the table of travel times. Counting in passes keeps the limit the same on a slow machine.
import locating { Network, StartTime }
import ./limits { check, exit_code, timed }
import ./shapes { Shape }

const node_count = 4000

// A placement with a sensor at every node takes about 20. Reading much of the table again for each
// sensor takes more than this.
const most_passes = 70

fn keeps_up(shape: Shape, network: Network, start: StartTime) -> Bool {
  one_pass = timed(() => network.look_alikes(network.sites, start))
  placed = timed(() => network.place_sensors(start).sensors)
  if network.look_alikes(placed.answer, start) != one_pass.answer {
    panic("the sensors aren't enough")
  }

  check("{shape.name}, {start.name} start", placed.took, one_pass.took * most_passes)
}

fn main() -> u8 {
  var verdicts = List<Bool>()
  for shape in Shape.all {
    network = shape.network(node_count)
    for start in StartTime.all { verdicts.push(keeps_up(shape, network, start)) }
  }

  exit_code(verdicts)
}
