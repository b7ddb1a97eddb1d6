// Checks that on every shape of network, placing sensors costs no more than a few dozen passes over
// the table of travel times. Counting in passes keeps the limit the same on a slow machine.
import locating { StartTime }
import ./shapes { Shape }

const node_count = 4000

// A placement with a sensor at every node takes about 20. Reading much of the table again for each
// sensor takes more than this.
const most_passes = 70

fn main() -> u8 {
  var is_slow = false
  for shape in Shape.all {
    network = shape.network(node_count)
    for start in StartTime.all {
      began = Clock.monotonic()
      groups = network.look_alikes(network.sites, start)
      passed = Clock.monotonic()
      sensors = network.place_sensors(start).sensors
      passes = (Clock.monotonic() - passed).micros() / (passed - began).micros()
      if network.look_alikes(sensors, start) != groups { panic("the sensors aren't enough") }

      verdict = if passes <= most_passes { "ok" } else { "TOO SLOW" }
      Console.print("{shape.name}, {start.name} start: {passes} passes, {verdict}")
      if passes > most_passes { is_slow = true }
    }
  }

  if is_slow { 1 } else { 0 }
}
