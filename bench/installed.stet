// Checks that on every shape of network, building on installed sensors takes about as long as
// placing them from nothing.
import locating { Network, StartTime }
import ./shapes { Shape }

const node_count = 4000

// The slowest case, a sewer with every site installed, takes about 140% as long.
const most_percent = 200

// The lists of installed sites to try, given what a placement from nothing chose.
fn trials(network: Network, chosen: [Int]) -> List<(Text, List<Int>)> {
  [
    ("the last site", [node_count - 1]),
    ("25 sites", network.sites.filter(site => site % (node_count / 25) == 7)),
    ("every other site", network.sites.filter(site => site % 2 == 1)),
    ("every site", network.sites.reversed()),
    ("half a placement", chosen[chosen.size / 2..]),
  ]
}

fn keeps_up(shape: Shape, network: Network, start: StartTime) -> Bool {
  var began = Clock.monotonic(), is_quick = true
  afresh = network.place_sensors(start)
  usual = Clock.monotonic() - began
  for (what, installed) in trials(network, afresh.sensors) {
    began = Clock.monotonic()
    sensors = network.place_more_sensors(installed, start).sensors
    percent = (Clock.monotonic() - began).micros() * 100 / usual.micros()
    if network.look_alikes(sensors, start) != afresh.indistinguishable {
      panic("the sensors aren't enough")
    }

    verdict = if percent <= most_percent { "ok" } else { "TOO SLOW" }
    Console.print("{shape.name}, {start.name} start, {what}: {percent}% of {usual}, {verdict}")
    if percent > most_percent { is_quick = false }
  }

  is_quick
}

fn main() -> u8 {
  var is_slow = false
  for shape in Shape.all {
    network = shape.network(node_count)
    for start in StartTime.all {
      if not keeps_up(shape, network, start) { is_slow = true }
    }
  }

  if is_slow { 1 } else { 0 }
}
