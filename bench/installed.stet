// Checks that on every shape of network, building on installed sensors takes about as long as
// placing them from nothing.
import locating { Network, StartTime }
import ./limits { check, exit_code, timed }
import ./shapes { Shape }

const node_count = 4000

// The slowest case, a sewer with every site installed, takes about 1.4 times as long.
const most_slowdown = 2

// The lists of installed sites to try, given what a placement from nothing chose.
fn trials(network: Network, chosen: [Int]) -> List<(Text, List<Int>)> {
  [
    ("the last site", [node_count - 1]),
    ("25 sites", network.sites.filter(site => site % (node_count / 25) == 7)),
    ("every other site", network.sites.filter(site => site % 2 == 1)),
    ("every site", network.sites.reversed()),
    ("half a placement", chosen[chosen.size / 2..]),
  ]
}

fn keeps_up(shape: Shape, network: Network, start: StartTime) -> Bool {
  afresh = timed(() => network.place_sensors(start))
  var verdicts = List<Bool>()
  for (trial, installed) in trials(network, afresh.answer.sensors) {
    more = timed(() => network.place_more_sensors(installed, start).sensors)
    if network.look_alikes(more.answer, start) != afresh.answer.indistinguishable {
      panic("the sensors aren't enough")
    }

    what = "{shape.name}, {start.name} start, {trial}"
    verdicts.push(check(what, more.took, afresh.took * most_slowdown))
  }

  not verdicts.has(false)
}

fn main() -> u8 {
  var verdicts = List<Bool>()
  for shape in Shape.all {
    network = shape.network(node_count)
    for start in StartTime.all { verdicts.push(keeps_up(shape, network, start)) }
  }

  exit_code(verdicts)
}
