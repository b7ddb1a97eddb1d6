// Placing sensors should cost about as much as a few dozen passes over the table of travel times.
// The limit is a number of passes, so that it doesn't depend on how fast the machine is.
import locating { Link, Network }
import random

const node_count = 4000

// A placement with a sensor at every node takes about 25.
const most_passes = 80

fn main() -> u8 {
  // Water flows from node 0 out to the ends of the branches.
  var rng = random.new(1), links = List<Link>()
  for to in 1..node_count {
    links.push(Link { from: rng.below(to), to, time: u32(1 + rng.below(100)), is_one_way: true })
  }

  network = Network.new(node_count, links, List.filled_by(node_count, node => node))
  began = Clock.monotonic()
  groups = network.look_alikes(network.sites, :unknown)
  one_pass = Clock.monotonic() - began
  placement = network.place_sensors(:unknown)
  passes = (Clock.monotonic() - began).micros() / one_pass.micros()
  Console.print("{placement.sensors.size} sensors in {passes} passes of {one_pass}")
  if passes <= most_passes and placement.indistinguishable == groups { 0 } else { 1 }
}
