// Times each call on a large network in which every node is a permitted site.
import locating { Link, Network, Reading, StartTime }
import random

// A grid needs a few sensors, a tree needs many, and a star needs one at nearly every node.
type Shape = grid | tree | star

fn links(shape: Shape, node_count: Size) -> List<Link> {
  var rng = random.new(1), all = List<Link>()
  width = node_count.isqrt()
  for to in 1..node_count {
    match shape {
      :grid => {
        if to % width > 0 {
          all.push(Link { from: to - 1, to, time: u32(1 + rng.below(100)) })
        }

        if to >= width {
          all.push(Link { from: to - width, to, time: u32(1 + rng.below(100)) })
        }
      }
      :tree => all.push(Link { from: rng.below(to), to, time: 10 })
      :star => all.push(Link { from: 0, to, time: 10 })
    }
  }

  all
}

fn run(shape: Shape, node_count: Size) {
  var began = Clock.monotonic()
  network =
    Network.new(node_count, links(shape, node_count), List.filled_by(node_count, node => node))
  Console.print("new: {Clock.monotonic() - began}")

  // One arrival time leaves every node a candidate, which is the slowest case.
  began = Clock.monotonic()
  location = network.locate([Reading { site: 0, arrival: :at(0) }], 3, none)
  Console.print("locate: {location.candidates.size} candidates in {Clock.monotonic() - began}")

  for start in StartTime.all {
    began = Clock.monotonic()
    sensors = network.place_sensors(start).sensors
    Console.print("{start.name} start: {sensors.size} sensors in {Clock.monotonic() - began}")
  }
}

fn main() -> u8 {
  if Env.args() is [name, number]
      and Shape.from_name(name.utf8_lossy()) is some(shape)
      and number.to_int() is some(node_count)
      and node_count > 0 {
    run(shape, node_count)
    return 0
  }

  Log.line("usage: bench grid|tree|star NODES")
  2
}
