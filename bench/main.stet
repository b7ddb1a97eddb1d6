// Times each call on a large network in which every node is a permitted site.
import locating { StartTime }
import ./shapes { Shape }

fn run(shape: Shape, node_count: Size) {
  var began = Clock.monotonic()
  network = shape.network(node_count)
  Console.print("new: {Clock.monotonic() - began}")

  // With no readings every node is a candidate, which is the slowest case.
  began = Clock.monotonic()
  location = network.locate([], 3, none)
  Console.print("locate: {location.candidates.size} candidates in {Clock.monotonic() - began}")

  began = Clock.monotonic()
  stretches = network.locate_along_links([], 3, none).stretches
  Console.print("locate_along_links: {stretches.size} stretches in {Clock.monotonic() - began}")

  for start in StartTime.all {
    began = Clock.monotonic()
    sensors = network.place_sensors(start).sensors
    Console.print("{start.name} start: {sensors.size} sensors in {Clock.monotonic() - began}")
  }
}

fn main() -> u8 {
  if Env.args() is [name, number]
      and Shape.from_name(name.utf8_lossy()) is some(shape)
      and number.to_int() is some(node_count)
      and node_count > 0 {
    run(shape, node_count)
    return 0
  }

  Log.line("usage: bench {Shape.all.map(shape => shape.name).join("|")} NODES")
  2
}
