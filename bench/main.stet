// Times each call on a large network in which every node is a permitted site.
import locating { StartTime }
import ./limits { timed }
import ./shapes { Shape }

fn run(shape: Shape, node_count: Size) {
  built = timed(() => shape.network(node_count))
  network = built.answer
  Console.print("new: {built.took}")

  // With no readings every node is a candidate, which is the slowest case.
  nodes = timed(() => network.locate([], 3, none).candidates)
  Console.print("locate: {nodes.answer.size} candidates in {nodes.took}")

  stretches = timed(() => network.locate_along_links([], 3, none).stretches)
  Console.print("locate_along_links: {stretches.answer.size} stretches in {stretches.took}")

  for start in StartTime.all {
    sensors = timed(() => network.place_sensors(start).sensors)
    Console.print("{start.name} start: {sensors.answer.size} sensors in {sensors.took}")
  }
}

fn main() -> u8 {
  if Env.args() is [name, number]
      and Shape.from_name(name.utf8_lossy()) is some(shape)
      and number.to_int() is some(node_count)
      and node_count > 0 {
    run(shape, node_count)
    return 0
  }

  Log.line("usage: bench {Shape.all.map(shape => shape.name).join("|")} NODES")
  2
}
