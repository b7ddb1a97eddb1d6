// Checks that looking along the links of a grid stays quick, however long they are. It's given the
// number of nodes.
import locating { Link, Network, Reading }
import ./limits { check, exit_code, given_node_count, timed }
import ./shapes { Shape }

// The links take up to 100, so this makes them take up to 4 billion.
const long_scale = 40_000_000

// A burst is halfway along a link in the middle of the grid, and this many sites hear it.
fn finds_burst_quickly(network: Network, reading_count: Size, tolerance: Int) -> Bool {
  index = network.links.size / 2
  link = network.links[index]
  position = Int(link.time) / 2
  readings = List.filled_by(reading_count, at => {
    site = at * network.node_count / reading_count
    back = network.travel_time(link.from, site) else panic("a grid is in one piece")
    forward = network.travel_time(link.to, site) else panic("a grid is in one piece")
    Reading { site, arrival: :at(min(position + back, link.time - position + forward)) }
  })

  stretches = timed(() => network.locate_along_links(readings, tolerance, none).stretches)
  if not stretches.answer.any(each => each.link == index and each.first <= position <= each.last) {
    panic("the burst was left out")
  }

  limit = 100us * network.node_count
  check("{reading_count} readings, with a burst on a link of {link.time}", stretches.took, limit)
}

// With no readings every place fits, which is the slowest case.
fn keeps_up_with_locate(network: Network) -> Bool {
  nodes = timed(() => network.locate([], 3, none).candidates)
  along = timed(() => network.locate_along_links([], 3, none))
  if along.answer.candidates != nodes.answer or along.answer.stretches.size != network.links.size {
    panic("a place was left out")
  }

  check("no readings", along.took, nodes.took * 10)
}

fn main() -> u8 {
  node_count = given_node_count() else return 2
  grid = Shape.grid.network(node_count)
  long_links = grid.links.map(link => Link { ..link, time: link.time * long_scale })
  long_grid = Network.new(node_count, long_links, grid.sites)
  verdicts = [
    finds_burst_quickly(grid, 140, 3),
    finds_burst_quickly(grid, node_count, 3),
    finds_burst_quickly(long_grid, 140, 3 * long_scale),
    keeps_up_with_locate(long_grid),
  ]

  exit_code(verdicts)
}
