// README.md's example of a burst partway along a pipe.
import locating { Link, Network, Reading }

fn main() {
  links = [
    Link { from: 0, to: 1, time: 100 },
    Link { from: 1, to: 2, time: 50 },
    Link { from: 2, to: 3, time: 200 },
  ]

  metres = [120, 60, 240]  // Each pipe's length.
  network = Network.new(4, links, [0, 2, 3])

  // No node fits these readings.
  readings = [Reading { site: 0, arrival: :at(7230) }, Reading { site: 3, arrival: :at(7120) }]
  location = network.locate_along_links(readings, 5, none)
  Console.print("{location.candidates}")  // []

  for stretch in location.stretches {
    (link, length) = (links[stretch.link], metres[stretch.link])
    near = stretch.first * length / link.time
    far = (stretch.last * length).ceil_div(link.time)

    // Pipe 2: dig from 90 to 102 m past node 2
    Console.print("Pipe {stretch.link}: dig from {near} to {far} m past node {link.from}")
  }

  if location.next is some(next) { Console.print("Measure at {next.site}") }  // Measure at 2
}
