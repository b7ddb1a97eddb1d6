// README.md's first example, which places sensors and then locates an event.
import locating { Link, Network, Reading }

fn main() {
  // Four nodes are in a row. A sensor may go anywhere but at node 1.
  links = [
    Link { from: 0, to: 1, time: 100 },
    Link { from: 1, to: 2, time: 50 },
    Link { from: 2, to: 3, time: 200 },
  ]

  network = Network.new(4, links, [0, 2, 3])

  // We won't know when an event started.
  placement = network.place_sensors(:unknown)
  Console.print("{placement.sensors} {placement.is_complete}")  // [0, 3] true

  // Later, those two sensors hear something. Each time may be off by up to 5.
  readings = [Reading { site: 0, arrival: :at(7103) }, Reading { site: 3, arrival: :at(7248) }]
  Console.print("{network.locate(readings, 5, none).candidates}")  // [1]
}
