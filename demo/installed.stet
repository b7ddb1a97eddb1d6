// README.md's example of building on the sensors that are already installed.
import locating { Link, Network }

fn main() {
  links = [
    Link { from: 0, to: 1, time: 100 },
    Link { from: 1, to: 2, time: 50 },
    Link { from: 2, to: 3, time: 200 },
  ]

  network = Network.new(4, links, [0, 2, 3])

  installed = [2, 3]
  placement = network.place_more_sensors(installed, :unknown)
  Console.print("{placement.sensors} {placement.is_complete}")  // [3, 0] true

  new_sites = placement.sensors.filter(site => not installed.has(site))
  Console.print("New sites: {new_sites}")  // New sites: [0]

  left_out = installed.filter(site => not placement.sensors.has(site))
  Console.print("Left out: {left_out}")  // Left out: [2]
}
