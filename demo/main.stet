// Plans the sensors for a small water network, and then tracks down a burst pipe.
import locating { Link, Network, Reading }

// A place's position here is its node number.
type Place = reservoir | mill | market | school | harbor | farm | east_cottage | west_cottage

// How far off a sensor's reading may be, in milliseconds.
const tolerance = 25

fn pipe(from: Place, to: Place, milliseconds: u32) -> Link {
  Link { from: Int(from), to: Int(to), time: milliseconds }
}

fn names(nodes: [Int]) -> Text { nodes.map(node => Place.all[node].name).join(", ") }

// Stands in for a real sensor. The burst is at the school, at a time that the search isn't told.
fn measure(network: Network, site: Int) -> Reading {
  travel = network.travel_time(Int(Place.school), site)
    else return Reading { site, arrival: :unreached }
  error = if site % 2 == 0 { -10 } else { 15 }
  Reading { site, arrival: :at(90_000 + travel + error) }
}

fn main() {
  pipes = [
    pipe(:reservoir, :mill, 400),
    pipe(:mill, :market, 300),
    pipe(:mill, :school, 320),
    pipe(:market, :harbor, 250),
    pipe(:school, :harbor, 240),
    pipe(:harbor, :farm, 500),
    pipe(:farm, :east_cottage, 100),
    pipe(:farm, :west_cottage, 100),
  ]

  sites: List<Place> = [:reservoir, :mill, :market, :harbor, :farm]
  network = Network.new(Place.all.size, pipes, sites.map(place => Int(place)))

  placement = network.place_sensors(:unknown)
  Console.print("Sensors: {names(placement.sensors)}")
  for group in placement.indistinguishable {
    Console.print("No permitted sensors can tell apart: {names(group)}")
  }

  var readings = placement.sensors.map(site => measure(network, site))
  loop {
    location = network.locate(readings, tolerance, none)
    Console.print(
      "After {readings.size} readings, the burst may be at: {names(location.candidates)}"
    )
    next = location.next else break
    Console.print("Measure next at: {names([next.site])}")
    readings.push(measure(network, next.site))
  }
}
