# locating

A Stet package for finding where a leak or a fault began. Give it a network's travel times and the places where a sensor is permitted. It chooses a few sensors whose distances identify every node, and later turns their readings into the candidate origins and the best extra place to measure.

Add it to your program with `stet add DIR local/locating`, where DIR is this folder.

```stet
import local/locating { Link, Network, Reading }

fn main() {
  // Four nodes in a row. A sensor may go anywhere but at node 1.
  links = [
    Link { from: 0, to: 1, time: 100 },
    Link { from: 1, to: 2, time: 50 },
    Link { from: 2, to: 3, time: 200 },
  ]

  network = Network.new(4, links, [0, 2, 3])

  // We won't know when an event started.
  placement = network.place_sensors(:unknown)
  Console.print("{placement.sensors} {placement.is_complete}")  // [0, 3] true

  // Each arrival time may be off by up to 5.
  readings = [Reading { site: 0, arrival: :at(7103) }, Reading { site: 3, arrival: :at(7248) }]
  Console.print("{network.locate(readings, 5, none).candidates}")  // [1]
}
```

demo/main.stet is a longer example, which follows the suggestions for extra readings. Build it with `stet build demo/main.stet -o tmp/demo`, and run `tmp/demo`.

## Calls

| Call | What it gives |
|-|-|
| `Network.new(node_count, links, sites)` | A network. A link works both ways, unless it says `is_one_way: true`. |
| `place_sensors(start)` | The `sensors`, whether the placement `is_complete`, and the groups of nodes that are `indistinguishable` by any permitted sensors. `start` says whether an event's start time will be `:known` or `:unknown`. |
| `look_alikes(sensors, start)` | The groups of nodes that sensors of your own choice can't tell apart. |
| `locate(readings, tolerance, started_at)` | The `candidates`, and the `next` site to measure, which is none if the other sites can't help. `started_at` is the start time, or `none` if it's unknown. If the readings are travel times, pass 0. |
| `travel_time(origin, site)` | The quickest time, or none if there's no route. It panics unless `origin` is a node and `is_site(site)`. |

The other calls fail with a `Problem` for a node that doesn't exist, a sensor that isn't at a permitted site, or a negative tolerance.

- Nodes are numbered from 0. Times are whole numbers in one unit of your choice, such as microseconds. A link's time is a u32, and a reading may be any Int.
- An event starts at a node. To find one partway along a pipe, split the pipe with more nodes.
- A reading of `:unreached` says that the signal never gets there. If a sensor is broken, or may still hear it, leave its reading out.
- No candidates means that some reading is outside the tolerance, or that the travel times are wrong. Make the tolerance cover the error in both.
- A placement compares exact times, so even a complete one may leave several candidates when the tolerance isn't 0. None of its sensors can be spared, but a smaller set may exist.

## Size and speed

A network keeps 8 bytes for each pair of a node and a site, so 10,000 of each take 800 MB. These times are from bench/main.stet on four cores, with every node a site.

| Network | `new` | `place_sensors(:unknown)` | `locate`, with every node a candidate |
|-|-|-|-|
| A grid of 10,000 nodes | 1.9 s | 2.9 s, for 140 sensors | 1.4 s |
| A tree of 10,000 nodes | 1.3 s | 20 s, for 5,030 sensors | 0.7 s |
| A star of 3,000 nodes | 0.1 s | 11 s, for 2,999 sensors | 0.04 s |

## What's proved

These hold for the travel times that the network has worked out, whenever a call returns.
- The true origin is never excluded when the readings are within the tolerance, and each candidate could have given all the readings. `locate` refuses only a negative tolerance or a site that isn't permitted.
- A placement is called complete exactly when its sensors give every node a distinct signature.
- Two nodes are listed together exactly when they'd look alike with a sensor at every permitted site. The same goes for `look_alikes` and the sensors that it's given.
- A suggested site is a permitted one that has no reading yet.

**Checked on every call:** the chosen sensors are at permitted sites, and tell apart all that the sites together could.

**Only tested,** against slow and plain versions on generated networks: turning your links and sites into travel times, that each pick is the best and no sensor is redundant, and that the suggested site is the best, and is missing only if no more readings could help. It isn't proved that calls end or never panic.
