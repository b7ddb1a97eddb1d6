# locating

A Stet package for finding where a leak or a fault began. Give it a network's travel times and the places where a sensor is permitted. It chooses a few sensors whose distances identify every node, and later turns their readings into the candidate origins and the best extra place to measure.

Add it to your program with `stet add DIR local/locating`, where DIR is this folder.

```stet
import local/locating { Link, Network, Reading }

fn main() {
  // Four nodes in a row. A sensor may go anywhere but at node 1.
  links = [
    Link { from: 0, to: 1, time: 100 },
    Link { from: 1, to: 2, time: 50 },
    Link { from: 2, to: 3, time: 200 },
  ]

  network = Network.new(4, links, [0, 2, 3])

  // We won't know when an event started.
  placement = network.place_sensors(:unknown)
  Console.print("{placement.sensors} {placement.is_complete}")  // [0, 3] true

  // Each arrival time may be off by up to 5.
  readings = [Reading { site: 0, arrival: :at(7103) }, Reading { site: 3, arrival: :at(7248) }]
  Console.print("{network.locate(readings, 5, none).candidates}")  // [1]
}
```

demo/main.stet is a longer example, which follows the suggestions for extra readings. Build it with `stet build demo/main.stet -o tmp/demo`, and run `tmp/demo`.

## Calls

| Call | What it gives |
|-|-|
| `Network.new(node_count, links, sites)` | A network. A link works both ways, unless it says `is_one_way: true`. |
| `place_sensors(start)` | The `sensors`, whether the placement `is_complete`, the groups of nodes that are `indistinguishable` by any permitted sensors, and the nodes that are `unheard` at every permitted site. `start` says whether an event's start time will be `:known` or `:unknown`. |
| `look_alikes(sensors, start)` | The groups of nodes that sensors of your own choice can't tell apart. |
| `locate(readings, tolerance, started_at)` | The `candidates`, and the `next` site to measure. If that's none, the unread sites can't help. `started_at` is the start time, or `none` if it's unknown. If the readings are travel times, pass 0. |
| `travel_time(origin, site)` | The quickest time, or none if there's no route. It panics unless `origin` is a node and `is_site(site)`. |

The other calls fail with a `Problem` for a node that doesn't exist, a sensor that isn't at a permitted site, a negative tolerance, or more than 2^30 nodes or link directions.

- Nodes are numbered from 0. Times are whole numbers in one unit of your choice, such as microseconds. A link's time is a u32, and a reading may be any Int.
- A sensor hears a node if there's a route from the node to the sensor, and it hears its own node. A placement is complete if its sensors hear every node and give each a distinct signature.
- An event at an `unheard` node looks like no event at all, so that list says where you need a new site. Two or more such nodes are also a group in `indistinguishable`.
- An event starts at a node. To find one partway along a pipe, split the pipe with more nodes.
- A reading of `:unreached` says that the signal never gets there. If a sensor is broken, or may still hear it, leave its reading out.
- No candidates means that some reading is outside the tolerance, or that the travel times are wrong. Make the tolerance cover the error in both.
- None of a placement's sensors can be spared, but a smaller set may exist.

## Check a placement against your tolerance

A placement compares exact times, so "complete" can mislead. With a known start and a fine unit of time, one sensor can be complete, just because no two nodes have quite the same time to it. In a trial on 400 nodes timed in microseconds, one such sensor pinned down only 77 origins at a tolerance of 10 ms.

To check your sensors, take each node in turn as the origin. Give `locate` its exact travel times as readings, with **twice** your tolerance, since a real reading may be off by the tolerance and a candidate may be that far from it again. If the origin is the only candidate, it will be for any readings within your tolerance.

```stet
import local/locating { Network, Reading, StartTime }

fn is_pinned_down(
  network: Network,
  sensors: [Int],
  start: StartTime,
  tolerance: Int,
  origin: Int,
) -> Bool {
  exact = sensors.map(site => {
    time = network.travel_time(origin, site) else return Reading { site, arrival: :unreached }
    Reading { site, arrival: :at(time) }
  })

  started_at: Int? = if start is :known { 0 } else { none }
  network.locate(exact, 2 * tolerance, started_at).candidates == [origin]
}
```

If an origin fails, add a sensor, such as at the `next` site that the same call suggests, and check again. If it fails even with `network.sites` as the sensors, you need a new site or a smaller tolerance.

## Size and speed

A network keeps 8 bytes for each pair of a node and a site, so 10,000 of each take 800 MB. These times are from bench/main.stet on four cores, with every node a site.

| Network | `new` | `place_sensors(:unknown)` | `locate`, with every node a candidate |
|-|-|-|-|
| A grid of 10,000 nodes | 1.8 s | 3.8 s, for 140 sensors | 1.6 s |
| A tree of 10,000 nodes | 0.9 s | 15 s, for 5,030 sensors | 0.9 s |
| A one-way tree of 10,000 nodes | 0.1 s | 19 s, for 7,491 sensors | 0.04 s |
| A star of 10,000 nodes | 0.9 s | 26 s, for 9,999 sensors | 0.6 s |

On each of the benchmark's shapes, placing sensors among twice the nodes takes up to about five times as long.

## What's proved

**The network**
- It has exactly the sites that you gave. Each travel time is that of the quickest route along your links, and is none exactly when there's no route. That includes one-way links and links that take no time. Everything below is proved for those times.

**Placing sensors**
- A placement is called complete exactly when its sensors hear every node and give each a distinct signature.
- If any permitted site could hear an event, one of the sensors hears it, whether or not the placement is complete. proved.stet says this of routes along your own links.
- The sensors are at permitted sites, and tell apart every pair that all the sites together could. With any one of them gone, the rest would confuse two nodes that they told apart, or miss a node that they heard.
- They're taken from a sequence of picks in which each is the site that tells apart the most remaining pairs, or the best reference when none tells any apart (see NOTES.md). The lowest number wins a tie. Once no pairs remain, a pick is the lowest site that hears a node that's still unheard.
- `unheard` has exactly the nodes that no permitted site could hear, in ascending order.
- Two nodes are listed together exactly when they'd look alike with a sensor at every permitted site. Each group has two or more real nodes in ascending order, no node is listed twice, and the groups are in the order of their first nodes. The same goes for `look_alikes` and the sensors that it's given.

**Locating an event**
- The true origin is never excluded when the readings are within the tolerance, and each candidate could have given all the readings. proved.stet says this of your own links, from `Network.new` through to `locate`. The candidates are in ascending order, with no repeats.
- Exact readings from all of a placement's sensors leave two candidates only if it listed them together, so a complete one leaves no more than one. If it was made for a known start, you have to pass the start.
- Any candidate that readings within the tolerance could leave is also left by the origin's exact travel times to the same sensors, at twice the tolerance. That's what the check above relies on.
- A suggested site is a permitted one that has no reading yet. Its `pairs_told_apart` is exact, and no site is sure to tell apart more.
- If no site is suggested, no readings from the unread sites could keep some candidates and rule out others.

**Every call**
- A call fails exactly when its input has one of the problems that are listed above.
- Every call ends, and none panics, unless `travel_time` is given something that isn't a node or a site.

**Where the proofs stop**
- They don't cover time or memory. Nor do they cover the stack in `place_sensors`, whose one recursion halves a list and so goes about 30 calls deep at most.
- A start time is an Int, so an event that began before the clock's first moment isn't considered.
- A suggested site whose `pairs_told_apart` is 0 may turn out not to help. A second reading at a site is never suggested, though it may help.

**Only tested**
- Which site is suggested among those that are sure to tell apart equally many pairs, and that none is when each unread site would read the same for all the candidates.
- Which redundant sensors are dropped when there's a choice, and the order of those that are kept.
- That the order of links, sites and readings changes neither of those.
- The function `is_pinned_down` above, and that an origin fails it only if some readings really would leave another candidate.
- Which `Problem` a call fails with.
- How long `place_sensors` takes. test/speed.sh limits that on nine shapes of network, with 4,000 nodes.

The tests also compare the answers with slow and plain versions. They use generated networks of up to 30 nodes, with links of any time, a few of 80 sites, and readings and tolerances at the ends of their range.
