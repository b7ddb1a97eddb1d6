# locating

A Stet package for finding where a leak or a fault began. Give it a network's travel times and the places where a sensor is permitted. It chooses a few sensors whose distances identify every node, and later turns their readings into the candidate origins, at the nodes or along the pipes, and the best extra place to measure.

Add it to your program with `stet add DIR local/locating`, where DIR is this folder.

```stet
import local/locating { Link, Network, Reading }

fn main() {
  // Four nodes in a row. A sensor may go anywhere but at node 1.
  links = [
    Link { from: 0, to: 1, time: 100 },
    Link { from: 1, to: 2, time: 50 },
    Link { from: 2, to: 3, time: 200 },
  ]

  network = Network.new(4, links, [0, 2, 3])

  // We won't know when an event started.
  placement = network.place_sensors(:unknown)
  Console.print("{placement.sensors} {placement.is_complete}")  // [0, 3] true

  // Each arrival time may be off by up to 5.
  readings = [Reading { site: 0, arrival: :at(7103) }, Reading { site: 3, arrival: :at(7248) }]
  Console.print("{network.locate(readings, 5, none).candidates}")  // [1]
}
```

**If a burst may be between nodes, use `locate_along_links`.** `locate` only looks at the nodes, so for such a burst its answer may be one wrong node, even on another pipe.

demo/main.stet is a longer example, which follows the suggestions for extra readings. Build it with `stet build demo/main.stet -o tmp/demo`, and run `tmp/demo`.

**Cap how many suggestions you follow whose `pairs_told_apart` is 0.** Such a site may help, but it isn't sure to tell any pair apart. If you measure at `next` until it's none, as the demo does on its five sites, those suggestions can run through every site and rule out nothing.

## Calls

| Call | What it gives |
|-|-|
| `Network.new(node_count, links, sites)` | A network. A link works both ways, unless it says `is_one_way: true`. |
| `place_sensors(start)` | The `sensors`, whether the placement `is_complete`, the groups of nodes that are `indistinguishable` by any permitted sensors, and the nodes that are `unheard` at every permitted site. `start` says whether an event's start time will be `:known` or `:unknown`. |
| `place_more_sensors(installed, start)` | The same four parts, for a network that has sensors at the `installed` sites already. See below. |
| `look_alikes(sensors, start)` | The groups of nodes that sensors of your own choice can't tell apart. |
| `locate(readings, tolerance, started_at)` | The `candidates`, and the `next` site to measure. If that's none, the unread sites can't help. `started_at` is the start time, or `none` if it's unknown. If the readings are travel times, pass 0. |
| `locate_along_links(readings, tolerance, started_at)` | The same `candidates`, the `stretches` of links that fit too, and the `next` site to measure. See below. |
| `travel_time(origin, site)` | The quickest time, or none if there's no route. It panics unless `origin` is a node and `is_site(site)`. |

The other calls fail with a `Problem` for a node that doesn't exist, a sensor that isn't at a permitted site, a negative tolerance, or more than 2^30 nodes or link directions. If several numbers are bad, it names the lowest. A negative tolerance is refused before any reading is, and a missing node before the size.

- Nodes are numbered from 0. Times are whole numbers in one unit of your choice, such as microseconds. A link's time is a u32, and a reading may be any Int.
- A sensor hears a node if there's a route from the node to the sensor, and it hears its own node. A placement is complete if its sensors hear every node and give each a distinct signature.
- An event at an `unheard` node looks like no event at all, so that list says where you need a new site. Two or more such nodes are also a group in `indistinguishable`.
- A reading of `:unreached` says that the signal never gets there. If a sensor is broken, or may still hear it, leave its reading out.
- `locate` only looks at the nodes. If `locate_along_links` finds nothing either, some reading is outside the tolerance, or the travel times are wrong. Make the tolerance cover the error in both.
- None of a placement's sensors can be spared, but a smaller set may exist.

## Build on the sensors that are already installed

`place_more_sensors` adds new sensors to fill the gaps between those that you have, and leaves out any of yours that can then be spared. This is demo/installed.stet.

```stet
import local/locating { Link, Network }

fn main() {
  links = [
    Link { from: 0, to: 1, time: 100 },
    Link { from: 1, to: 2, time: 50 },
    Link { from: 2, to: 3, time: 200 },
  ]

  network = Network.new(4, links, [0, 2, 3])

  installed = [2, 3]
  placement = network.place_more_sensors(installed, :unknown)
  Console.print("{placement.sensors} {placement.is_complete}")  // [3, 0] true

  new_sites = placement.sensors.filter(site => not installed.has(site))
  Console.print("New sites: {new_sites}")  // New sites: [0]

  left_out = installed.filter(site => not placement.sensors.has(site))
  Console.print("Left out: {left_out}")  // Left out: [2]
}
```

- The installed sensors that are kept come first, in ascending order, and then the new ones in the order in which they were picked. You may give them in any order, and a site that's given twice counts once.
- Redundant new picks are dropped first. Then the installed sensors are taken in ascending order, and each is left out if those still kept make it redundant. One that's left out could be moved to a new site, but redundancy goes by exact times, so run the tolerance check below before you take it away.
- If the installed sensors already hear and tell apart all that the permitted sites could, no site is new.
- Rarely, building on installed sensors asks for more new sites than a fresh placement would. If new sites are costly, compare it with `place_sensors`.
- An installed sensor has to be at a permitted site, or the call fails with `:not_a_site`.

## Locate a burst partway along a pipe

`locate_along_links` takes the same input as `locate`, and looks along the links as well as at the nodes. This is demo/burst.stet.

```stet
import local/locating { Link, Network, Reading }

fn main() {
  links = [
    Link { from: 0, to: 1, time: 100 },
    Link { from: 1, to: 2, time: 50 },
    Link { from: 2, to: 3, time: 200 },
  ]

  metres = [120, 60, 240]  // Each pipe's length.
  network = Network.new(4, links, [0, 2, 3])

  // No node fits these readings.
  readings = [Reading { site: 0, arrival: :at(7230) }, Reading { site: 3, arrival: :at(7120) }]
  location = network.locate_along_links(readings, 5, none)
  Console.print("{location.candidates}")  // []

  for stretch in location.stretches {
    (link, length) = (links[stretch.link], metres[stretch.link])
    near = stretch.first * length / link.time
    far = (stretch.last * length).ceil_div(link.time)

    // Pipe 2: dig from 90 to 102 m past node 2
    Console.print("Pipe {stretch.link}: dig from {near} to {far} m past node {link.from}")
  }

  if location.next is some(next) { Console.print("Measure at {next.site}") }  // Measure at 2
}
```

- A stretch has a `link`, which is an index into the list that you gave, and the `first` and `last` of a run of positions that all fit. Each is as long as it can be, and they're in order of link and then of position. A link may have several.
- A position is the travel time from the link's `from` end, from 1 to one less than the link's time. The ends are nodes, so look at `candidates` too.
- **To turn a position into metres** from the `from` end, multiply it by the pipe's length and divide by the link's time. That takes the signal's speed to be the same all along the pipe.
- `next` is chosen as it is for `locate`. Its candidates are the candidate nodes, and the first and last positions of each stretch.

It has these limits.
- Positions and start times are whole numbers. Adding 1 to the tolerance covers an event that falls between them.
- Placing sensors is still about nodes, so a complete placement may leave a long stretch. The check in the next section is about nodes too.
- The suggestion weighs only the ends of a stretch. So even if `next` is none, another reading may shorten one.

## Check a placement against your tolerance

A placement compares exact times, so "complete" can mislead. With a known start and a fine unit of time, one sensor can be complete, just because no two nodes have quite the same time to it. In a trial on 400 nodes timed in microseconds, one such sensor pinned down only 77 origins at a tolerance of 10 ms.

To check your sensors, take each node in turn as the origin. Give `locate` its exact travel times as readings, with **twice** your tolerance, since a real reading may be off by the tolerance and a candidate may be that far from it again. If the origin is the only candidate, it will be for any readings within your tolerance. A sensor also has to hear it, or a burst there would look like no burst at all. This is demo/tolerance.stet.

```stet
import local/locating { Network, Reading, StartTime }

fn is_pinned_down(
  network: Network,
  sensors: [Int],
  start: StartTime,
  tolerance: Int,
  origin: Int,
) -> Bool {
  exact = sensors.map(site => {
    time = network.travel_time(origin, site) else return Reading { site, arrival: :unreached }
    Reading { site, arrival: :at(time) }
  })

  started_at: Int? = if start is :known { 0 } else { none }
  network.locate(exact, 2 * tolerance, started_at).candidates == [origin]
    and exact.any(reading => reading.arrival is :at(_))
}
```

If an origin fails, add a sensor and check again.
- **If no sensor hears it,** add one at a site for which `travel_time(origin, site)` isn't none. Don't wait for `next` to suggest that site, since it only tells candidates apart. If there's no such site, a placement lists the node as `unheard`, and you need a new site that its signal reaches. A smaller tolerance won't help.
- **Otherwise** try the `next` site that the same call suggests. If it fails even with `network.sites` as the sensors, you need a new site or a smaller tolerance.

## Size and speed

A network keeps 8 bytes for each pair of a node and a site, so 10,000 of each take 800 MB. These times are from bench/main.stet on four cores, with every node a site.

| Network | `new` | `place_sensors(:unknown)` | `locate`, with every node a candidate |
|-|-|-|-|
| A grid of 10,000 nodes | 1.5 s | 2.1 s, for 140 sensors | 1.4 s |
| A tree of 10,000 nodes | 0.8 s | 4.2 s, for 5,030 sensors | 0.8 s |
| A one-way tree of 10,000 nodes | 0.1 s | 5.0 s, for 7,491 sensors | 0.03 s |
| A star of 10,000 nodes | 0.8 s | 6.4 s, for 9,999 sensors | 0.6 s |

The time and memory that `locate_along_links` takes don't grow with the links' times. On that grid it takes 2 ms with 140 readings of one burst and a tight tolerance. With no readings, when every place fits, it takes 9 s, which is about six times as long as `locate`.

`place_more_sensors` takes about as long as `place_sensors`, and less when the installed sensors do much of the job. The slowest case in bench/ takes about one and a half times as long.

On a ring main or a town of 20,000 nodes with many branches, placing takes 3 to 6 s if the branches have 6 nodes or more. Shorter ones need many more sensors, and take up to 17 s, for 14,001 sensors on branches of one node.

On each of the benchmark's shapes, placing sensors among twice the nodes takes up to about five times as long.

## What's proved

A node's *signature* is what the sensors would read, with no error, for an event there. With an unknown start, only the differences between their times count. Two nodes *look alike* if they have the same signature.

**The network**
- It has exactly the links and sites that you gave. Each travel time is that of the quickest route along your links, and is none exactly when there's no route. That includes one-way links and links that take no time. Everything below is proved for those times.

**Placing sensors from nothing**
- A placement is called complete exactly when its sensors hear every node and give each a distinct signature.
- If any permitted site could hear an event, one of the sensors hears it, whether or not the placement is complete.
- The sensors are at permitted sites, and tell apart every pair that all the sites together could. With any one of them gone, the rest would confuse two nodes that they told apart, or miss a node that they heard.
- Each sensor was picked by a search that always takes the site that tells apart the most remaining pairs, and the lowest number in a tie. If no one site tells any apart, it takes the best site to measure the others' times against (see NOTES.md). Once no pairs remain, it takes the lowest site that hears a node that's still unheard.
- `unheard` has exactly the nodes that no permitted site could hear, in ascending order.
- Two nodes are listed together exactly when they'd look alike with a sensor at every permitted site. Each group has two or more real nodes in ascending order, no node is listed twice, and the groups are in the order of their first nodes. The same goes for `look_alikes` and the sensors that it's given.

**Building on installed sensors**
- The sensors begin with the installed ones that are kept, in ascending order and once each.
- All the rules for placing from nothing hold for the kept and the new sensors together, so none of either kind can be spared. The search starts with all the installed ones already picked.
- Each new sensor would be needed even if every installed one were kept.
- If the installed sensors already hear and tell apart all that the permitted sites could, there are no new ones.
- With nothing installed, the placement is exactly that of `place_sensors`.
- Neither the order of the installed sites nor their repeats change the placement.

**Locating an event**
- If the event was at a node and the readings are within the tolerance, that node is a candidate. Each candidate could have given all the readings. The candidates are in ascending order, with no repeats.
- **At a tolerance of 0**, readings from all of a placement's sensors leave two candidates only if it listed them together. So a complete placement leaves one at most. That goes for both ways to place them. If it was made for a known start, you have to pass the start.
- A node passes the tolerance check above only if one of the sensors hears it.
- That check misses no rival. If readings of an event at a node are within the tolerance and leave some candidate, so do that node's exact travel times to the same sensors, at twice the tolerance.
- A suggested site is a permitted one that has no reading yet. Its `pairs_told_apart` is exact, and no site is sure to tell apart more.
- If no site is suggested, no readings from the unread sites could keep some candidates and rule out others.

**Locating along links**
- A whole-number position is in a stretch exactly when an event there could have given all the readings. So the true position is never left out when they're within the tolerance.
- The stretches are in order, each is on a real link and between its ends, and no two on one link touch.
- The candidate nodes are the same as `locate`'s.
- What's said above of a suggestion, or the lack of one, holds with the candidate nodes and the ends of the stretches as the candidates.

**Every call**
- A call fails exactly when its input has one of the problems that are listed above, and with the `Problem` that's given there. So the order of its input doesn't change a refusal.
- Every call ends, and none panics, unless `travel_time` is given something that isn't a node or a site, or `locate_along_links` finds more than 2^30 candidate nodes and ends of stretches, which would fill 40 GB.

**Where the proofs stop**
- "Complete" is about nodes and exact times. At a tolerance above 0, even exact readings may leave several candidates.
- For an event partway along a link, `locate` may give a single wrong node. Use `locate_along_links` if that can happen.
- The proofs don't cover time or memory. Nor do they cover the stack in placing sensors, whose one recursion halves a list and so goes about 30 calls deep at most.
- A start time is an Int, so an event that began before the clock's first moment isn't considered.
- A suggested site whose `pairs_told_apart` is 0 may turn out not to help. A second reading at a site is never suggested, though it may help.

**Only tested**
- Which site is suggested among those that are sure to tell apart equally many pairs, and that none is when each unread site would read the same for all the candidates.
- Which redundant sensors are dropped when there's a choice, and the order of the new ones that are kept.
- That the order of links, sites and readings changes neither of those.
- That reordering links only renumbers their stretches, that turning a two-way link round only mirrors them, and that neither changes the suggestion.
- That adding 1 to the tolerance covers an event between whole numbers.
- That the function `is_pinned_down` above gives `locate` the right readings, and that a heard origin fails it only if some readings really would leave another candidate.
- How long `place_sensors` takes. test/speed.sh limits that on nine shapes of network, with 4,000 nodes. On ring mains and towns of 5,000 nodes, it limits branches of 6 to 357 nodes to twice the time of branches of 10.
- How long `place_more_sensors` takes. The same script limits it to twice the time from nothing on those mains and towns, with one sensor installed.
- How long `locate_along_links` takes. The same script limits that on a grid of 4,000 nodes, with short links and with links that take billions.

The scripts in slow/ are run by hand. They make the same checks on mains and towns of 20,000 nodes and on a grid of 10,000, and limit `place_more_sensors` on the nine shapes.

The tests also compare the answers with slow and plain versions. They use generated networks of up to 30 nodes, with links of any time, a few of 80 sites, and readings and tolerances at the ends of their range. Stretches are compared with networks whose links are split by real nodes.
