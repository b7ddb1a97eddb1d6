# locating

This Stet package finds where a leak or a fault began in a network, such as a town's water pipes. Such an event sends a signal through the network, and sensors record when it arrives. The package first chooses a few places for the sensors. Later it turns their readings into the places where the event could have begun, and suggests where to measure next.

## Place sensors, and then locate an event

Add the package to your program with `stet add DIR local/locating`, where DIR is this folder. This example is demo/first.stet, and its comments show what it prints.

```stet
import local/locating { Link, Network, Reading }

fn main() {
  // Four nodes are in a row. A sensor may go anywhere but at node 1.
  links = [
    Link { from: 0, to: 1, time: 100 },
    Link { from: 1, to: 2, time: 50 },
    Link { from: 2, to: 3, time: 200 },
  ]

  network = Network.new(4, links, [0, 2, 3])

  // We won't know when an event started.
  placement = network.place_sensors(:unknown)
  Console.print("{placement.sensors} {placement.is_complete}")  // [0, 3] true

  // Later, those two sensors hear something. Each time may be off by up to 5.
  readings = [Reading { site: 0, arrival: :at(7103) }, Reading { site: 3, arrival: :at(7248) }]
  Console.print("{network.locate(readings, 5, none).candidates}")  // [1]
}
```

### Describe the network

`Network.new(node_count, links, sites)` makes a network, whose *nodes* are numbered from 0. A *link* joins two nodes, and says how long a signal takes to cross it. It works both ways, unless it says `is_one_way: true`. The *sites* are the nodes where a sensor is permitted.

Times are whole numbers in one unit of your choice, such as microseconds. A link's time is a u32, and a reading may be any Int.

A signal takes the quickest route. A sensor *hears* its own node, and every node that has a route to it.

### Place the sensors

`place_sensors(start)` chooses the sensors. `start` says whether an event's start time will be `:known` or `:unknown`.

A node's *signature* is what the sensors would read, with no error, for an event there. With an unknown start, only the differences between their times count. Two nodes *look alike* if they have the same signature, and otherwise the sensors *tell them apart*. A placement is *complete* if its sensors hear every node and no two nodes look alike.

The placement has four fields.
- `sensors` lists the chosen sites. None of them can be spared, but a smaller set may exist.
- `is_complete` says whether it's complete. That goes by exact times, so check the sensors against your readings' error, as [shown below](#check-the-sensors-against-your-tolerance).
- `indistinguishable` lists the groups of two or more nodes that would look alike even with a sensor at every site.
- `unheard` lists the nodes that no site could hear. An event there looks like no event at all, so you need a new site for them. Two or more such nodes are also a group in `indistinguishable`.

### Locate the event

`locate(readings, tolerance, started_at)` finds the nodes that fit the readings.
- A reading is `:at` a time, or is `:unreached` if the signal never gets there. If a sensor is broken, or may still hear the signal, leave its reading out.
- The *tolerance* is how early or late a reading may be. Make it cover the error in the links' times too.
- `started_at` is the start time, or `none` if it's unknown. If the readings are travel times, pass 0. A start is an Int, so an event that began before the lowest Int isn't considered.

The answer has two fields.
- `candidates` lists the nodes where the event could have begun.
- `next` suggests a `site` to measure at, and `pairs_told_apart` says how many pairs of candidates a reading there is sure to separate. If `next` is none, the unread sites can't help. A second reading at a site is never suggested, though it may help.

**Cap how many suggestions you follow whose `pairs_told_apart` is 0.** They may help, but they can also run through every site and rule out nothing. demo/main.stet follows the suggestions with no cap, since it has only five sites. To try it, run `stet run demo/main.stet`.

**If an event may be between nodes, use `locate_along_links`.** `locate` only looks at the nodes, so for such an event its answer may be one wrong node, even on another pipe.

## Locate a burst partway along a pipe

`locate_along_links` takes the same input as `locate`, and looks along the links as well as at the nodes. A *position* is a travel time from a link's `from` end, from 1 to one less than the link's time. A *stretch* is a run of positions that all fit the readings. This example is demo/burst.stet.

```stet
import local/locating { Link, Network, Reading }

fn main() {
  links = [
    Link { from: 0, to: 1, time: 100 },
    Link { from: 1, to: 2, time: 50 },
    Link { from: 2, to: 3, time: 200 },
  ]

  metres = [120, 60, 240]  // Each pipe's length.
  network = Network.new(4, links, [0, 2, 3])

  // No node fits these readings.
  readings = [Reading { site: 0, arrival: :at(7230) }, Reading { site: 3, arrival: :at(7120) }]
  location = network.locate_along_links(readings, 5, none)
  Console.print("{location.candidates}")  // []

  for stretch in location.stretches {
    (link, length) = (links[stretch.link], metres[stretch.link])
    near = stretch.first * length / link.time
    far = (stretch.last * length).ceil_div(link.time)

    // Pipe 2: dig from 90 to 102 m past node 2
    Console.print("Pipe {stretch.link}: dig from {near} to {far} m past node {link.from}")
  }

  if location.next is some(next) { Console.print("Measure at {next.site}") }  // Measure at 2
}
```

Each of the `stretches` has its `first` and `last` positions, and a `link`, which is an index into the list that you gave. A link may have several. Its ends are nodes, so look at `candidates` too. If both lists are empty, some reading is outside the tolerance, or the links' times are wrong.

- To turn a position into metres, multiply it by the pipe's length and divide by the link's time. That takes the signal's speed to be the same all along the pipe.
- Positions and start times are whole numbers. Add 1 to the tolerance to cover an event that falls between them.
- `next` is chosen as it is for `locate`, and counts the first and last positions of each stretch as candidates too. It weighs no others, so even if it's none, another reading may shorten a stretch.
- Placing sensors and the check below are only about nodes, so even a complete placement may leave a long stretch.

## Check the sensors against your tolerance

At a tolerance above 0, a complete placement may leave several candidates, even if the readings are exact. In a trial on 400 nodes timed in microseconds, with a known start, one sensor was complete. At a tolerance of 10 ms, it pinned down only 77 of the nodes.

To check your sensors, take each node in turn as the event's origin. Give `locate` its exact travel times as readings, with **twice** your tolerance, since a real reading may be off by the tolerance and a candidate may be that far from it again. The origin passes if it's the only candidate and some sensor hears it. It's then the only candidate for any readings of it within your tolerance. This function is from demo/tolerance.stet.

```stet
import local/locating { Network, Reading, StartTime }

fn is_pinned_down(
  network: Network,
  sensors: [Int],
  start: StartTime,
  tolerance: Int,
  origin: Int,
) -> Bool {
  exact = sensors.map(site => {
    time = network.travel_time(origin, site) else return Reading { site, arrival: :unreached }
    Reading { site, arrival: :at(time) }
  })

  started_at: Int? = if start is :known { 0 } else { none }
  network.locate(exact, 2 * tolerance, started_at).candidates == [origin]
    and exact.any(reading => reading.arrival is :at(_))
}
```

If an origin fails, add a sensor and check again.
- **If no sensor hears it,** add one at a site for which `travel_time(origin, site)` isn't none. Don't wait for `next` to suggest that site, since it only tells candidates apart. If there's no such site, the node is `unheard`, and a smaller tolerance won't help.
- **Otherwise** try the `next` site that the same call suggests. If the origin fails even with `network.sites` as the sensors, you need a new site or a smaller tolerance.

## Build on the sensors that are already installed

`place_more_sensors(installed, start)` adds new sensors to those that you have, and leaves out any of yours that can then be spared. You may list yours in any order, and a repeat counts once. This example is demo/installed.stet.

```stet
import local/locating { Link, Network }

fn main() {
  links = [
    Link { from: 0, to: 1, time: 100 },
    Link { from: 1, to: 2, time: 50 },
    Link { from: 2, to: 3, time: 200 },
  ]

  network = Network.new(4, links, [0, 2, 3])

  installed = [2, 3]
  placement = network.place_more_sensors(installed, :unknown)
  Console.print("{placement.sensors} {placement.is_complete}")  // [3, 0] true

  new_sites = placement.sensors.filter(site => not installed.has(site))
  Console.print("New sites: {new_sites}")  // New sites: [0]

  left_out = installed.filter(site => not placement.sensors.has(site))
  Console.print("Left out: {left_out}")  // Left out: [2]
}
```

The installed sensors that are kept come first, in ascending order, and then the new ones in the order in which they were picked. New sensors that can be spared are dropped first. Then the installed ones are taken in ascending order, and each is left out if the rest can do without it.

- A sensor that's left out could be moved to a new site. But it may still help at your tolerance, so run the check above before you take it away.
- Rarely, this call asks for more new sites than `place_sensors` would. If new sites are costly, compare the two.

## Other calls, and what's refused

- `look_alikes(sensors, start)` gives the groups of nodes that look alike to sensors of your own choice.
- `travel_time(origin, site)` gives the quickest time, or none if there's no route. It panics unless `origin` is a node and `is_site(site)`.

The other calls refuse bad input by failing with a `Problem`. If several numbers are bad, it names the lowest.
- `Network.new` fails with `:no_such_node` if a link or a site names a node that doesn't exist. Otherwise it fails with `:too_large` if there are more than 2^30 nodes or link directions.
- Both ways to locate first refuse a `:negative_tolerance`.
- A sensor or a reading that isn't at a permitted site is refused with `:not_a_site`.

## Size and speed

A network keeps 8 bytes for each pair of a node and a site, so 10,000 of each take 800 MB. These times are from bench/main.stet on four cores, with every node a site.

| Network of 10,000 nodes | `new` | `place_sensors(:unknown)` | `locate`, with every node a candidate |
|-|-|-|-|
| A grid | 1.5 s | 2.1 s, for 140 sensors | 1.4 s |
| A tree | 0.8 s | 4.2 s, for 5,030 sensors | 0.8 s |
| A one-way tree | 0.1 s | 5.0 s, for 7,491 sensors | 0.03 s |
| A star | 0.8 s | 6.4 s, for 9,999 sensors | 0.6 s |

- On each of the benchmark's shapes, placing sensors among twice the nodes takes up to about five times as long.
- On a ring main or a town of 20,000 nodes with many branches, placing takes 3 to 6 s if the branches have 6 nodes or more. Shorter ones need many more sensors, up to 14,001, and branches of one or two nodes take 10 to 17 s.
- `place_more_sensors` takes about as long as `place_sensors`, and less when the installed sensors do much of the job. Its slowest case in bench/ takes about one and a half times as long.
- The time and memory of `locate_along_links` don't grow with the links' times. On that grid it takes 2 ms with 140 readings of one burst and a tight tolerance, and 9 s with no readings, when every place fits. It panics if it finds more than 2^30 candidate nodes and ends of stretches, which would fill 40 GB.

## What's proved

Stet's prover has checked these for every input.

**The network** has exactly the links and sites that you gave. Each travel time is that of the quickest route along your links, and is none exactly when there's no route. Everything below is proved for those times.

**A placement,** whichever call made it, follows the rules in src/placement_rules.stet.
- It's called complete exactly when its sensors hear every node and no two look alike.
- Its sensors are at permitted sites. They hear every node, and tell apart every pair, that all the sites together could. With any one of them gone, they wouldn't.
- `unheard` and `indistinguishable` have exactly the nodes and groups that are described above, in ascending order and with no repeats. So does the answer of `look_alikes`.
- Each new sensor comes from a search that starts with all the installed ones. It always takes the site that tells apart the most remaining pairs, and the lowest in a tie. If no one site tells any apart, it takes the best site to measure the others' times against (see NOTES.md). Once no pairs remain, it takes the lowest site that hears a node that's still unheard.
- The installed sensors that are kept come first, in ascending order. Neither their order nor their repeats change the placement.
- Each new sensor would be needed even if every installed one were kept, so there are none if those already do the whole job.
- With nothing installed, the two calls give the same placement.

**Locating an event** never leaves out its true place, if that's a node or a whole position that the call looks at and the readings are within the tolerance.
- A node is a candidate, or a position is in a stretch, exactly when an event there could have given all the readings. Both calls give the same candidates, in ascending order and with no repeats.
- Each stretch is on a real link, and is as long as it can be. They're in order of link and then of position.
- At a tolerance of 0, readings from all of a placement's sensors leave two candidates only if it listed them together, so a complete placement leaves one at most. If it was made for a known start, you have to pass the start.
- A suggested site is a permitted one that has no reading yet. Its `pairs_told_apart` is exact, and no site is sure to tell apart more. If none is suggested, no readings from the unread sites could keep some candidates and rule out others.

**The tolerance check** passes a node only if a sensor hears it. Its method misses no rival: any candidate that's left by readings within the tolerance is also left by the origin's exact times to the same sensors, at twice the tolerance.

**Every call** ends, and fails exactly as described above. None panics, except where this page says so of `travel_time` and `locate_along_links`. The proofs don't cover time, memory, or the stack in placing sensors, whose one recursion goes about 30 calls deep at most.

## What's only tested

The tests compare the answers with slow and plain versions. They use generated networks of up to 30 nodes with links of any time, a few networks of 80 sites, and readings and tolerances at the ends of their range. Stretches are compared with networks whose links are split by real nodes. Only the tests check these points.
- They check which site is suggested in a tie, and that none is when each unread site would read the same for all the candidates.
- They check which sensors are dropped when there's a choice, and the order of the new ones that are kept.
- The order of links, sites and readings changes none of that. Reordering links only renumbers their stretches, and turning a two-way link round only mirrors them and leaves the suggestion alone.
- Adding 1 to the tolerance covers an event between whole numbers.
- `is_pinned_down` gives `locate` the right readings, and fails a heard origin only if some readings really would leave another candidate.

test/speed.sh limits how long the calls take.
- It times `place_sensors` on nine shapes of network, with 4,000 nodes.
- On ring mains and towns of 5,000 nodes, it limits `place_sensors` with branches of 6 to 357 nodes to twice the time for branches of 10. It limits `place_more_sensors`, with one sensor installed, to twice the time from nothing.
- It times `locate_along_links` on a grid of 4,000 nodes, with short links and with links that take billions.

The scripts in slow/ are run by hand. They make the same checks on mains and towns of 20,000 nodes and on a grid of 10,000, and limit `place_more_sensors` on the nine shapes.
