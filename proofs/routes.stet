// Why the search finds the quickest routes. Each time in its table is that of a real route, and
// once no hop can improve any of them, no route is quicker.

part of locating

spec fn lists_hops(links: [Link], incoming: [List<Hop>]) -> Bool {
  (every node, hops in incoming {
    every hop in hops {
      hop.to == node and 0 <= hop.from < incoming.size and is_hop(links, hop)
    }
  })
    and every hop: Hop {
      if is_hop(links, hop) { 0 <= hop.to < incoming.size and incoming[hop.to].has(hop) }
    }
}

spec fn are_route_times(links: [Link], site: Int, times: [TableEntry]) -> Bool {
  every node, time in times { time == no_route or has_route(links, node, site, time) }
}

// None of these hops would improve the time of the node that it comes from.
spec fn is_passed_on(hops: [Hop], times: [TableEntry]) -> Bool {
  every hop in hops {
    0 <= hop.from < times.size
      and 0 <= hop.to < times.size
      and if times[hop.to] != no_route { 0 <= times[hop.from] <= times[hop.to] + hop.time }
  }
}

// Only a node that's newly reached can raise the longest time, and only by one link's.
spec fn are_bounded(times: [TableEntry]) -> Bool {
  every time in times { time <= reached_count(times) * (1 << 32) }
}

spec fn reached_count(times: [TableEntry]) -> Int { times.count(time => time != no_route) }

// How far the times could still fall.
spec fn slack(times: [TableEntry]) -> Int {
  claim result >= 0

  times.sum(time => if time == no_route { Int.max_value() } else { Int(time) })
}

proof fn stays_bounded(times: [TableEntry], hop: Hop) {
  require are_bounded(times), times.size <= max_count
  require 0 <= hop.from < times.size, 0 <= hop.to < times.size, times[hop.to] != no_route
  require times[hop.from] == no_route or times[hop.to] + hop.time < times[hop.from]
  claim times[hop.to] + hop.time <= 1 << 62
  claim are_bounded(times.with_item_at(hop.from, times[hop.to] + hop.time))
}

proof fn route_of_no_hops(links: [Link], site: Int) { claim has_route(links, site, site, 0) }

proof fn route_is_witness(links: [Link], route: Route, from: Int, to: Int) {
  require is_route(links, route.hops, from, to)
  claim has_route(links, from, to, route.time())
}

proof fn route_grows(links: [Link], hop: Hop, site: Int, time: Int) {
  require is_hop(links, hop), has_route(links, hop.to, site, time)
  claim has_route(links, hop.from, site, time + hop.time)

  prove every route: Route {
    if is_route(links, route.hops, hop.to, site) {
      has_route(links, hop.from, site, route.time() + hop.time)
    }
  } by {
    route_is_witness(links, Route { hops: [hop] + route.hops }, hop.from, site)
  }
}

proof fn no_route_is_quicker(
  links: [Link],
  incoming: [List<Hop>],
  times: [TableEntry],
  hops: [Hop],
  from: Int,
  site: Int,
) {
  require lists_hops(links, incoming),
    times.size == incoming.size,
    0 <= site < times.size,
    times[site] == 0
  require every node in 0..times.size { is_passed_on(incoming[node], times) }
  require is_route(links, hops, from, site)
  claim 0 <= from < times.size and 0 <= times[from] <= Route { hops }.time()

  if hops.first() is some(first) {
    no_route_is_quicker(links, incoming, times, hops[1..], first.to, site)
  }
}

proof fn settled_time_is_quickest(
  links: [Link],
  incoming: [List<Hop>],
  times: [TableEntry],
  origin: Int,
  site: Int,
) {
  require lists_hops(links, incoming),
    times.size == incoming.size,
    0 <= site < times.size,
    times[site] == 0
  require every node in 0..times.size { is_passed_on(incoming[node], times) }
  require are_route_times(links, site, times), 0 <= origin < times.size
  claim is_quickest(links, origin, site, TravelTime.of(times[origin]))

  prove every route: Route {
    if is_route(links, route.hops, origin, site) { 0 <= times[origin] <= route.time() }
  } by {
    no_route_is_quicker(links, incoming, times, route.hops, origin, site)
  }
}
