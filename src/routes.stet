// The routes that a signal can take, and the search for the quickest ones.

part of locating

// A link, crossed in one direction.
pub data Hop { from: Int, to: Int, time: u32 }

pub spec fn Link.allows(self, hop: Hop) -> Bool {
  is_forward = hop.from == @from and hop.to == @to
  is_backward = hop.from == @to and hop.to == @from
  hop.time == @time and (is_forward or (is_backward and not @is_one_way))
}

pub spec fn is_hop(links: [Link], hop: Hop) -> Bool {
  any link in links { link.allows(hop) }
}

// Whether a signal can get from one node to another by these hops.
pub spec fn is_route(links: [Link], hops: [Hop], from: Int, to: Int) -> Bool {
  first = hops.first() else return from == to
  first.from == from and is_hop(links, first) and is_route(links, hops[1..], first.to, to)
}

// A route for claims, which may have any number of hops.
pub spec data Route { hops: List<Hop> }

pub spec fn Route.time(self) -> Int { @hops.sum(hop => Int(hop.time)) }

pub spec fn has_route(links: [Link], from: Int, to: Int, time: Int) -> Bool {
  any route: Route {
    is_route(links, route.hops, from, to) and route.time() == time
  }
}

// Whether this is the time that the quickest route takes, or is none and there's no route.
pub spec fn is_quickest(links: [Link], from: Int, to: Int, time: TravelTime?) -> Bool {
  opaque
  (if time is some(quickest) { has_route(links, from, to, quickest) }) and every route: Route {
    if is_route(links, route.hops, from, to) { time is some(quickest) and quickest <= route.time() }
  }
}

// The hops that end at each node, so that one search from a site reaches all its origins.
fn incoming_hops(node_count: Size, links: [Link]) -> List<List<Hop>> {
  proved require every link in links { link.is_within(node_count) }
  claim result.size == node_count and lists_hops(links, result)

  var incoming = List.filled(node_count, List<Hop>())
  for link in links {
    incoming[link.to].push(Hop { from: link.from, to: link.to, time: link.time })
    if not link.is_one_way {
      incoming[link.from].push(Hop { from: link.to, to: link.from, time: link.time })
    }
  }

  incoming
}

// A node, and the time of a route from it that hasn't been passed on to its neighbors yet.
type Lead { node: Int, time: Int }

fn is_sooner(a: Lead, b: Lead) -> Bool { a.time < b.time }

// The quickest time from each node to the site, by Dijkstra's algorithm. The graph library has that
// too, but its proof leaves out loops that take no time, and a two-way link of no time is one.
fn times_to(site: Size, incoming: [List<Hop>], links: ProofOnly<List<Link>>) -> List<TableEntry> {
  proved require site < incoming.size <= max_count and lists_hops(links, incoming)
  claim result.size == incoming.size
  claim every origin, entry in result { is_quickest(links, origin, site, TravelTime.of(entry)) }
  claim never panics
  claim terminates

  var times: List<TableEntry> = List.filled(incoming.size, no_route), leads = Heap<Lead>()
  times[site] = 0
  leads.push(Lead { node: site, time: 0 }, is_sooner)
  proof route_of_no_hops(links, site)
  loop {
    // Each time is that of a real route, and has been passed on or is among the leads.
    invariant are_route_times(links, site, times)
    invariant are_bounded(times)
    invariant every lead in leads.items() {
      0 <= lead.node < times.size and times[lead.node] != no_route
    }

    invariant every node in 0..times.size {
      is_passed_on(incoming[node], times) or leads.items().has(Lead { node, time: times[node] })
    }

    decreases slack(times) + leads.size

    lead = leads.pop(is_sooner) else break
    if lead.time != times[lead.node] { continue }
    spec measure = slack(times) + leads.size
    for at, hop in incoming[lead.node] {
      invariant times.size == incoming.size and times[site] == 0 and times[lead.node] == lead.time

      invariant every node in 0..times.size {
        node == lead.node
          or is_passed_on(incoming[node], times)
          or leads.items().has(Lead { node, time: times[node] })
      }

      invariant is_passed_on(incoming[lead.node][..at], times)
      invariant slack(times) + leads.size <= measure

      time = lead.time + hop.time
      if times[hop.from] == no_route or time < times[hop.from] {
        proof route_grows(links, hop, site, lead.time)
        proof stays_bounded(times, hop)
        times[hop.from] = time
        leads.push(Lead { node: hop.from, time }, is_sooner)
      }
    }
  }

  prove every origin, entry in times { is_quickest(links, origin, site, TravelTime.of(entry)) } by {
    settled_time_is_quickest(links, incoming, times, origin, site)
  }

  times
}
