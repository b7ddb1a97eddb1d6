// Rules about several calls together, in terms of the links and sites that the user supplied.
import ./locating {
  Link, Network, Place, Placement, Problem, Reading, Route, StartTime, TravelTime, is_in_stretch,
  is_quickest, is_route, is_subset, may_be,
}

// Whether an event at this origin and start time could have given the reading, by these links.
pub spec fn could_give(
  links: [Link],
  origin: Int,
  start: Int,
  reading: Reading,
  tolerance: Int,
) -> Bool {
  match reading.arrival {
    :at(time) => any travel: TravelTime {
      is_quickest(links, origin, reading.site, travel)
        and -tolerance <= time - (start + travel) <= tolerance
    }
    :unreached => is_quickest(links, origin, reading.site, none)
  }
}

// The true origin is never excluded, and each candidate could be the true origin.
pub proof fn candidates_fit_the_links(
  node_count: Size,
  links: [Link],
  sites: [Int],
  readings: [Reading],
  tolerance: Int,
  started_at: Int?,
  origin: Int,
) {
  require 0 <= origin < node_count
  claim if Network.new(node_count, links, sites) returns network {
    if network.locate(readings, tolerance, started_at) returns location {
      location.candidates.has(origin) == any start: Int {
        may_be(start, started_at)
          and every reading in readings { could_give(links, origin, start, reading, tolerance) }
      }
    }
  }

  if Network.new(node_count, links, sites) returns network {
    if network.locate(readings, tolerance, started_at) returns _ {
      prove every start: Int {
        network.explains(readings, tolerance, :node(origin), start)
          == every reading in readings { could_give(links, origin, start, reading, tolerance) }
      }
    }
  }
}

// Whether a signal from this position on the link can get to the site within this time, by running
// on to the link's `to` end or back to its `from` end, and then taking any route.
pub spec fn arrives_by(links: [Link], link: Link, position: Int, site: Int, time: Int) -> Bool {
  has_route_within(links, link.to, site, time - (link.time - position))
    or (not link.is_one_way and has_route_within(links, link.from, site, time - position))
}

pub spec fn has_route_within(links: [Link], from: Int, to: Int, time: Int) -> Bool {
  any route: Route {
    is_route(links, route.hops, from, to) and route.time() <= time
  }
}

// The same as could_give, for an event at a position on a link. No route gets the signal there
// sooner than the tolerance allows, and some route gets it there soon enough.
pub spec fn could_give_along(
  links: [Link],
  link: Link,
  position: Int,
  start: Int,
  reading: Reading,
  tolerance: Int,
) -> Bool {
  match reading.arrival {
    :at(time) => arrives_by(links, link, position, reading.site, time + tolerance - start)
      and not arrives_by(links, link, position, reading.site, time - tolerance - start - 1)
    :unreached => not reaches_any(links, link.to, [reading.site])
      and (link.is_one_way or not reaches_any(links, link.from, [reading.site]))
  }
}

// The true position is never left out, and each one in a stretch could be the true position.
pub proof fn stretches_fit_the_links(
  node_count: Size,
  links: [Link],
  sites: [Int],
  readings: [Reading],
  tolerance: Int,
  started_at: Int?,
  link: Int,
  position: Int,
) {
  require 0 <= link < links.size, 0 < position < links[link].time
  claim if Network.new(node_count, links, sites) returns network {
    if network.locate_along_links(readings, tolerance, started_at) returns location {
      is_in_stretch(location.stretches, link, position) == any start: Int {
        may_be(start, started_at) and every reading in readings {
          could_give_along(links, links[link], position, start, reading, tolerance)
        }
      }
    }
  }

  if Network.new(node_count, links, sites) returns network {
    if network.locate_along_links(readings, tolerance, started_at) returns _ {
      prove every start: Int {
        every reading in readings {
          network.explains([reading], tolerance, :along(link, position), start)
            == could_give_along(links, links[link], position, start, reading, tolerance)
        }
      } by {
        routes_give_the_time(network, link, position, start, reading, tolerance)
      }

      prove every start: Int {
        network.explains(readings, tolerance, :along(link, position), start)
          == every reading in readings {
            could_give_along(links, links[link], position, start, reading, tolerance)
          }
      }
    }
  }
}

proof fn routes_give_the_time(
  network: Network,
  link: Int,
  position: Int,
  start: Int,
  reading: Reading,
  tolerance: Int,
) {
  require network.is_place(:along(link, position))
  require every end in [network.links[link].from, network.links[link].to] {
    is_quickest(network.links, end, reading.site, network.time(end, reading.site))
  }

  claim network.explains([reading], tolerance, :along(link, position), start)
    == could_give_along(network.links, network.links[link], position, start, reading, tolerance)
}

// Looking along the links finds the same nodes.
pub proof fn both_calls_find_the_same_nodes(
  network: Network,
  readings: [Reading],
  tolerance: Int,
  started_at: Int?,
) {
  claim if network.locate(readings, tolerance, started_at) returns location {
    if network.locate_along_links(readings, tolerance, started_at) returns along_links {
      along_links.candidates == location.candidates
    }
  }
}

// When a site is sure to tell two places apart, no reading there leaves both as candidates.
pub proof fn sure_pair_is_told_apart(
  network: Network,
  readings: [Reading],
  extra: Reading,
  tolerance: Int,
  started_at: Int?,
  a: Place,
  b: Place,
) {
  require not network.may_read_alike(readings, tolerance, started_at, extra.site, a, b)
  claim not (network.is_candidate(readings + [extra], tolerance, started_at, a)
    and network.is_candidate(readings + [extra], tolerance, started_at, b))
}

// Makes either of the two calls, so that a rule about placements is stated once for both.
// `installed` is none for a placement from nothing.
pub fn place_either_way(network: Network, installed: List<Int>?, start: StartTime) -> Placement
    fails Problem {
  sensors = installed else return network.place_sensors(start)
  network.place_more_sensors(sensors, start)
}

// Whether the sensors miss an event here only if none of the user's sites could have heard it, and
// never if the placement is complete.
pub spec fn is_not_missed(links: [Link], sites: [Int], placement: Placement, origin: Int) -> Bool {
  if placement.is_complete or reaches_any(links, origin, sites) {
    reaches_any(links, origin, placement.sensors)
  }
}

pub proof fn no_event_is_missed(
  node_count: Size,
  links: [Link],
  sites: [Int],
  installed: List<Int>?,
  start: StartTime,
  origin: Int,
) {
  require 0 <= origin < node_count
  claim if Network.new(node_count, links, sites) returns network {
    if place_either_way(network, installed, start) returns placement {
      is_not_missed(links, sites, placement, origin)
    }
  }

  // A placement hears all that the sites could, and that's all that this takes.
  if Network.new(node_count, links, sites) returns network {
    if place_either_way(network, installed, start) returns placement {
      hearing_enough_misses_nothing(network, links, sites, placement, origin)
    }
  }
}

proof fn hearing_enough_misses_nothing(
  network: Network,
  links: [Link],
  sites: [Int],
  placement: Placement,
  origin: Int,
) {
  require 0 <= origin < network.node_count, network.is_built_from(network.node_count, links, sites)
  require is_subset(placement.sensors, network.sites), network.hear_enough(placement.sensors)
  require if placement.is_complete { network.is_heard(placement.sensors, origin) }
  claim is_not_missed(links, sites, placement, origin)

  // The placement's claims are about travel times, and this one is about the user's links.
  heard_means_a_route(network, links, origin, network.sites)

  // That goes for the sensors as well as for the sites.
  heard_means_a_route(network, links, origin, placement.sensors)
}

proof fn heard_means_a_route(network: Network, links: [Link], origin: Int, sensors: [Int]) {
  require every s in sensors { is_quickest(links, origin, s, network.time(origin, s)) }
  claim network.is_heard(sensors, origin) == reaches_any(links, origin, sensors)
}

// Whether a signal can get from the origin to one of these nodes, by these links.
pub spec fn reaches_any(links: [Link], origin: Int, nodes: [Int]) -> Bool {
  any node in nodes {
    any route: Route { is_route(links, route.hops, origin, node) }
  }
}

// With nothing installed, the placement is the one that starts from nothing.
pub proof fn nothing_installed_changes_nothing(network: Network, start: StartTime) {
  claim if network.place_sensors(start) returns placement {
    if network.place_more_sensors([], start) returns more { more == placement }
  }
}

// Neither the order of the installed sites nor their repeats change the placement.
pub proof fn installed_order_is_ignored(
  network: Network,
  one: [Int],
  other: [Int],
  start: StartTime,
) {
  require is_subset(one, other), is_subset(other, one)
  claim if network.place_more_sensors(one, start) returns placement {
    if network.place_more_sensors(other, start) returns same { same == placement }
  }

  same_members_sorted(one.sorted().deduped(), other.sorted().deduped(), (a, b) => a < b)
}

// Whether readings from all of a placement's sensors left both nodes as candidates only if it
// listed them together. So if it's complete, they leave no more than one.
pub spec fn only_listed_rivals_remain(
  placement: Placement,
  readings: [Reading],
  candidates: [Int],
  a: Int,
  b: Int,
) -> Bool {
  if (every sensor in placement.sensors {
    any reading in readings { reading.site == sensor }
  })
      and candidates.has(a)
      and candidates.has(b) {
    not placement.is_complete
      and any group in placement.indistinguishable { group.has(a) and group.has(b) }
  }
}

// That holds of exact readings.
pub proof fn placement_finds_the_origin(
  network: Network,
  installed: List<Int>?,
  start: StartTime,
  readings: [Reading],
  started_at: Int?,
  a: Int,
  b: Int,
) {
  require start is :unknown or started_at is not none
  require b < a
  claim if place_either_way(network, installed, start) returns placement {
    if network.locate(readings, 0, started_at) returns location {
      only_listed_rivals_remain(placement, readings, location.candidates, a, b)
    }
  }

  if place_either_way(network, installed, start) returns placement {
    exact_candidates_look_alike(network, placement.sensors, start, readings, started_at, a, b)
  }
}

proof fn exact_candidates_look_alike(
  network: Network,
  sensors: [Int],
  start: StartTime,
  readings: [Reading],
  started_at: Int?,
  a: Int,
  b: Int,
) {
  require start is :unknown or started_at is not none
  claim if (every sensor in sensors {
    any reading in readings { reading.site == sensor }
  })
      and network.is_candidate(readings, 0, started_at, :node(a))
      and network.is_candidate(readings, 0, started_at, :node(b)) {
    network.look_alike(sensors, start, a, b)
  }
}

// README.md's way to check sensors against a tolerance. Whatever is a candidate after readings
// within the tolerance is also one after the origin's `exact` travel times, at twice the tolerance.
pub proof fn twice_the_tolerance_finds_every_rival(
  network: Network,
  exact: [Reading],
  readings: [Reading],
  tolerance: Int,
  started_at: Int?,
  origin: Int,
  began: Int,
  rival: Int,
) {
  require 0 <= tolerance <= Int.max_value() / 2, may_be(began, started_at)
  require network.explains(exact, 0, :node(origin), 0),
    network.explains(readings, tolerance, :node(origin), began)
  require every one in exact {
    any reading in readings { reading.site == one.site }
  }

  claim if network.locate(readings, tolerance, started_at) returns location {
    if network.locate(exact, 2 * tolerance, started_at.map(_ => 0)) returns check {
      if location.candidates.has(rival) { check.candidates.has(rival) }
    }
  }

  // No route takes more than 2^62, so a rival's start needn't be further than that from 0.
  prove every start: Int {
    if network.explains(readings, tolerance, :node(rival), start) {
      network.explains(
        exact,
        2 * tolerance,
        :node(rival),
        max(-(1 << 62), min(start - began, 1 << 62)),
      )
    }
  }
}
