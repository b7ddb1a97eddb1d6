// Where an event can start, and how long its signal takes from there.

part of locating

// `along` holds a link's index in the network's list, and a position on that link. A position is
// the travel time from the link's `from` end, and is strictly between its two ends.
pub type Place = node(Int) | along(Int, Int)

pub spec fn Network.is_place(self, place: Place) -> Bool {
  match place {
    :node(node) => 0 <= node < @node_count
    :along(link, position) => 0 <= link < @links.size and 0 < position < @links[link].time
  }
}

pub spec fn node_places(nodes: [Int]) -> List<Place> { nodes.map(node => Place.node(node)) }

// How long a signal takes by the quickest route, or none if it never gets there.
fn Network.travel_time_from(self, origin: Place, site: Int) -> Int? {
  proved require @is_place(origin), @sites.has(site)
  claim result == @time_from(origin, site)

  match origin {
    :node(node) => @travel_time(node, site)
    :along(index, position) => {
      link = @links[index]
      (by_from, by_to) = @onward_times(link, site)
      back = by_from.map(rest => position + rest)
      forward = by_to.map(rest => link.time - position + rest)
      if back is some(one) and forward is some(other) { min(one, other) } else { back else forward }
    }
  }
}

// How long a signal from partway along the link still takes to the site, once it has left by the
// `from` end and by the `to` end. Each is none if it can't get there that way.
fn Network.onward_times(self, link: Link, site: Int) -> (TravelTime?, TravelTime?) {
  proved require link.is_within(@node_count), @sites.has(site)

  (if link.is_one_way { none } else { @travel_time(link.from, site) }, @travel_time(link.to, site))
}

// The same as travel_time_from, for claims, which need an answer for any place and any number.
pub spec fn Network.time_from(self, origin: Place, site: Int) -> Int? {
  match origin {
    :node(node) => @time(node, site)
    :along(index, position) => {
      if not @is_place(origin) { return none }
      link = @links[index]
      by_from = if link.is_one_way { none } else { @time(link.from, site) }
      match (by_from, @time(link.to, site)) {
        (some(back), some(forward)) => min(position + back, link.time - position + forward)
        (some(back), none) => position + back
        (none, some(forward)) => link.time - position + forward
        (none, none) => none
      }
    }
  }
}
