// The network, and how long a signal takes from each node to each permitted site.

part of locating

// A pipe, a cable or a road. A signal crosses it either way, unless it's one-way.
pub data Link { from: Int, to: Int, time: u32, is_one_way: Bool = false }

pub spec fn Link.is_within(self, node_count: Int) -> Bool {
  0 <= @from < node_count and 0 <= @to < node_count
}

pub type Problem = no_such_node(Int) | not_a_site(Int) | negative_tolerance | too_large

Problem is Shown {
  fn text(self) -> Text {
    match self {
      :no_such_node(node) => "the network has no node {node}"
      :not_a_site(node) => "node {node} isn't a permitted sensor site"
      :negative_tolerance => "the tolerance is negative"
      :too_large => "the network has more than 2^30 nodes or link directions"
    }
  }
}

// The most nodes, and the most link directions, that a network may have.
const max_count = 1 << 30

// A route has fewer than 2^30 links, and each of them takes less than 2^32.
pub type TravelTime = Int where 0 <= it <= 1 << 62

// The table's mark for "no route". An optional would double the table's size.
const no_route = -1

type TableEntry = Int where no_route <= it <= 1 << 62

pub type Network {
  pub readonly node_count: Size,
  // In the order in which they were given, since that's how a link is known.
  pub readonly links: List<Link>,
  // The nodes where a sensor is permitted, in ascending order.
  pub readonly sites: List<Int>,
  // Indexed by site and then by origin. A node that isn't a site has an empty row.
  times: List<List<TableEntry>>,
}
  claim @times.size == @node_count <= max_count
  claim every link in @links { link.is_within(@node_count) }
  claim are_ascending_nodes(@sites, @node_count)
  claim every node, row in @times { (row.size == @node_count) == @sites.has(node) }

// Works out the travel time from every node to every site, and keeps 8 bytes for each.
pub fn Network.new(node_count: Size, links: [Link], sites: [Int]) -> Network fails Problem {
  claim succeeds
    == (node_count <= 1 << 30
      and links.size + links.count(link => not link.is_one_way) <= 1 << 30
      and (every link in links { link.is_within(node_count) })
      and every site in sites { 0 <= site < node_count })

  claim if fails :no_such_node(node) { is_lowest_missing(node_count, links, sites, node) }
  claim if fails :too_large {
    every node: Int { not is_missing(node_count, links, sites, node) }
  }

  claim if fails { fails :no_such_node(_) or fails :too_large }
  claim if succeeds { result.is_built_from(node_count, links, sites) }
  claim never panics
  claim terminates

  check_nodes(node_count, links, sites)
  direction_count = links.size + links.count(link => not link.is_one_way)
  if node_count > max_count or direction_count > max_count { fail :too_large }

  incoming = incoming_hops(node_count, links)
  given_links: ProofOnly<List<Link>> = proof_only(links)
  permitted = Set.of(sites)
  times = parallel.filled_by(node_count, node => {
    if permitted.has(node) { times_to(node, incoming, given_links) } else { List<TableEntry>() }
  })

  Network {
    node_count,
    links,
    sites: all_nodes(node_count).filter(node => permitted.has(node)),
    times,
  }
}

// Whether the network has just these nodes, links and sites, and the quickest times by them.
pub spec fn Network.is_built_from(self, node_count: Int, links: [Link], sites: [Int]) -> Bool {
  @node_count == node_count
    and @links == links
    and (every node: Int { @sites.has(node) == sites.has(node) })
    and every site in sites {
      every origin in 0..node_count { is_quickest(links, origin, site, @time(origin, site)) }
    }
}

// Whether a link or a site names this node, though the network wouldn't have it.
pub spec fn is_missing(node_count: Int, links: [Link], sites: [Int], node: Int) -> Bool {
  not (0 <= node < node_count)
    and (sites.has(node) or any link in links { link.from == node or link.to == node })
}

pub spec fn is_lowest_missing(node_count: Int, links: [Link], sites: [Int], node: Int) -> Bool {
  is_missing(node_count, links, sites, node) and every other: Int {
    if is_missing(node_count, links, sites, other) { node <= other }
  }
}

fn check_nodes(node_count: Size, links: [Link], sites: [Int]) fails Problem {
  named = links.map(link => link.from) + links.map(link => link.to) + sites
  missing = named.filter(node => not (0 <= node < node_count))
  if missing.min() is some(lowest) { fail :no_such_node(lowest) }
}

fn all_nodes(node_count: Size) -> List<Int> { List.filled_by(node_count, node => node) }

// Whether a sensor is permitted at this node.
pub fn Network.is_site(self, node: Int) -> Bool {
  claim result == @sites.has(node)

  0 <= node < @times.size and @times[node].size == @node_count
}

// Whether the node is the lowest of these that isn't a permitted site.
pub spec fn Network.is_lowest_non_site(self, nodes: [Int], node: Int) -> Bool {
  nodes.has(node)
    and not @sites.has(node)
    and every other in nodes { @sites.has(other) or node <= other }
}

fn Network.check_sites(self, nodes: [Int]) fails Problem {
  refused = nodes.filter(node => not @is_site(node))
  if refused.min() is some(lowest) { fail :not_a_site(lowest) }
}

// How long a signal takes by the quickest route, or none if it never gets there.
pub fn Network.travel_time(self, origin: Int, site: Int) -> TravelTime? {
  require 0 <= origin < @node_count, @is_site(site)
  claim result == @time(origin, site)
  claim never panics

  time = @times[site][origin]
  if time == no_route { none } else { time }
}

// The same as travel_time, for claims, which need an answer for any two numbers.
pub spec fn Network.time(self, origin: Int, site: Int) -> TravelTime? {
  if 0 <= site < @times.size and 0 <= origin < @times[site].size {
    TravelTime.of(@times[site][origin])
  } else {
    none
  }
}

// Whether these are nodes of a network of this size, in ascending order and with no repeats.
pub spec fn are_ascending_nodes(nodes: [Int], node_count: Int) -> Bool {
  (every node in nodes { 0 <= node < node_count }) and every j in 0..nodes.size {
    every i in 0..j { nodes[i] < nodes[j] }
  }
}

pub spec fn is_subset(some_nodes: [Int], nodes: [Int]) -> Bool {
  every node in some_nodes { nodes.has(node) }
}
