// The network, and how long a signal takes from each node to each permitted site.

part of locating

// A pipe, a cable or a road. A signal crosses it either way, unless it's one-way.
pub data Link { from: Int, to: Int, time: u32, is_one_way: Bool = false }

pub type Problem = no_such_node(Int) | not_a_site(Int) | negative_tolerance | too_large

Problem is Shown {
  fn text(self) -> Text {
    match self {
      :no_such_node(node) => "the network has no node {node}"
      :not_a_site(node) => "node {node} isn't a permitted sensor site"
      :negative_tolerance => "the tolerance is negative"
      :too_large => "the network has more than 2^30 nodes or link directions"
    }
  }
}

// A route has fewer than 2^30 links, and each of them takes less than 2^32.
pub type TravelTime = Int where 0 <= it <= 1 << 62

// The table's mark for "no route". An optional would double the table's size.
const no_route = -1

pub type Network {
  pub readonly node_count: Size,
  // The nodes where a sensor is permitted, in ascending order.
  pub readonly sites: List<Int>,
  // Indexed by site and then by origin. A node that isn't a site has an empty row.
  times: List<List<Int>>,
}
  claim every site in @sites { 0 <= site < @times.size and @times[site].size == @node_count }

// Works out the travel time from every node to every site, and keeps 8 bytes for each.
pub fn Network.new(node_count: Size, links: [Link], sites: [Int]) -> Network fails Problem {
  for link in links {
    check_node(link.from, node_count)
    check_node(link.to, node_count)
  }

  for site in sites { check_node(site, node_count) }

  // The edges point against the signal, so that one search from a site reaches all its origins.
  var edges = List<(Int, Int)>(), costs = List<u32>()
  for link in links {
    edges.push((link.to, link.from))
    costs.push(link.time)
    if not link.is_one_way {
      edges.push((link.from, link.to))
      costs.push(link.time)
    }
  }

  upstream = graph.Network.from_edges(node_count, edges) else fail :too_large
  permitted = Set.of(sites)
  times = parallel.filled_by(node_count, node => {
    if permitted.has(node) { times_to(node, upstream, costs) } else { List<Int>() }
  })

  Network { node_count, sites: all_nodes(node_count).filter(node => permitted.has(node)), times }
}

fn check_node(node: Int, node_count: Size) fails Problem {
  if not (0 <= node < node_count) { fail :no_such_node(node) }
}

fn all_nodes(node_count: Size) -> List<Int> { List.filled_by(node_count, node => node) }

fn times_to(site: Size, upstream: graph.Network, costs: [u32]) -> List<Int> {
  claim result.size == upstream.graph.node_count

  // allow(slow-guard): The list that it checks has one item.
  paths = upstream.shortest_paths([site], costs)
  List.filled_by(upstream.graph.node_count, origin => paths.cost(origin) else no_route)
}

// Whether a sensor is permitted at this node.
pub fn Network.is_site(self, node: Int) -> Bool {
  0 <= node < @times.size and @times[node].size == @node_count
}

// How long a signal takes by the quickest route, or none if it never gets there.
pub fn Network.travel_time(self, origin: Int, site: Int) -> TravelTime? {
  require 0 <= origin < @node_count, @is_site(site)
  claim result == @time(origin, site)

  time = @times[site][origin]
  if time == no_route { none } else { time }
}

// The same as travel_time, for claims, which need an answer for any two numbers.
pub spec fn Network.time(self, origin: Int, site: Int) -> TravelTime? {
  if 0 <= site < @times.size and 0 <= origin < @times[site].size {
    TravelTime.of(@times[site][origin])
  } else {
    none
  }
}

// Whether these are nodes of a network of this size, in ascending order and with no repeats.
pub spec fn are_ascending_nodes(nodes: [Int], node_count: Int) -> Bool {
  (every node in nodes { 0 <= node < node_count }) and every j in 0..nodes.size {
    every i in 0..j { nodes[i] < nodes[j] }
  }
}
