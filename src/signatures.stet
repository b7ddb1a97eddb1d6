// Which nodes a set of sensors can tell apart. A node's signature is what those sensors would
// learn of an event there, if their readings were exact.

part of locating

// Whether you'll know when an event started. If you will, each sensor gives a travel time. If you
// won't, only the differences between arrival times say anything.
pub type StartTime = known | unknown

// Whether events at the nodes a and b have the same signature.
pub spec fn Network.look_alike(self, sensors: [Int], start: StartTime, a: Int, b: Int) -> Bool {
  match start {
    :known => every s in sensors { @time(a, s) == @time(b, s) }
    :unknown => @are_heard_alike(sensors, a, b) and @have_same_differences(sensors, a, b)
  }
}

spec fn Network.are_heard_alike(self, sensors: [Int], a: Int, b: Int) -> Bool {
  every s in sensors { (@time(a, s) is none) == (@time(b, s) is none) }
}

spec fn Network.have_same_differences(self, sensors: [Int], a: Int, b: Int) -> Bool {
  every s in sensors {
    every t in sensors {
      if @time(a, s) is some(a_to_s) and @time(a, t) is some(a_to_t) {
        if @time(b, s) is some(b_to_s) and @time(b, t) is some(b_to_t) {
          a_to_s - a_to_t == b_to_s - b_to_t
        }
      }
    }
  }
}

// Whether there's a route from the node to one of the sensors.
pub spec fn Network.is_heard(self, sensors: [Int], node: Int) -> Bool {
  any s in sensors { @time(node, s) is not none }
}

// Whether these are just the nodes that none of the sensors hears, in ascending order.
pub spec fn Network.lists_unheard(self, sensors: [Int], nodes: [Int]) -> Bool {
  are_ascending_nodes(nodes, @node_count)
    and every node in 0..@node_count { nodes.has(node) == not @is_heard(sensors, node) }
}

// Whether every node has a distinct signature.
pub spec fn Network.all_differ(self, sensors: [Int], start: StartTime) -> Bool {
  every a in 0..@node_count {
    every b in 0..a { not @look_alike(sensors, start, a, b) }
  }
}

// Whether two nodes share a group exactly when they look alike, and there are no groups if none do.
// Only one list of groups passes.
pub spec fn Network.lists_look_alikes(
  self,
  sensors: [Int],
  start: StartTime,
  groups: [List<Int>],
) -> Bool {
  are_tidy_groups(groups, @node_count)
    and groups.is_empty() == @all_differ(sensors, start)
    and every a in 0..@node_count {
      every b in 0..a {
        @look_alike(sensors, start, a, b) == any group in groups { group.has(a) and group.has(b) }
      }
    }
}

// Whether each group has two or more nodes in ascending order, no node is in two groups, and the
// groups are in the order of their first nodes.
pub spec fn are_tidy_groups(groups: [List<Int>], node_count: Int) -> Bool {
  (every group in groups { group.size > 1 and are_ascending_nodes(group, node_count) })
    and every j in 0..groups.size {
      every i in 0..j {
        groups[i][0] < groups[j][0] and every node in groups[i] { not groups[j].has(node) }
      }
    }
}

// The groups of two or more nodes that these sensors can't tell apart. Each group is in ascending
// order, and the groups are in the order of their first nodes.
pub fn Network.look_alikes(self, sensors: [Int], start: StartTime) -> List<List<Int>>
    fails Problem {
  claim succeeds == every sensor in sensors { @is_site(sensor) }
  claim if fails {
    fails :not_a_site(node) and @is_lowest_non_site(sensors, node)
  }

  claim if succeeds { @lists_look_alikes(sensors, start, result) }
  claim never panics
  claim terminates

  @check_sites(sensors)
  signatures = @signatures(sensors, start)
  groups = signatures.groups()
  proof groups_are_look_alikes(self, signatures, groups)
  groups
}

// A node's signature, in a form whose size doesn't grow with the number of sensors.
type Signature {
  // The lowest node that looks like this one.
  label: Int,
  // The travel time to the first sensor that hears this node, if any does. When the start is
  // unknown, the other sensors' times are measured from this one.
  reference: TravelTime?,
}

type Signatures { start: StartTime, nodes: List<Signature>, sensors: ProofOnly<List<Int>> }
  claim every a, node in @nodes {
    0 <= node.label <= a and @nodes[node.label].label == node.label
  }

// With no sensors, all nodes look alike.
fn Signatures.new(node_count: Size, start: StartTime) -> Signatures {
  Signatures {
    start,
    nodes: List.filled(node_count, Signature { label: 0, reference: none }),
    sensors: proof_only([]),
  }
}

fn Network.signatures(self, sensors: [Int], start: StartTime) -> Signatures {
  proved require is_subset(sensors, @sites)
  claim result.start == start and result.sensors == sensors and @match_their_sensors(result)

  Signatures.new(@node_count, start).with_sensors(self, sensors)
}

fn Signatures.with_sensors(self, network: Network, sensors: [Int]) -> Signatures {
  proved require network.match_their_sensors(self), is_subset(sensors, network.sites)
  claim result.start == @start
    and result.sensors == @sensors + sensors
    and network.match_their_sensors(result)
  claim never panics
  claim terminates

  var signatures = copy self
  for at, sensor in sensors {
    // The signatures are right for the sensors so far.
    invariant signatures.sensors == @sensors + sensors[..at]
      and network.match_their_sensors(signatures)

    spec before = signatures
    signatures = signatures.with_sensor(network, sensor)
    proof sensor_keeps_signatures(network, before.sensors, sensor, before, signatures)
  }

  signatures
}

// What a sensor at this travel time from a node adds to its signature. Two nodes that looked alike
// still do exactly when their clues are equal.
fn Signature.clue(self, start: StartTime, travel_time: TravelTime?) -> Int? {
  time = try travel_time
  match start {
    :known => time
    :unknown => time - (@reference else time)
  }
}

fn Network.clue(self, signatures: Signatures, site: Int, node: Int) -> Int? {
  proved require @sites.has(site), 0 <= node < signatures.nodes.size == @node_count
  claim result == @clue_at(signatures, site, node)

  signatures.nodes[node].clue(signatures.start, @travel_time(node, site))
}

fn Signatures.with_sensor(self, network: Network, sensor: Int) -> Signatures {
  proved require @nodes.size == network.node_count, network.sites.has(sensor)
  claim is_split_by(network, sensor, self, result) and result.sensors == @sensors + [sensor]
  claim never panics
  claim terminates

  // Most nodes get the same clue as the lowest one that looks like them, and so keep their label.
  // Only the others have to be looked up here.
  var labels = Map<(Int, Int?), Int>(), nodes = List<Signature>()
  nodes.reserve(@nodes.size)
  for node, signature in @nodes {
    invariant nodes.size == node

    invariant every a in 0..node {
      nodes[a].reference == (@nodes[a].reference else network.time(a, sensor))
        and if network.keeps_label(self, sensor, a) {
          nodes[a].label == @nodes[a].label
        } else {
          labels.get(@nodes[a].key(@start, network.time(a, sensor))) == nodes[a].label
        }
    }

    invariant every key, first in labels {
      0 <= first < node
        and key == @nodes[first].key(@start, network.time(first, sensor))
        and not network.keeps_label(self, sensor, first)
    }

    time = network.travel_time(node, sensor)
    (lowest, clue) = (signature.label, signature.clue(@start, time))
    label = if clue == network.clue(self, sensor, lowest) {
      lowest
    } else {
      labels.get_or_insert((lowest, clue), node)
    }

    nodes.push(Signature { label, reference: signature.reference else time })
  }

  Signatures { start: @start, nodes, sensors: proof_only(@sensors + [sensor]) }
}

// The nodes of each signature that more than one node has.
fn Signatures.groups(self) -> List<List<Int>> {
  claim @has_groups(result)
  claim every group in result {
    group.size > 1
      and 0 <= group[0] < group[1] < @nodes.size
      and @nodes[group[0]].label == @nodes[group[1]].label
  }

  claim never panics
  claim terminates

  var by_label = List.filled(@nodes.size, List<Int>())
  for node, signature in @nodes {
    invariant every a in 0..node {
      0 <= @nodes[a].label < by_label.size and by_label[@nodes[a].label].has(a)
    }

    invariant every label, group in by_label {
      are_ascending_nodes(group, node)
        and (group.is_empty() or group[0] == label)
        and every a in group { @nodes[a].label == label }
    }

    by_label[signature.label].push(node)
  }

  by_label.filter(group => group.size > 1)
}

// How many nodes have each label.
fn Signatures.group_sizes(self) -> List<Size> {
  claim @has_sizes(result)
  claim never panics
  claim terminates

  var sizes: List<Size> = List.filled(@nodes.size, 0)
  for node, signature in @nodes {
    invariant sizes.size == @nodes.size and every label, size in sizes {
      size == range_list(0, node).count(each => @label_of(each) == label) and size <= node
    }

    sizes[signature.label] += 1
  }

  sizes
}

// How many different signatures the nodes have.
fn Signatures.distinct_count(self) -> Int {
  claim result == @label_count()

  all_nodes(@nodes.size).count(node => @nodes[node].label == node)
}

// The nodes that no sensor hears, in ascending order.
fn Signatures.unheard(self) -> List<Int> {
  claim result == @unheard_nodes() and are_ascending_nodes(result, @nodes.size)

  all_nodes(@nodes.size).filter(node => @nodes[node].reference is none)
}
