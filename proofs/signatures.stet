// Why splitting the nodes by one sensor at a time finds exactly those that look alike.

part of locating

// Whether these are the signatures that their sensors give, and those are at permitted sites.
spec fn Network.match_their_sensors(self, signatures: Signatures) -> Bool {
  @has_signatures(signatures.sensors, signatures) and is_subset(signatures.sensors, @sites)
}

spec fn Network.has_signatures(self, sensors: [Int], signatures: Signatures) -> Bool {
  nodes = signatures.nodes
  nodes.size == @node_count
    and (every a in 0..nodes.size { @is_reference(sensors, a, nodes[a].reference) })
    and every a in 0..nodes.size {
      every b in 0..nodes.size {
        @are_labeled(sensors, signatures.start, a, b, nodes[a], nodes[b])
      }
    }
}

// A node's reference is its time to one of the sensors, unless none of them hears it.
spec fn Network.is_reference(self, sensors: [Int], node: Int, reference: TravelTime?) -> Bool {
  if reference is none {
    every s in sensors { @time(node, s) is none }
  } else {
    any s in sensors { @time(node, s) == reference }
  }
}

// Two nodes share a label exactly when they look alike, and then every sensor gives them one clue.
spec fn Network.are_labeled(
  self,
  sensors: [Int],
  start: StartTime,
  a: Int,
  b: Int,
  of_a: Signature,
  of_b: Signature,
) -> Bool {
  (of_a.label == of_b.label) == @look_alike(sensors, start, a, b)
    and if of_a.label == of_b.label {
      every s in sensors {
        of_a.clue(start, @time(a, s)) == of_b.clue(start, @time(b, s))
      }
    }
}

// Whether these are the groups of two or more nodes that share a label.
spec fn Signatures.has_groups(self, groups: [List<Int>]) -> Bool {
  are_tidy_groups(groups, @nodes.size) and every a in 0..@nodes.size {
    every b in 0..a {
      (@nodes[a].label == @nodes[b].label) == any group in groups { group.has(a) and group.has(b) }
    }
  }
}

spec fn Signatures.label_of(self, node: Int) -> Int { @nodes.get(node)?.label else -1 }

spec fn Signatures.label_count(self) -> Int {
  range_list(0, @nodes.size).count(node => @nodes[node].label == node)
}

spec fn Signatures.group_size(self, label: Int) -> Int {
  range_list(0, @nodes.size).count(node => @label_of(node) == label)
}

spec fn Signatures.has_sizes(self, sizes: [Int]) -> Bool {
  sizes.size == @nodes.size and every label, size in sizes { size == @group_size(label) }
}

spec fn Signatures.is_unheard(self, node: Int) -> Bool {
  0 <= node < @nodes.size and @nodes[node].reference is none
}

spec fn Signatures.unheard_nodes(self) -> List<Int> {
  range_list(0, @nodes.size).filter(node => @is_unheard(node))
}

spec fn Network.clue_at(self, signatures: Signatures, site: Int, node: Int) -> Int? {
  (try signatures.nodes.get(node)).clue(signatures.start, @time(node, site))
}

spec fn Signature.key(self, start: StartTime, time: TravelTime?) -> (Int, Int?) {
  (@label, @clue(start, time))
}

// Whether the sensor gives the node the same clue as the lowest node that looks like it.
spec fn Network.keeps_label(self, signatures: Signatures, sensor: Int, node: Int) -> Bool {
  @clue_at(signatures, sensor, node) == @clue_at(signatures, sensor, signatures.label_of(node))
}

spec fn is_split_by(network: Network, sensor: Int, before: Signatures, after: Signatures) -> Bool {
  after.start == before.start
    and after.nodes.size == before.nodes.size
    and (every a in 0..after.nodes.size {
      after.nodes[a].reference == (before.nodes[a].reference else network.time(a, sensor))
    })
    and every a in 0..after.nodes.size {
      every b in 0..after.nodes.size {
        (after.nodes[a].label == after.nodes[b].label)
          == (before.nodes[a].key(before.start, network.time(a, sensor))
            == before.nodes[b].key(before.start, network.time(b, sensor)))
      }
    }
}

proof fn sensor_keeps_signatures(
  network: Network,
  sensors: [Int],
  sensor: Int,
  before: Signatures,
  after: Signatures,
) {
  require network.has_signatures(sensors, before), is_split_by(network, sensor, before, after)
  claim network.has_signatures(sensors + [sensor], after)

  prove every a in 0..after.nodes.size {
    every b in 0..after.nodes.size {
      network.are_labeled(sensors + [sensor], after.start, a, b, after.nodes[a], after.nodes[b])
    }
  } by {
    sensor_keeps_labels(
      network,
      sensors,
      sensor,
      after.start,
      a,
      b,
      before.nodes[a],
      before.nodes[b],
      after.nodes[a],
      after.nodes[b],
    )
  }
}

proof fn sensor_keeps_labels(
  network: Network,
  sensors: [Int],
  sensor: Int,
  start: StartTime,
  a: Int,
  b: Int,
  old_a: Signature,
  old_b: Signature,
  new_a: Signature,
  new_b: Signature,
) {
  require network.is_reference(sensors, a, old_a.reference)
  require network.is_reference(sensors, b, old_b.reference)
  require network.are_labeled(sensors, start, a, b, old_a, old_b)
  require new_a.reference == (old_a.reference else network.time(a, sensor))
  require new_b.reference == (old_b.reference else network.time(b, sensor))
  require (new_a.label == new_b.label)
    == (old_a.key(start, network.time(a, sensor)) == old_b.key(start, network.time(b, sensor)))
  claim network.are_labeled(sensors + [sensor], start, a, b, new_a, new_b)
}
