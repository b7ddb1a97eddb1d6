// Why the gains that the search works out, or remembers, pick the best site, and why there's always
// one to pick.

part of locating

// Whether the two nodes share a label, and would no longer do so with a sensor at the site.
spec fn Network.splits(self, signatures: Signatures, site: Int, a: Int, b: Int) -> Bool {
  0 <= a < signatures.nodes.size
    and 0 <= b < signatures.nodes.size
    and signatures.nodes[a].label == signatures.nodes[b].label
    and @clue_at(signatures, site, a) != @clue_at(signatures, site, b)
}

spec fn Network.split_count(self, signatures: Signatures, site: Int) -> Int {
  opaque

  claim 0 <= result <= @node_count * @node_count

  pair_count(range_list(0, @node_count), (a, b) => @splits(signatures, site, a, b))
}

// Whether the site's bound isn't too low, and any outliers that are remembered are still right.
spec fn Network.memory_holds(self, memory: SiteMemory, signatures: Signatures, site: Int) -> Bool {
  @split_count(signatures, site) <= memory.bound and @outliers_hold(memory, signatures, site)
}

spec fn Network.memories_hold(self, memories: [SiteMemory], signatures: Signatures) -> Bool {
  memories.size == @sites.size
    and every at, site in @sites { @memory_holds(memories[at], signatures, site) }
}

// Whether the round has a signature for each node, and the sizes of their groups.
spec fn Network.is_round(self, round: Round) -> Bool {
  round.signatures.nodes.size == @node_count and round.signatures.has_sizes(round.group_sizes)
}

// Whether some site gains just this many pairs, unless it's 0.
spec fn Network.is_some_gain(self, signatures: Signatures, gain: Int) -> Bool {
  gain == 0 or any site in @sites { @split_count(signatures, site) == gain }
}

proof fn splits_are_gained(network: Network, signatures: Signatures, site: Int) {
  require network.match_their_sensors(signatures)
  claim network.split_count(signatures, site)
    == network.pairs_gained(signatures.sensors, signatures.start, site)

  (sensors, start, nodes) =
    (signatures.sensors, signatures.start, range_list(0, network.node_count))

  pairs_agree(
    nodes,
    (a, b) => network.splits(signatures, site, a, b),
    (a, b) => network.is_gained(sensors, start, site, a, b),
  )
}

// Whether the site hears the node, and now has a reference to measure it against.
spec fn Network.clue_may_change(
  self,
  before: Signatures,
  after: Signatures,
  site: Int,
  node: Int,
) -> Bool {
  before.start is :unknown
    and before.is_unheard(node)
    and not after.is_unheard(node)
    and @time(node, site) is not none
}

proof fn sensor_adds_few_splits(
  network: Network,
  sensor: Int,
  before: Signatures,
  after: Signatures,
  site: Int,
) {
  require network.match_their_sensors(before), is_split_by(network, sensor, before, after)

  spec count = range_list(0, network.node_count)
    .count(node => network.clue_may_change(before, after, site, node))
  claim network.split_count(after, site) <= network.split_count(before, site) + count * count

  few_more_pairs(
    range_list(0, network.node_count),
    node => network.clue_may_change(before, after, site, node),
    (a, b) => network.splits(before, site, a, b),
    (a, b) => network.splits(after, site, a, b),
  )
}

proof fn unheard_pairs_are_gained(network: Network, signatures: Signatures, site: Int) {
  require network.match_their_sensors(signatures)
  claim network.unheard_pairs_gained(signatures.sensors, site) == pair_count(
    signatures.unheard_nodes(),
    (a, b) => network.time(a, site) != network.time(b, site),
  )

  pairs_of_filtered(
    range_list(0, network.node_count),
    node => signatures.is_unheard(node),
    (a, b) => network.time(a, site) != network.time(b, site),
    (a, b) => network.is_unheard_gain(signatures.sensors, site, a, b),
  )
}

// A site that's been picked gains nothing more.
proof fn sensor_gains_nothing(network: Network, sensors: [Int], start: StartTime, site: Int) {
  claim if sensors.has(site) {
    network.pairs_gained(sensors, start, site) == 0
      and network.unheard_pairs_gained(sensors, site) == 0
  }

  if not sensors.has(site) { return }
  no_pairs(
    range_list(0, network.node_count),
    (a, b) => network.is_gained(sensors, start, site, a, b),
  )
  no_pairs(
    range_list(0, network.node_count),
    (a, b) => network.is_unheard_gain(sensors, site, a, b),
  )
}

// If no site gains anything, even as a reference, the sensors are already enough.
proof fn nothing_to_gain(network: Network, signatures: Signatures) {
  require network.match_their_sensors(signatures)
  require every site in network.sites {
    network.split_count(signatures, site) == 0
      and network.unheard_pairs_gained(signatures.sensors, site) == 0
  }

  claim network.are_enough(signatures.sensors, signatures.start)

  prove every a in 0..network.node_count {
    every b in 0..a {
      every site in network.sites {
        not network.splits(signatures, site, b, a)
          and not network.is_unheard_gain(signatures.sensors, site, b, a)
      }
    }
  } by {
    uncounted_pair(network.node_count, b, a, (x, y) => network.splits(signatures, site, x, y))
    uncounted_pair(
      network.node_count,
      b,
      a,
      (x, y) => network.is_unheard_gain(signatures.sensors, site, x, y),
    )
  }

  prove every a in 0..network.node_count {
    every b in 0..a {
      if network.look_alike(signatures.sensors, signatures.start, a, b) {
        network.look_alike(network.sites, signatures.start, a, b)
      }
    }
  } by {
    unsplit_pair_looks_alike(network, signatures, a, b)
  }
}

proof fn unsplit_pair_looks_alike(network: Network, signatures: Signatures, a: Int, b: Int) {
  require network.match_their_sensors(signatures), 0 <= b < a < network.node_count
  require network.look_alike(signatures.sensors, signatures.start, a, b)
  require every site in network.sites {
    not network.splits(signatures, site, b, a)
      and not network.is_unheard_gain(signatures.sensors, site, b, a)
  }

  claim network.look_alike(network.sites, signatures.start, a, b)
}

spec fn Network.plain_time(self, node: Int, site: Int) -> Int? { Int(try @time(node, site)) }
