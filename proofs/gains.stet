// Why a site's outliers and the sizes of the groups give its gain.

part of locating

spec fn Network.key_at(self, signatures: Signatures, site: Int, node: Int) -> (Int, Int?) {
  (signatures.label_of(node), @clue_at(signatures, site, node))
}

// Whether the rest of each group all get one clue from the site, and none of these nodes gets it.
spec fn Network.are_outliers(self, nodes: [Int], signatures: Signatures, site: Int) -> Bool {
  are_ascending_nodes(nodes, @node_count) and every a in 0..@node_count {
    every b in 0..@node_count {
      if signatures.label_of(a) == signatures.label_of(b) and not nodes.has(b) {
        nodes.has(a) == (@clue_at(signatures, site, a) != @clue_at(signatures, site, b))
      }
    }
  }
}

spec fn Network.outliers_hold(self, memory: SiteMemory, signatures: Signatures, site: Int) -> Bool {
  memory.uses_left == 0 or @are_outliers(memory.outliers, signatures, site)
}

proof fn sensor_keeps_outliers(
  network: Network,
  sensor: Int,
  before: Signatures,
  after: Signatures,
  site: Int,
  memory: SiteMemory,
) {
  require before.nodes.size == network.node_count, is_split_by(network, sensor, before, after)
  require network.outliers_hold(memory, before, site)
  claim if range_list(0, network.node_count)
        .count(node => network.clue_may_change(before, after, site, node))
      == 0 {
    network.outliers_hold(memory, after, site)
  }

  if range_list(0, network.node_count)
        .count(node => network.clue_may_change(before, after, site, node))
      > 0 {
    return
  }

  prove every node in 0..network.node_count {
    range_list(0, network.node_count)[node] == node
      and not network.clue_may_change(before, after, site, node)
  }

  prove every node in 0..network.node_count {
    network.clue_at(after, site, node) == network.clue_at(before, site, node)
  }
}

// Whether two nodes of one group are apart once those that are gone have been sorted by their
// clues.
spec fn Network.are_parted(
  self,
  signatures: Signatures,
  site: Int,
  gone: [Int],
  a: Int,
  b: Int,
) -> Bool {
  signatures.label_of(a) == signatures.label_of(b)
    and if gone.has(a) and gone.has(b) {
      @clue_at(signatures, site, a) != @clue_at(signatures, site, b)
    } else {
      gone.has(a) or gone.has(b)
    }
}

spec fn Network.pairs_parted(self, signatures: Signatures, site: Int, gone: [Int]) -> Int {
  opaque

  claim 0 <= result <= @node_count * @node_count

  pair_count(range_list(0, @node_count), (a, b) => @are_parted(signatures, site, gone, a, b))
}

proof fn outliers_have_every_split(
  network: Network,
  signatures: Signatures,
  site: Int,
  outliers: [Int],
) {
  require signatures.nodes.size == network.node_count,
    network.are_outliers(outliers, signatures, site)
  claim network.pairs_parted(signatures, site, outliers[..0]) == 0
  claim network.pairs_parted(signatures, site, outliers) == network.split_count(signatures, site)

  nodes = range_list(0, network.node_count)
  no_pairs(nodes, (a, b) => network.are_parted(signatures, site, outliers[..0], a, b))
  pairs_agree(
    nodes,
    (a, b) => network.are_parted(signatures, site, outliers, a, b),
    (a, b) => network.splits(signatures, site, a, b),
  )
}

proof fn one_more_outlier(
  network: Network,
  signatures: Signatures,
  site: Int,
  gone: [Int],
  node: Int,
) {
  require signatures.nodes.size == network.node_count
  require are_ascending_nodes(gone, node), 0 <= node < network.node_count
  claim network.pairs_parted(signatures, site, gone + [node])
    == network.pairs_parted(signatures, site, gone)
      + signatures.group_size(signatures.label_of(node))
      - 1
      - gone.count(each => signatures.label_of(each) == signatures.label_of(node))
      - gone.count(
        each => network.key_at(signatures, site, each) == network.key_at(signatures, site, node)
      )

  (nodes, more) = (range_list(0, network.node_count), gone + [node])
  (label, key) = (signatures.label_of(node), network.key_at(signatures, site, node))
  pairs_differ_at(
    network.node_count,
    node,
    (a, b) => network.are_parted(signatures, site, more, a, b),
    (a, b) => network.are_parted(signatures, site, gone, a, b),
  )
  count_among_nodes(gone, network.node_count, each => signatures.label_of(each) == label)
  count_among_nodes(more, network.node_count, each => network.key_at(signatures, site, each) == key)
  prove nodes.count(a => network.are_parted(signatures, site, gone, a, node))
    == nodes.count(a => gone.has(a) and signatures.label_of(a) == label)
  prove nodes.count(a => network.are_parted(signatures, site, more, a, node))
      + nodes.count(a => more.has(a) and network.key_at(signatures, site, a) == key)
    == signatures.group_size(label)
}
