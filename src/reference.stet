// Picking a reference sensor, when no site would tell any more nodes apart by itself.

part of locating

// When the start is unknown, nodes that no sensor hears yet may need two sensors to tell them
// apart, so that no site gains anything alone. This is the first of the two.
fn Network.best_reference(self, signatures: Signatures) -> Int {
  proved require @match_their_sensors(signatures),
    not @are_enough(signatures.sensors, signatures.start)
  proved require every site in @sites { @split_count(signatures, site) == 0 }
  claim is_winner(@sites, result, site => @unheard_pairs_gained(signatures.sensors, site))
  claim never panics
  claim terminates

  unheard = signatures.unheard()
  gains = parallel.map(@sites, site => @reference_gain(unheard, site))
  prove every at, site in @sites {
    gains[at] == @unheard_pairs_gained(signatures.sensors, site)
  } by {
    unheard_pairs_are_gained(self, signatures, site)
  }

  if find_leader(gains) is some(leader) { return @sites[leader] }
  proof nothing_to_gain(self, signatures)
  panic("nodes that two sites tell apart differ in their time to one of them")
}

// How many pairs of these nodes have different times to the site.
fn Network.reference_gain(self, nodes: [Int], site: Int) -> PairCount {
  proved require @sites.has(site), are_ascending_nodes(nodes, @node_count)
  claim result == pair_count(nodes, (a, b) => @time(a, site) != @time(b, site))
  claim never panics
  claim terminates

  proof few_nodes_ascend(nodes, @node_count)
  var times: List<Int> = nodes.filter_map(node => @travel_time(node, site).map(time => Int(time)))
  prove times == nodes.filter_map(node => @plain_time(node, site))
  proof apart_pairs_are_disjoint(
    nodes,
    node => @plain_time(node, site),
    node => @plain_time(node, site),
    (a, b) => @time(a, site) != @time(b, site),
  )
  spec unsorted = times
  times.sort_by_int(time => time)
  proof order_keeps_disjoint_count(times, times, unsorted, unsorted)
  with_one_unheard = times.size * (nodes.size - times.size)
  with_one_unheard + count_differing_pairs(times)
}
