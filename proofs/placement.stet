// Why counting the distinct signatures shows whether a set of sensors is enough, and why none
// that's kept can be spared.

part of locating

// Whether sensors are enough exactly when they give this many distinct signatures, and none give
// more.
spec fn Network.is_goal(self, start: StartTime, goal: Int) -> Bool {
  opaque
  every signatures: Signatures {
    if signatures.start == start and @match_their_sensors(signatures) {
      signatures.label_count() <= goal
        and (signatures.label_count() == goal) == @are_enough(signatures.sensors, start)
    }
  }
}

proof fn fewer_sensors_see_less(network: Network, fewer: [Int], more: [Int], start: StartTime) {
  require is_subset(fewer, more)
  claim every a in 0..network.node_count {
    every b in 0..network.node_count {
      if network.look_alike(more, start, a, b) { network.look_alike(fewer, start, a, b) }
    }
  }

  claim if network.are_enough(fewer, start) { network.are_enough(more, start) }
  claim if network.hear_enough(fewer) { network.hear_enough(more) }
}

proof fn enough_is_as_complete(network: Network, sensors: [Int], start: StartTime) {
  require is_subset(sensors, network.sites), network.are_enough(sensors, start)
  claim network.all_differ(sensors, start) == network.all_differ(network.sites, start)
}

// If `fine` only splits the labels of `coarse`, it has more labels unless it splits none.
proof fn splitting_adds_labels(coarse: Signatures, fine: Signatures) {
  require coarse.nodes.size == fine.nodes.size, refines(fine, coarse)
  claim coarse.label_count() <= fine.label_count()
  claim (coarse.label_count() == fine.label_count()) == refines(coarse, fine)

  nodes = range_list(0, fine.nodes.size)
  prove every a in nodes {
    if coarse.nodes[a].label == a { fine.nodes[a].label == a }
  }

  count_grows(
    nodes,
    a => 0 <= a < coarse.nodes.size and coarse.nodes[a].label == a,
    a => 0 <= a < fine.nodes.size and fine.nodes[a].label == a,
  )
}

spec fn refines(fine: Signatures, coarse: Signatures) -> Bool {
  fine.nodes.size == coarse.nodes.size and every a in 0..fine.nodes.size {
    every b in 0..fine.nodes.size {
      if fine.nodes[a].label == fine.nodes[b].label {
        coarse.nodes[a].label == coarse.nodes[b].label
      }
    }
  }
}

proof fn count_grows<T: Exact>(items: [T], strict: fn(T) -> Bool, loose: fn(T) -> Bool) {
  require every item in items {
    if strict(item) { loose(item) }
  }

  claim items.count(strict) <= items.count(loose)
  claim (items.count(strict) == items.count(loose))
    == every item in items { strict(item) == loose(item) }
}

proof fn all_sites_set_the_goal(network: Network, at_best: Signatures) {
  require network.has_signatures(network.sites, at_best)
  claim network.is_goal(at_best.start, at_best.label_count())

  prove every signatures: Signatures {
    if signatures.start == at_best.start and network.match_their_sensors(signatures) {
      signatures.label_count() <= at_best.label_count()
        and (signatures.label_count() == at_best.label_count())
          == network.are_enough(signatures.sensors, at_best.start)
    }
  } by {
    fewer_sensors_see_less(network, signatures.sensors, network.sites, at_best.start)
    splitting_adds_labels(signatures, at_best)
  }
}

proof fn groups_are_look_alikes(network: Network, signatures: Signatures, groups: [List<Int>]) {
  require network.match_their_sensors(signatures), signatures.has_groups(groups)
  claim network.lists_look_alikes(signatures.sensors, signatures.start, groups)

  // If there's a group, its first two nodes look alike.
  prove if not groups.is_empty() {
    groups[0].has(groups[0][0])
      and groups[0].has(groups[0][1])
      and network.look_alike(signatures.sensors, signatures.start, groups[0][1], groups[0][0])
  }
}

proof fn unheard_nodes_are_listed(network: Network, signatures: Signatures) {
  require network.match_their_sensors(signatures)
  claim network.lists_unheard(signatures.sensors, signatures.unheard_nodes())
}

// Sensors hear enough exactly when they miss the same nodes as all the sites.
proof fn same_nodes_are_unheard(network: Network, signatures: Signatures, unheard: [Int]) {
  require network.match_their_sensors(signatures), network.lists_unheard(network.sites, unheard)
  claim (signatures.unheard_nodes() == unheard) == network.hear_enough(signatures.sensors)

  unheard_nodes_are_listed(network, signatures)
  if network.hear_enough(signatures.sensors) {
    one_list_of_unheard(network, network.sites, signatures.unheard_nodes(), unheard)
  }
}

proof fn one_list_of_unheard(network: Network, sensors: [Int], one: [Int], other: [Int]) {
  require network.lists_unheard(sensors, one), network.lists_unheard(sensors, other)
  claim one == other

  prove is_subset(one, other) and is_subset(other, one)
}

// An earlier sensor that was needed beside all the later ones is still needed beside some of them.
proof fn halves_are_needed(
  network: Network,
  others: [Int],
  later: [Int],
  kept: [Int],
  kept_later: [Int],
  start: StartTime,
) {
  require network.are_all_needed(kept, others + later, start)
  require network.are_all_needed(kept_later, others + kept, start), is_subset(kept_later, later)
  claim network.are_all_needed(kept + kept_later, others, start)

  prove every at in 0..kept.size {
    not network.do_whole_job(others + (kept + kept_later).without(at), start)
  } by {
    fewer_sensors_see_less(
      network,
      others + (kept + kept_later).without(at),
      others + later + kept.without(at),
      start,
    )
  }

  prove every at in kept.size..kept.size + kept_later.size {
    not network.do_whole_job(others + (kept + kept_later).without(at), start)
  } by {
    prove others + (kept + kept_later).without(at)
      == others + kept + kept_later.without(at - kept.size)
  }
}

// A new sensor that was needed beside all the installed ones is still needed beside those that are
// kept. There's no new one if the installed ones do the whole job.
proof fn kept_and_added_are_needed(
  network: Network,
  installed: [Int],
  kept: [Int],
  added: [Int],
  start: StartTime,
) {
  require network.are_all_needed(added, installed, start)
  require network.are_all_needed(kept, added, start), is_subset(kept, installed)
  require network.do_whole_job(added + kept, start)
  claim network.do_whole_job(kept + added, start)
  claim network.are_all_needed(kept + added, [], start)
  claim if network.do_whole_job(installed, start) { added.is_empty() }

  prove every at in 0..kept.size {
    not network.do_whole_job((kept + added).without(at), start)
  } by {
    fewer_sensors_see_less(network, (kept + added).without(at), added + kept.without(at), start)
  }

  prove every at in kept.size..kept.size + added.size {
    not network.do_whole_job((kept + added).without(at), start)
  } by {
    fewer_sensors_see_less(
      network,
      kept + added.without(at - kept.size),
      installed + added.without(at - kept.size),
      start,
    )
  }
}
