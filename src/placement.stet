// Choosing the sensors: a greedy search, and then a pass that drops those it no longer needs.

part of locating

pub data Placement {
  // Any installed ones that are still needed, in ascending order, and then the new ones in the
  // order in which they were picked.
  sensors: List<Int>,
  // Whether these sensors hear every node, and give each a distinct signature.
  is_complete: Bool,
  // The groups of nodes that would look alike even with a sensor at every permitted site.
  indistinguishable: List<List<Int>>,
  // The nodes that no permitted site could hear, in ascending order.
  unheard: List<Int>,
}

// Chooses sensors that hear and tell apart all the nodes that the permitted sites can. None of them
// can be spared, though a smaller set may exist.
pub fn Network.place_sensors(self, start: StartTime) -> Placement {
  claim @follows_placement_rules([], start, result)

  // without_redundant halves its list at each level, so it's never more than about 30 calls deep.
  claim never panics except ["deep recursion"]
  claim terminates

  @placement_from([], start)
}

// Adds new sensors to the installed ones until together they hear and tell apart all the nodes that
// the permitted sites can. Then it leaves out any that can be spared, the new ones first.
pub fn Network.place_more_sensors(self, installed: [Int], start: StartTime) -> Placement
    fails Problem {
  claim succeeds == every sensor in installed { @is_site(sensor) }
  claim if fails {
    fails :not_a_site(node) and @is_lowest_non_site(installed, node)
  }

  claim if succeeds {
    @follows_placement_rules(installed.sorted().deduped(), start, result)
  }

  claim never panics except ["deep recursion"]
  claim terminates

  @check_sites(installed)
  var in_order = installed.sorted()
  in_order.dedup()
  @placement_from(in_order, start)
}

// The installed sensors and then the new picks, but only those that turn out to be needed.
fn Network.placement_from(self, installed: [Int], start: StartTime) -> Placement {
  proved require is_subset(installed, @sites), are_ascending_nodes(installed, @node_count)
  claim @follows_placement_rules(installed, start, result)
  claim never panics except ["deep recursion"]
  claim terminates

  at_best = @signatures(@sites, start)
  indistinguishable = at_best.groups()
  proof groups_are_look_alikes(self, at_best, indistinguishable)
  (goal, unheard) = (at_best.distinct_count(), at_best.unheard())
  proof all_sites_set_the_goal(self, at_best)
  proof unheard_nodes_are_listed(self, at_best)
  at_first = @signatures(installed, start)
  picks = @pick_sensors(at_first, goal, Tuning {})
  added = @without_redundant(picks, at_first, goal, unheard)

  // With nothing installed, the new sensors' signatures aren't worth working out.
  kept = if installed.is_empty() {
    List<Int>()
  } else {
    @without_redundant(installed, @signatures(added, start), goal, unheard)
  }

  proof kept_and_added_are_needed(self, installed, kept, added, start)
  prove (kept + added)[..kept.size] == kept and (kept + added)[kept.size..] == added
  sensors = kept + added
  proof enough_is_as_complete(self, sensors, start)

  // If the list isn't empty, its first node shows that the sensors miss one.
  prove if not unheard.is_empty() { not @is_heard(sensors, unheard[0]) }
  is_complete = indistinguishable.is_empty() and unheard.is_empty()
  Placement { sensors, is_complete, indistinguishable, unheard }
}

// Drops each sensor in turn if the rest still reach the goal, and miss only the `unheard` nodes.
// `others` are the signatures from the remaining sensors outside this list. Working by halves
// applies k sensors about k log k times in all, where leaving each one out would take k².
fn Network.without_redundant(
  self,
  sensors: [Int],
  others: Signatures,
  goal: Int,
  unheard: [Int],
) -> List<Int> {
  proved require @is_goal(others.start, goal), @lists_unheard(@sites, unheard)
  proved require @match_their_sensors(others), is_subset(sensors, @sites)
  proved require @do_whole_job(others.sensors + sensors, others.start)
  claim is_subset(result, sensors) and @do_whole_job(others.sensors + result, others.start)
  claim @are_all_needed(result, others.sensors, others.start)
  claim if are_ascending_nodes(sensors, @node_count) { are_ascending_nodes(result, @node_count) }
  decreases sensors.size

  proof same_nodes_are_unheard(self, others, unheard)
  if others.distinct_count() == goal and others.unheard() == unheard { return [] }
  if sensors.size <= 1 { return copy sensors }
  middle = sensors.size / 2
  (earlier, later) = (sensors[..middle], sensors[middle..])
  proof fewer_sensors_see_less(
    self,
    others.sensors + sensors,
    others.sensors + later + earlier,
    others.start,
  )
  kept = @without_redundant(earlier, others.with_sensors(self, later), goal, unheard)
  proof fewer_sensors_see_less(
    self,
    others.sensors + later + kept,
    others.sensors + kept + later,
    others.start,
  )
  kept_later = @without_redundant(later, others.with_sensors(self, kept), goal, unheard)
  proof halves_are_needed(self, others.sensors, later, kept, kept_later, others.start)
  kept + kept_later
}
