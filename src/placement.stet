// Choosing the sensors: a greedy search, and then a pass that drops those it no longer needs.

part of locating

pub data Placement {
  // Any installed ones that are still needed, in ascending order, and then the new ones in the
  // order in which they were picked.
  sensors: List<Int>,
  // Whether these sensors hear every node, and give each a distinct signature.
  is_complete: Bool,
  // The groups of nodes that would look alike even with a sensor at every permitted site.
  indistinguishable: List<List<Int>>,
  // The nodes that no permitted site could hear, in ascending order.
  unheard: List<Int>,
}

// Whether these sensors tell apart every pair of nodes that all the sites together could.
pub spec fn Network.are_enough(self, sensors: [Int], start: StartTime) -> Bool {
  every a in 0..@node_count {
    every b in 0..a {
      if @look_alike(sensors, start, a, b) { @look_alike(@sites, start, a, b) }
    }
  }
}

// Whether these sensors hear every node that some permitted site could.
pub spec fn Network.hear_enough(self, sensors: [Int]) -> Bool {
  every node in 0..@node_count {
    if @is_heard(@sites, node) { @is_heard(sensors, node) }
  }
}

// Whether these sensors do all that a sensor at every permitted site would.
pub spec fn Network.do_whole_job(self, sensors: [Int], start: StartTime) -> Bool {
  @are_enough(sensors, start) and @hear_enough(sensors)
}

pub spec fn is_subset(some_nodes: [Int], nodes: [Int]) -> Bool {
  every node in some_nodes { nodes.has(node) }
}

// Chooses sensors that hear and tell apart all the nodes that the permitted sites can. None of them
// can be spared, though a smaller set may exist.
pub fn Network.place_sensors(self, start: StartTime) -> Placement {
  claim result.is_complete
    == (@all_differ(result.sensors, start)
      and every node in 0..@node_count { @is_heard(result.sensors, node) })
  claim @lists_look_alikes(@sites, start, result.indistinguishable)
  claim @lists_unheard(@sites, result.unheard)
  claim is_subset(result.sensors, @sites) and @are_enough(result.sensors, start)
  claim @hear_enough(result.sensors)

  // No sensor is redundant.
  claim every at in 0..result.sensors.size { not @do_whole_job(result.sensors.without(at), start) }

  // The sensors come from a search that always picks the best site.
  claim any picks: List<Int> {
    @are_greedy_picks(picks, start) and is_subset(result.sensors, picks)
  }

  // without_redundant halves its list at each level, so it's never more than about 30 calls deep.
  claim never panics except ["deep recursion"]
  claim terminates

  @fill_gaps([], start)
}

// Whether the placement is all that place_sensors claims, but the search went on from the installed
// sensors. Those that are kept come first.
pub spec fn Network.builds_on(
  self,
  installed: [Int],
  start: StartTime,
  placement: Placement,
) -> Bool {
  sensors = placement.sensors
  placement.is_complete
      == (@all_differ(sensors, start) and every node in 0..@node_count { @is_heard(sensors, node) })
    and @lists_look_alikes(@sites, start, placement.indistinguishable)
    and @lists_unheard(@sites, placement.unheard)
    and is_subset(sensors, @sites)
    and @do_whole_job(sensors, start)
    and (every at in 0..sensors.size { not @do_whole_job(sensors.without(at), start) })
    and any count in 0..=sensors.size {
      is_subset(sensors[..count], installed)
        and are_ascending_nodes(sensors[..count], @node_count)
        and @fill_only_gaps(installed, sensors[count..], start)
    }
}

// Whether each new sensor was the best pick, and would be needed even with every installed one.
pub spec fn Network.fill_only_gaps(self, installed: [Int], added: [Int], start: StartTime) -> Bool {
  (every at in 0..added.size { not @do_whole_job(installed + added.without(at), start) })
    and any picks: List<Int> {
      @are_greedy_after(installed, picks, start) and is_subset(added, picks)
    }
}

// Adds new sensors to the installed ones until together they hear and tell apart all the nodes that
// the permitted sites can. Then it leaves out any that can be spared, the new ones first.
pub fn Network.place_more_sensors(self, installed: [Int], start: StartTime) -> Placement
    fails Problem {
  claim succeeds == every sensor in installed { @is_site(sensor) }
  claim if fails {
    fails :not_a_site(node) and @is_lowest_non_site(installed, node)
  }

  claim if succeeds { @builds_on(installed.sorted().deduped(), start, result) }

  // No site is asked for when the installed sensors already do the whole job.
  claim if succeeds and @do_whole_job(installed, start) { is_subset(result.sensors, installed) }

  claim never panics except ["deep recursion"]
  claim terminates

  @check_sensors(installed)
  var in_order = installed.sorted()
  in_order.dedup()
  proof fewer_sensors_see_less(self, installed, in_order, start)
  @fill_gaps(in_order, start)
}

// The installed sensors and then the new picks, but only those that turn out to be needed.
fn Network.fill_gaps(self, installed: [Int], start: StartTime) -> Placement {
  proved require is_subset(installed, @sites), are_ascending_nodes(installed, @node_count)
  claim @builds_on(installed, start, result)
  claim if @do_whole_job(installed, start) { is_subset(result.sensors, installed) }
  claim never panics except ["deep recursion"]
  claim terminates

  at_best = @signatures(@sites, start)
  indistinguishable = at_best.groups()
  proof groups_are_look_alikes(self, at_best, indistinguishable)
  (goal, unheard) = (at_best.distinct_count(), at_best.unheard())
  proof all_sites_set_the_goal(self, at_best)
  proof unheard_nodes_are_listed(self, at_best)
  at_first = @signatures(installed, start)
  picks = @pick_sensors(at_first, goal, Tuning {})
  added = @without_redundant(picks, at_first, goal, unheard)

  // With nothing installed, the new sensors' signatures aren't worth working out.
  kept = if installed.is_empty() {
    List<Int>()
  } else {
    @without_redundant(installed, @signatures(added, start), goal, unheard)
  }

  proof kept_and_added_are_needed(self, installed, kept, added, start)
  prove (kept + added)[..kept.size] == kept and (kept + added)[kept.size..] == added
  sensors = kept + added
  proof enough_is_as_complete(self, sensors, start)

  // If the list isn't empty, its first node shows that the sensors miss one.
  prove if not unheard.is_empty() { not @is_heard(sensors, unheard[0]) }
  is_complete = indistinguishable.is_empty() and unheard.is_empty()
  Placement { sensors, is_complete, indistinguishable, unheard }
}

// Drops each sensor in turn if the rest still reach the goal, and miss only the `unheard` nodes.
// `others` are the signatures from the remaining sensors outside this list. Working by halves
// applies k sensors about k log k times in all, where leaving each one out would take k².
fn Network.without_redundant(
  self,
  sensors: [Int],
  others: Signatures,
  goal: Int,
  unheard: [Int],
) -> List<Int> {
  proved require @is_goal(others.start, goal), @lists_unheard(@sites, unheard)
  proved require @are_true(others), is_subset(sensors, @sites)
  proved require @do_whole_job(others.sensors + sensors, others.start)
  claim is_subset(result, sensors) and @do_whole_job(others.sensors + result, others.start)
  claim @are_all_needed(result, others.sensors, others.start)
  claim if are_ascending_nodes(sensors, @node_count) { are_ascending_nodes(result, @node_count) }
  decreases sensors.size

  proof same_nodes_are_unheard(self, others, unheard)
  if others.distinct_count() == goal and others.unheard() == unheard { return [] }
  if sensors.size <= 1 { return copy sensors }
  middle = sensors.size / 2
  (earlier, later) = (sensors[..middle], sensors[middle..])
  proof fewer_sensors_see_less(
    self,
    others.sensors + sensors,
    others.sensors + later + earlier,
    others.start,
  )
  kept = @without_redundant(earlier, others.with_sensors(self, later), goal, unheard)
  proof fewer_sensors_see_less(
    self,
    others.sensors + later + kept,
    others.sensors + kept + later,
    others.start,
  )
  kept_later = @without_redundant(later, others.with_sensors(self, kept), goal, unheard)
  proof halves_are_needed(self, others.sensors, later, kept, kept_later, others.start)
  kept + kept_later
}

fn Signatures.distinct_count(self) -> Int {
  claim result == @label_count()

  all_nodes(@nodes.size).count(node => @nodes[node].label == node)
}
