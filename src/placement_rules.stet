// The rules that a placement follows, whichever call made it.

part of locating

// Whether the placement follows every rule. The installed sensors are in ascending order, and there
// are none for a placement from nothing.
pub spec fn Network.follows_placement_rules(
  self,
  installed: [Int],
  start: StartTime,
  placement: Placement,
) -> Bool {
  sensors = placement.sensors
  placement.is_complete == @are_complete(sensors, start)
    and @lists_look_alikes(@sites, start, placement.indistinguishable)
    and @lists_unheard(@sites, placement.unheard)
    and is_subset(sensors, @sites)
    and @do_whole_job(sensors, start)
    and @are_all_needed(sensors, [], start)
    and @are_kept_then_added(sensors, installed, start)
    // No site is asked for when the installed sensors already do the whole job.
    and if @do_whole_job(installed, start) { is_subset(sensors, installed) }
}

// Whether these sensors hear every node, and give each a distinct signature.
pub spec fn Network.are_complete(self, sensors: [Int], start: StartTime) -> Bool {
  @all_differ(sensors, start) and every node in 0..@node_count { @is_heard(sensors, node) }
}

// Whether these sensors tell apart every pair of nodes that all the sites together could.
pub spec fn Network.are_enough(self, sensors: [Int], start: StartTime) -> Bool {
  every a in 0..@node_count {
    every b in 0..a {
      if @look_alike(sensors, start, a, b) { @look_alike(@sites, start, a, b) }
    }
  }
}

// Whether these sensors hear every node that some permitted site could.
pub spec fn Network.hear_enough(self, sensors: [Int]) -> Bool {
  every node in 0..@node_count {
    if @is_heard(@sites, node) { @is_heard(sensors, node) }
  }
}

// Whether these sensors do all that a sensor at every permitted site would.
pub spec fn Network.do_whole_job(self, sensors: [Int], start: StartTime) -> Bool {
  @are_enough(sensors, start) and @hear_enough(sensors)
}

// Whether none of the sensors can be spared, even with the help of the others.
pub spec fn Network.are_all_needed(self, sensors: [Int], others: [Int], start: StartTime) -> Bool {
  every at in 0..sensors.size { not @do_whole_job(others + sensors.without(at), start) }
}

// Whether the sensors are some of the installed ones, in ascending order, and then well chosen new
// ones.
pub spec fn Network.are_kept_then_added(
  self,
  sensors: [Int],
  installed: [Int],
  start: StartTime,
) -> Bool {
  any count in 0..=sensors.size {
    is_subset(sensors[..count], installed)
      and are_ascending_nodes(sensors[..count], @node_count)
      and @are_best_additions(sensors[count..], installed, start)
  }
}

// Whether each new sensor was the best pick, and would be needed even with every installed one.
pub spec fn Network.are_best_additions(
  self,
  added: [Int],
  installed: [Int],
  start: StartTime,
) -> Bool {
  @are_all_needed(added, installed, start) and any picks: List<Int> {
    @are_greedy_after(installed, picks, start) and is_subset(added, picks)
  }
}
