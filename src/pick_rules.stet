// Which site is the best one to pick next.

part of locating

// Whether the two nodes look alike to the sensors, and wouldn't with one more at the site.
pub spec fn Network.is_gained(
  self,
  sensors: [Int],
  start: StartTime,
  site: Int,
  a: Int,
  b: Int,
) -> Bool {
  @look_alike(sensors, start, a, b) and not @look_alike(sensors + [site], start, a, b)
}

pub spec fn Network.pairs_gained(self, sensors: [Int], start: StartTime, site: Int) -> Int {
  opaque

  claim result >= 0

  pair_count(range_list(0, @node_count), (a, b) => @is_gained(sensors, start, site, a, b))
}

// Whether no sensor hears either node, and their times to the site differ.
pub spec fn Network.is_unheard_gain(self, sensors: [Int], site: Int, a: Int, b: Int) -> Bool {
  (every s in sensors { @time(a, s) is none and @time(b, s) is none })
    and @time(a, site) != @time(b, site)
}

pub spec fn Network.unheard_pairs_gained(self, sensors: [Int], site: Int) -> Int {
  opaque

  claim result >= 0

  pair_count(range_list(0, @node_count), (a, b) => @is_unheard_gain(sensors, site, a, b))
}

// Whether the pick is the lowest of the sites that gain the most, and gains something.
pub spec fn is_winner(sites: [Int], pick: Int, gain: fn(Int) -> Int) -> Bool {
  sites.has(pick) and gain(pick) > 0 and every site in sites {
    gain(site) < gain(pick) or (gain(site) == gain(pick) and pick <= site)
  }
}

// Whether the pick is the lowest of the sites that hear some node that the sensors don't.
pub spec fn Network.is_first_to_hear(self, sensors: [Int], pick: Int) -> Bool {
  @sites.has(pick) and any node in 0..@node_count {
    not @is_heard(sensors, node)
      and @time(node, pick) is not none
      and every site in @sites { @time(node, site) is none or pick <= site }
  }
}

// Whether it's the site that tells apart the most remaining pairs, or the best reference if none
// tells any apart. Once no pairs remain, it's the first site that hears a node that's still
// unheard.
pub spec fn Network.is_best_pick(self, sensors: [Int], start: StartTime, pick: Int) -> Bool {
  opaque
  if @are_enough(sensors, start) {
    @is_first_to_hear(sensors, pick)
  } else if every site in @sites { @pairs_gained(sensors, start, site) == 0 } {
    is_winner(@sites, pick, site => @unheard_pairs_gained(sensors, site))
  } else {
    is_winner(@sites, pick, site => @pairs_gained(sensors, start, site))
  }
}

// Whether each pick is the best one to add to the installed sensors and the picks before it.
pub spec fn Network.are_greedy_after(
  self,
  installed: [Int],
  picks: [Int],
  start: StartTime,
) -> Bool {
  every at, pick in picks { @is_best_pick(installed + picks[..at], start, pick) }
}
