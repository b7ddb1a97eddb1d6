// The greedy search, which keeps picking the site that tells apart the most remaining pairs.

part of locating

// These only affect time and memory.
type Tuning {
  // How many sites to try one by one before scoring the rest on every core.
  tries: Size = 16,
  // A site's outliers are kept only if they're at most one in this many of the nodes.
  min_uses: Size = 16,
}

// Adds the best site until the nodes have `goal` distinct signatures, and then one more if that's
// needed to hear all that can be heard. It goes on from the signatures that the installed sensors
// give, and returns just the new picks.
fn Network.pick_sensors(self, installed: Signatures, goal: Int, tuning: Tuning) -> List<Int> {
  proved require @are_true(installed), @is_goal(installed.start, goal)
  claim is_subset(result, @sites)
    and @do_whole_job(installed.sensors + result, installed.start)
    and @are_greedy_after(installed.sensors, result, installed.start)
  claim never panics
  claim terminates

  var sensors = List<Int>(), signatures = installed
  var gains: List<PairCount> = List.filled(@sites.size, @node_count * @node_count)
  var kept = List.filled(@sites.size, Kept {})
  while signatures.distinct_count() < goal {
    invariant signatures.start == installed.start
      and signatures.sensors == installed.sensors + sensors
      and @are_true(signatures)

    // Each pick so far was the best, no remembered gain is too low, and no kept list is wrong.
    invariant @are_greedy_after(installed.sensors, sensors, installed.start)
      and @are_bounds(signatures, gains)
      and @are_current(kept, signatures)

    // No site is picked twice.
    decreases @sites.count(site => not sensors.has(site))

    sensor = @best_pick(signatures, edit gains, edit kept, tuning)
    sensors.push(sensor)
    after = signatures.with_sensor(self, sensor)
    proof sensor_keeps_signatures(self, signatures.sensors, sensor, signatures, after)
    @allow_for_new_references(signatures, sensor, after, edit gains, edit kept)
    signatures = after
  }

  if @site_for_unheard(signatures) is some(site) { sensors.push(site) }
  sensors
}

// The lowest site that hears the nodes that no sensor does, if any site can. Those nodes look alike
// to these sensors, and so to all the sites: one that hears the first of them hears them all.
fn Network.site_for_unheard(self, signatures: Signatures) -> Int? {
  proved require @are_true(signatures), @are_enough(signatures.sensors, signatures.start)
  claim if result is some(pick) {
    @is_first_to_hear(signatures.sensors, pick) and @hear_enough(signatures.sensors + [pick])
  } else {
    @hear_enough(signatures.sensors)
  }

  claim never panics
  claim terminates

  unheard = signatures.unheard()
  node = try unheard.first()
  @sites.first_where(site => @travel_time(node, site) is not none)
}

// The best site, or else the best reference.
fn Network.best_pick(
  self,
  signatures: Signatures,
  edit gains: List<PairCount>,
  edit kept: List<Kept>,
  tuning: Tuning,
) -> Int {
  proved require @are_true(signatures),
    @are_bounds(signatures, gains),
    @are_current(kept, signatures)
  proved require not @are_enough(signatures.sensors, signatures.start)
  claim @is_best_pick(signatures.sensors, signatures.start, result)
    and @are_bounds(signatures, gains)
    and @are_current(kept, signatures)
  claim @sites.has(result) and not signatures.sensors.has(result)
  claim never panics
  claim terminates

  prove every site in @sites {
    @split_count(signatures, site) == @pairs_gained(signatures.sensors, signatures.start, site)
  } by {
    splits_are_gained(self, signatures, site)
  }

  pick = @best_site(signatures, edit gains, edit kept, tuning) else @best_reference(signatures)
  proof sensor_gains_nothing(self, signatures.sensors, signatures.start, pick)
  pick
}

// The site that tells apart the most pairs that still look alike, unless none tells any apart.
// `gains` has an upper bound on each site's gain. So a site needn't be scored again if another is
// known to beat its bound.
fn Network.best_site(
  self,
  signatures: Signatures,
  edit gains: List<PairCount>,
  edit kept: List<Kept>,
  tuning: Tuning,
) -> Int? {
  proved require signatures.nodes.size == @node_count,
    @are_bounds(signatures, gains),
    @are_current(kept, signatures)
  claim @are_bounds(signatures, gains) and @are_current(kept, signatures)
  claim if result is some(pick) {
    is_winner(@sites, pick, site => @split_count(signatures, site))
  } else {
    every site in @sites { @split_count(signatures, site) == 0 }
  }

  claim never panics
  claim terminates

  sizes = signatures.group_sizes()
  var most_seen = 0
  for _ in 0..tuning.tries {
    invariant @are_bounds(signatures, gains) and @are_current(kept, signatures)
    invariant most_seen == 0 or any site in @sites { @split_count(signatures, site) == most_seen }

    leader = try find_leader(gains)
    gain = @gain(@sites[leader], signatures, sizes, edit kept[leader], tuning.min_uses)
    if gain == gains[leader] { return @sites[leader] }
    gains[leader] = gain
    most_seen = max(most_seen, gain)
  }

  // The tries may all have gone to the branch that just got a sensor, and found no gain to beat.
  // Sites with kept outliers are quick to score, so they go first, and rule out most of the others.
  is_quick = kept.map(each => each.uses_left > 0)
  is_slow = is_quick.map(each => not each)
  most_seen = @score_sites(is_quick, most_seen, signatures, sizes, edit gains, edit kept, tuning)
  _ = @score_sites(is_slow, most_seen, signatures, sizes, edit gains, edit kept, tuning)
  @sites[try find_leader(gains)]
}

// Scores each chosen site whose bound is at least `most_seen`, on every core. Returns the most that
// has now been seen.
fn Network.score_sites(
  self,
  is_chosen: [Bool],
  most_seen: Int,
  signatures: Signatures,
  sizes: [Size],
  edit gains: List<PairCount>,
  edit kept: List<Kept>,
  tuning: Tuning,
) -> Int {
  proved require is_chosen.size == @sites.size, signatures.nodes.size == @node_count
  proved require signatures.has_sizes(sizes)
  proved require @are_bounds(signatures, gains), @are_current(kept, signatures)
  claim @are_bounds(signatures, gains) and @are_current(kept, signatures)
  claim every at, site in @sites {
    if is_chosen[at] {
      gains[at] < most_seen or gains[at] == @split_count(signatures, site)
    } else {
      gains[at] == (old gains)[at]
    }
  }

  claim result >= most_seen
  claim result == most_seen or any site in @sites { @split_count(signatures, site) == result }
  claim never panics
  claim terminates

  parallel.each_index(@sites.size, at => {
    if is_chosen[at] and gains[at] >= most_seen {
      gains[at] = @gain(@sites[at], signatures, sizes, edit kept[at], tuning.min_uses)
    }
  })

  var most = most_seen
  for at, gain in gains {
    if is_chosen[at] { most = max(most, gain) }
  }

  most
}

// The position of the first of the largest gains, unless nothing is gained.
fn find_leader(gains: [PairCount]) -> Int? {
  claim if result is some(leader) {
    0 <= leader < gains.size and gains[leader] > 0 and every at, gain in gains {
      gain < gains[leader] or (gain == gains[leader] and leader <= at)
    }
  } else {
    every gain in gains { gain == 0 }
  }

  leader = try gains.find_min_by(gain => -gain)
  if gains[leader] > 0 { leader } else { none }
}
