// The greedy search, which keeps picking the site that tells apart the most remaining pairs.

part of locating

// These only affect time and memory.
type Tuning {
  // How many sites to try one by one before scoring the rest on every core.
  tries: Size = 16,
  // A site's outliers are remembered only if they're at most one in this many of the nodes.
  min_uses: Size = 16,
}

// What stays the same while the sites are scored for one pick.
type Round { signatures: read Signatures, group_sizes: List<Size>, tuning: Tuning }

// Adds the best site until the nodes have `goal` distinct signatures, and then one more if that's
// needed to hear all that can be heard. It goes on from the signatures that the installed sensors
// give, and returns just the new picks.
fn Network.pick_sensors(self, installed: Signatures, goal: Int, tuning: Tuning) -> List<Int> {
  proved require @match_their_sensors(installed), @is_goal(installed.start, goal)
  claim is_subset(result, @sites)
    and @do_whole_job(installed.sensors + result, installed.start)
    and @are_greedy_after(installed.sensors, result, installed.start)
  claim never panics
  claim terminates

  var sensors = List<Int>(), signatures = installed
  var memories = List.filled(@sites.size, SiteMemory { bound: @node_count * @node_count })
  while signatures.distinct_count() < goal {
    invariant signatures.start == installed.start
      and signatures.sensors == installed.sensors + sensors
      and @match_their_sensors(signatures)

    // Each pick so far was the best, and nothing that's remembered is wrong.
    invariant @are_greedy_after(installed.sensors, sensors, installed.start)
      and @memories_hold(memories, signatures)

    // No site is picked twice.
    decreases @sites.count(site => not sensors.has(site))

    sensor = @best_pick(signatures, edit memories, tuning)
    sensors.push(sensor)
    after = signatures.with_sensor(self, sensor)
    proof sensor_keeps_signatures(self, signatures.sensors, sensor, signatures, after)
    @allow_for_new_references(signatures, sensor, after, edit memories)
    signatures = after
  }

  if @site_for_unheard(signatures) is some(site) { sensors.push(site) }
  sensors
}

// The lowest site that hears the nodes that no sensor does, if any site can. Those nodes look alike
// to these sensors, and so to all the sites: one that hears the first of them hears them all.
fn Network.site_for_unheard(self, signatures: Signatures) -> Int? {
  proved require @match_their_sensors(signatures), @are_enough(signatures.sensors, signatures.start)
  claim if result is some(pick) {
    @is_first_to_hear(signatures.sensors, pick) and @hear_enough(signatures.sensors + [pick])
  } else {
    @hear_enough(signatures.sensors)
  }

  claim never panics
  claim terminates

  unheard = signatures.unheard()
  node = try unheard.first()
  @sites.first_where(site => @travel_time(node, site) is not none)
}

// The best site, or else the best reference.
fn Network.best_pick(
  self,
  signatures: Signatures,
  edit memories: List<SiteMemory>,
  tuning: Tuning,
) -> Int {
  proved require @match_their_sensors(signatures), @memories_hold(memories, signatures)
  proved require not @are_enough(signatures.sensors, signatures.start)
  claim @is_best_pick(signatures.sensors, signatures.start, result)
    and @memories_hold(memories, signatures)
  claim @sites.has(result) and not signatures.sensors.has(result)
  claim never panics
  claim terminates

  prove every site in @sites {
    @split_count(signatures, site) == @pairs_gained(signatures.sensors, signatures.start, site)
  } by {
    splits_are_gained(self, signatures, site)
  }

  round = Round { signatures, group_sizes: signatures.group_sizes(), tuning }
  pick = @best_site(round, edit memories) else @best_reference(signatures)
  proof sensor_gains_nothing(self, signatures.sensors, signatures.start, pick)
  pick
}

// The site that tells apart the most pairs that still look alike, unless none tells any apart. A
// site needn't be scored again if another is known to beat its bound.
fn Network.best_site(self, round: Round, edit memories: List<SiteMemory>) -> Int? {
  proved require @is_round(round), @memories_hold(memories, round.signatures)
  claim @memories_hold(memories, round.signatures)
  claim if result is some(pick) {
    is_winner(@sites, pick, site => @split_count(round.signatures, site))
  } else {
    every site in @sites { @split_count(round.signatures, site) == 0 }
  }

  claim never panics
  claim terminates

  // Each try scans all the bounds, which is quicker in a list of their own.
  var bounds = bounds_of(memories), most_seen = 0
  for _ in 0..round.tuning.tries {
    invariant @memories_hold(memories, round.signatures) and bounds == bounds_of(memories)

    // So a site whose bound is below `most_seen` can't be the best.
    invariant @is_some_gain(round.signatures, most_seen)

    leader = try find_leader(bounds)
    @rescore(@sites[leader], round, edit memories[leader])
    gain = memories[leader].bound
    if gain == bounds[leader] { return @sites[leader] }
    bounds[leader] = gain
    most_seen = max(most_seen, gain)
  }

  @rescore_contenders(most_seen, round, edit memories)
  @sites[try find_leader(bounds_of(memories))]
}

// Scores, on every core, each site that might still gain the most. Some site is known to gain
// `most_seen`, unless that's 0.
fn Network.rescore_contenders(self, most_seen: Int, round: Round, edit memories: List<SiteMemory>) {
  proved require @is_round(round), @memories_hold(memories, round.signatures)
  proved require @is_some_gain(round.signatures, most_seen)
  claim @memories_hold(memories, round.signatures)

  // Each bound is exact, or some site is known to beat it.
  claim every at, site in @sites {
    memories[at].bound == @split_count(round.signatures, site)
      or any other in @sites { memories[at].bound < @split_count(round.signatures, other) }
  }

  claim never panics
  claim terminates

  // The tries may all have gone to the branch that just got a sensor, and found no gain to beat.
  // Sites with remembered outliers are quick to score, so they go first, and rule out most others.
  is_quick = memories.map(memory => memory.has_outliers())
  parallel.each_index(@sites.size, at => {
    if is_quick[at] and memories[at].bound >= most_seen {
      @rescore(@sites[at], round, edit memories[at])
    }
  })

  var to_beat = most_seen
  for at, memory in memories {
    invariant to_beat >= most_seen and @is_some_gain(round.signatures, to_beat)

    if is_quick[at] { to_beat = max(to_beat, memory.bound) }
  }

  parallel.each_index(@sites.size, at => {
    if not is_quick[at] and memories[at].bound >= to_beat {
      @rescore(@sites[at], round, edit memories[at])
    }
  })
}

// The position of the first of the largest counts, unless they're all 0.
fn find_leader(counts: [PairCount]) -> Int? {
  claim if result is some(leader) {
    0 <= leader < counts.size and counts[leader] > 0 and every at, count in counts {
      count < counts[leader] or (count == counts[leader] and leader <= at)
    }
  } else {
    every count in counts { count == 0 }
  }

  leader = try counts.find_min_by(count => -count)
  if counts[leader] > 0 { leader } else { none }
}
