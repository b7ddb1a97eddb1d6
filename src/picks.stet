// The greedy search, which keeps picking the site that tells apart the most remaining pairs.

part of locating

// Whether the two nodes look alike to the sensors, and wouldn't with one more at the site.
pub spec fn Network.is_gained(
  self,
  sensors: [Int],
  start: StartTime,
  site: Int,
  a: Int,
  b: Int,
) -> Bool {
  @look_alike(sensors, start, a, b) and not @look_alike(sensors + [site], start, a, b)
}

pub spec fn Network.pairs_gained(self, sensors: [Int], start: StartTime, site: Int) -> Int {
  opaque

  claim result >= 0

  pair_count(range_list(0, @node_count), (a, b) => @is_gained(sensors, start, site, a, b))
}

// Whether no sensor hears either node, and their times to the site differ.
pub spec fn Network.is_unheard_gain(self, sensors: [Int], site: Int, a: Int, b: Int) -> Bool {
  (every s in sensors { @time(a, s) is none and @time(b, s) is none })
    and @time(a, site) != @time(b, site)
}

pub spec fn Network.unheard_pairs_gained(self, sensors: [Int], site: Int) -> Int {
  opaque

  claim result >= 0

  pair_count(range_list(0, @node_count), (a, b) => @is_unheard_gain(sensors, site, a, b))
}

// Whether the pick is the lowest of the sites that gain the most, and gains something.
pub spec fn is_winner(sites: [Int], pick: Int, gain: fn(Int) -> Int) -> Bool {
  sites.has(pick) and gain(pick) > 0 and every site in sites {
    gain(site) < gain(pick) or (gain(site) == gain(pick) and pick <= site)
  }
}

// Whether the pick is the lowest of the sites that hear some node that the sensors don't.
pub spec fn Network.is_first_to_hear(self, sensors: [Int], pick: Int) -> Bool {
  @sites.has(pick) and any node in 0..@node_count {
    not @is_heard(sensors, node)
      and @time(node, pick) is not none
      and every site in @sites { @time(node, site) is none or pick <= site }
  }
}

// Whether it's the site that tells apart the most remaining pairs, or the best reference if none
// tells any apart. Once no pairs remain, it's the first site that hears a node that's still
// unheard.
pub spec fn Network.is_best_pick(self, sensors: [Int], start: StartTime, pick: Int) -> Bool {
  opaque
  if @are_enough(sensors, start) {
    @is_first_to_hear(sensors, pick)
  } else if every site in @sites { @pairs_gained(sensors, start, site) == 0 } {
    is_winner(@sites, pick, site => @unheard_pairs_gained(sensors, site))
  } else {
    is_winner(@sites, pick, site => @pairs_gained(sensors, start, site))
  }
}

// Whether each pick is the best one to add to the installed sensors and the picks before it.
pub spec fn Network.are_greedy_after(
  self,
  installed: [Int],
  picks: [Int],
  start: StartTime,
) -> Bool {
  every at, pick in picks { @is_best_pick(installed + picks[..at], start, pick) }
}

// These only affect time and memory.
type Tuning {
  // How many sites to try one by one before scoring the rest on every core.
  tries: Size = 16,
  // A site's outliers are kept only if they're at most one in this many of the nodes.
  min_uses: Size = 16,
}

// Adds the best site until the nodes have `goal` distinct signatures, and then one more if that's
// needed to hear all that can be heard. It goes on from the signatures that the installed sensors
// give, and returns just the new picks.
fn Network.pick_sensors(self, installed: Signatures, goal: Int, tuning: Tuning) -> List<Int> {
  proved require @are_true(installed), @is_goal(installed.start, goal)
  claim is_subset(result, @sites)
    and @do_whole_job(installed.sensors + result, installed.start)
    and @are_greedy_after(installed.sensors, result, installed.start)
  claim never panics
  claim terminates

  var sensors = List<Int>(), signatures = installed
  var gains: List<PairCount> = List.filled(@sites.size, @node_count * @node_count)
  var kept = List.filled(@sites.size, Kept {})
  while signatures.distinct_count() < goal {
    invariant signatures.start == installed.start
      and signatures.sensors == installed.sensors + sensors
      and @are_true(signatures)

    // Each pick so far was the best, no remembered gain is too low, and no kept list is wrong.
    invariant @are_greedy_after(installed.sensors, sensors, installed.start)
      and @are_bounds(signatures, gains)
      and @are_current(kept, signatures)

    // No site is picked twice.
    decreases @sites.count(site => not sensors.has(site))

    sensor = @best_pick(signatures, edit gains, edit kept, tuning)
    sensors.push(sensor)
    after = signatures.with_sensor(self, sensor)
    proof sensor_keeps_signatures(self, signatures.sensors, sensor, signatures, after)
    @allow_for_new_references(signatures, sensor, after, edit gains, edit kept)
    signatures = after
  }

  if @site_for_unheard(signatures) is some(site) { sensors.push(site) }
  sensors
}

// The lowest site that hears the nodes that no sensor does, if any site can. Those nodes look alike
// to these sensors, and so to all the sites: one that hears the first of them hears them all.
fn Network.site_for_unheard(self, signatures: Signatures) -> Int? {
  proved require @are_true(signatures), @are_enough(signatures.sensors, signatures.start)
  claim if result is some(pick) {
    @is_first_to_hear(signatures.sensors, pick) and @hear_enough(signatures.sensors + [pick])
  } else {
    @hear_enough(signatures.sensors)
  }

  claim never panics
  claim terminates

  unheard = signatures.unheard()
  node = try unheard.first()
  @sites.first_where(site => @travel_time(node, site) is not none)
}

// A new sensor changes a site's clue only for nodes that the site hears, and that have just got a
// reference to measure it against. Then its gain may grow by their pairs, and its outliers change.
fn Network.allow_for_new_references(
  self,
  before: Signatures,
  sensor: Int,
  after: Signatures,
  edit gains: List<PairCount>,
  edit kept: List<Kept>,
) {
  proved require @are_true(before), @sites.has(sensor), is_split_by(self, sensor, before, after)
  proved require @are_bounds(before, gains), @are_current(kept, before)
  claim @are_bounds(after, gains) and @are_current(kept, after)
  claim never panics
  claim terminates

  newly_heard = all_nodes(@node_count).filter(node => {
    before.start is :unknown
      and before.nodes[node].reference is none
      and after.nodes[node].reference is not none
  })

  counts = @heard_counts(newly_heard)
  for at, site in @sites {
    invariant gains.size == @sites.size and every i, each in @sites {
      if i < at { @split_count(after, each) <= gains[i] } else { gains[i] == (old gains)[i] }
    }

    invariant kept.size == @sites.size and every i, each in @sites {
      @is_current(kept[i], if i < at { after } else { before }, each)
    }

    count = counts[at]
    prove count
      == range_list(0, @node_count).count(node => @clue_may_change(before, after, site, node))
    proof sensor_adds_few_splits(self, sensor, before, after, site)
    proof sensor_keeps_outliers(self, sensor, before, after, site, kept[at])
    if count > 0 {
      gains[at] = min(gains[at] + count * count, @node_count * @node_count)
      kept[at] = Kept {}
    }
  }
}

// How many of these nodes each site hears.
fn Network.heard_counts(self, nodes: [Int]) -> List<Int> {
  proved require every node in nodes { 0 <= node < @node_count }
  claim result.size == @sites.size and every at, site in @sites {
    result[at] == nodes.count(node => @time(node, site) is not none)
  }

  claim never panics
  claim terminates

  parallel.map(@sites, site => nodes.count(node => @travel_time(node, site) is not none))
}

// The best site, or else the best reference.
fn Network.best_pick(
  self,
  signatures: Signatures,
  edit gains: List<PairCount>,
  edit kept: List<Kept>,
  tuning: Tuning,
) -> Int {
  proved require @are_true(signatures),
    @are_bounds(signatures, gains),
    @are_current(kept, signatures)
  proved require not @are_enough(signatures.sensors, signatures.start)
  claim @is_best_pick(signatures.sensors, signatures.start, result)
    and @are_bounds(signatures, gains)
    and @are_current(kept, signatures)
  claim @sites.has(result) and not signatures.sensors.has(result)
  claim never panics
  claim terminates

  prove every site in @sites {
    @split_count(signatures, site) == @pairs_gained(signatures.sensors, signatures.start, site)
  } by {
    splits_are_gained(self, signatures, site)
  }

  pick = @best_site(signatures, edit gains, edit kept, tuning) else @best_reference(signatures)
  proof sensor_gains_nothing(self, signatures.sensors, signatures.start, pick)
  pick
}

type PairCount = Int where 0 <= it <= 1 << 60

// The site that tells apart the most pairs that still look alike, unless none tells any apart.
// `gains` has an upper bound on each site's gain. So a site needn't be scored again if another is
// known to beat its bound.
fn Network.best_site(
  self,
  signatures: Signatures,
  edit gains: List<PairCount>,
  edit kept: List<Kept>,
  tuning: Tuning,
) -> Int? {
  proved require signatures.nodes.size == @node_count,
    @are_bounds(signatures, gains),
    @are_current(kept, signatures)
  claim @are_bounds(signatures, gains) and @are_current(kept, signatures)
  claim if result is some(pick) {
    is_winner(@sites, pick, site => @split_count(signatures, site))
  } else {
    every site in @sites { @split_count(signatures, site) == 0 }
  }

  claim never panics
  claim terminates

  sizes = signatures.group_sizes()
  var most_seen = 0
  for _ in 0..tuning.tries {
    invariant @are_bounds(signatures, gains) and @are_current(kept, signatures)
    invariant most_seen == 0 or any site in @sites { @split_count(signatures, site) == most_seen }

    leader = try find_leader(gains)
    gain = @gain(@sites[leader], signatures, sizes, edit kept[leader], tuning.min_uses)
    if gain == gains[leader] { return @sites[leader] }
    gains[leader] = gain
    most_seen = max(most_seen, gain)
  }

  // The tries may all have gone to the branch that just got a sensor, and found no gain to beat.
  // Sites with kept outliers are quick to score, so they go first, and rule out most of the others.
  is_quick = kept.map(each => each.uses_left > 0)
  is_slow = is_quick.map(each => not each)
  most_seen = @score_sites(is_quick, most_seen, signatures, sizes, edit gains, edit kept, tuning)
  _ = @score_sites(is_slow, most_seen, signatures, sizes, edit gains, edit kept, tuning)
  @sites[try find_leader(gains)]
}

// Scores each chosen site whose bound is at least `most_seen`, on every core. Returns the most that
// has now been seen.
fn Network.score_sites(
  self,
  is_chosen: [Bool],
  most_seen: Int,
  signatures: Signatures,
  sizes: [Size],
  edit gains: List<PairCount>,
  edit kept: List<Kept>,
  tuning: Tuning,
) -> Int {
  proved require is_chosen.size == @sites.size, signatures.nodes.size == @node_count
  proved require signatures.has_sizes(sizes)
  proved require @are_bounds(signatures, gains), @are_current(kept, signatures)
  claim @are_bounds(signatures, gains) and @are_current(kept, signatures)
  claim every at, site in @sites {
    if is_chosen[at] {
      gains[at] < most_seen or gains[at] == @split_count(signatures, site)
    } else {
      gains[at] == (old gains)[at]
    }
  }

  claim result >= most_seen
  claim result == most_seen or any site in @sites { @split_count(signatures, site) == result }
  claim never panics
  claim terminates

  parallel.each_index(@sites.size, at => {
    if is_chosen[at] and gains[at] >= most_seen {
      gains[at] = @gain(@sites[at], signatures, sizes, edit kept[at], tuning.min_uses)
    }
  })

  var most = most_seen
  for at, gain in gains {
    if is_chosen[at] { most = max(most, gain) }
  }

  most
}

// The position of the first of the largest gains, unless nothing is gained.
fn find_leader(gains: [PairCount]) -> Int? {
  claim if result is some(leader) {
    0 <= leader < gains.size and gains[leader] > 0 and every at, gain in gains {
      gain < gains[leader] or (gain == gains[leader] and leader <= at)
    }
  } else {
    every gain in gains { gain == 0 }
  }

  leader = try gains.find_min_by(gain => -gain)
  if gains[leader] > 0 { leader } else { none }
}

// When the start is unknown, nodes that no sensor hears yet may need two sensors to tell them
// apart, so that no site gains anything alone. This is the first of the two.
fn Network.best_reference(self, signatures: Signatures) -> Int {
  proved require @are_true(signatures), not @are_enough(signatures.sensors, signatures.start)
  proved require every site in @sites { @split_count(signatures, site) == 0 }
  claim is_winner(@sites, result, site => @unheard_pairs_gained(signatures.sensors, site))
  claim never panics
  claim terminates

  unheard = signatures.unheard()
  gains = parallel.map(@sites, site => @unequal_times(unheard, site))
  prove every at, site in @sites {
    gains[at] == @unheard_pairs_gained(signatures.sensors, site)
  } by {
    unheard_pairs_are_gained(self, signatures, site)
  }

  if find_leader(gains) is some(leader) { return @sites[leader] }
  proof nothing_to_gain(self, signatures)
  panic("nodes that two sites tell apart differ in their time to one of them")
}

// How many pairs of these nodes have different times to the site.
fn Network.unequal_times(self, nodes: [Int], site: Int) -> PairCount {
  proved require @sites.has(site), are_ascending_nodes(nodes, @node_count)
  claim result == pair_count(nodes, (a, b) => @time(a, site) != @time(b, site))
  claim never panics
  claim terminates

  proof few_nodes_ascend(nodes, @node_count)
  times: List<Int> = nodes.filter_map(node => @travel_time(node, site).map(time => Int(time)))
  prove times == nodes.filter_map(node => @plain_time(node, site))
  proof apart_pairs_are_gaps(
    nodes,
    node => @plain_time(node, site),
    node => @plain_time(node, site),
    (a, b) => @time(a, site) != @time(b, site),
  )
  unequal_pairs(times, nodes.size)
}

// How many pairs of some nodes have different clues, given the clues of those that have one.
fn unequal_pairs(take clues: List<Int>, node_count: Size) -> PairCount {
  proved require clues.size <= node_count <= max_count
  claim result
    == (old clues).size * (node_count - (old clues).size) + gap_count(old clues, old clues)
  claim never panics
  claim terminates

  clues.sort_by_int(clue => clue)
  proof order_keeps_gap_count(clues, clues, old clues, old clues)
  clues.size * (node_count - clues.size) + count_unequal(clues)
}

// How many pairs of these clues differ. They're in ascending order.
fn count_unequal(clues: [Int]) -> PairCount {
  proved require clues.size <= max_count
  proved require clues.sorted((a, b) => a < b)
  claim result == gap_count(clues, clues) and result <= clues.size * max_count
  claim never panics
  claim terminates

  var pairs = 0, smaller = 0
  for at in 0..clues.size {
    // `smaller` is how many clues are less than the previous one.
    invariant if at == 0 {
      smaller == 0
    } else {
      0 <= smaller < at and every i, clue in clues { (clue < clues[at - 1]) == (i < smaller) }
    }

    if at > 0 and clues[at] != clues[at - 1] { smaller = at }
    spec current = clues[at]
    proof count_of_prefix(clues, smaller, clue => clue < current)
    pairs += smaller
  }

  pairs
}

fn Signatures.unheard(self) -> List<Int> {
  claim result == @unheard_nodes() and are_ascending_nodes(result, @nodes.size)

  all_nodes(@nodes.size).filter(node => @nodes[node].reference is none)
}
