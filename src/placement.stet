// Choosing the sensors: a greedy search, and then a pass that drops those it no longer needs.

part of locating

pub data Placement {
  // In the order in which they were picked.
  sensors: List<Int>,
  // Whether these sensors give every node a distinct signature.
  is_complete: Bool,
  // The groups of nodes that would look alike even with a sensor at every permitted site.
  indistinguishable: List<List<Int>>,
}

// Whether these sensors tell apart every pair of nodes that all the sites together could.
pub spec fn Network.are_enough(self, sensors: [Int], start: StartTime) -> Bool {
  every a in 0..@node_count {
    every b in 0..a {
      if @look_alike(sensors, start, a, b) { @look_alike(@sites, start, a, b) }
    }
  }
}

pub spec fn is_subset(some_nodes: [Int], nodes: [Int]) -> Bool {
  every node in some_nodes { nodes.has(node) }
}

// Chooses sensors that tell apart all the nodes that the permitted sites can. None of them can be
// spared, though a smaller set may exist.
pub fn Network.place_sensors(self, start: StartTime) -> Placement {
  claim result.is_complete == @all_differ(result.sensors, start)
  claim @lists_look_alikes(@sites, start, result.indistinguishable)
  claim is_subset(result.sensors, @sites) and @are_enough(result.sensors, start)

  // No sensor is redundant.
  claim every at in 0..result.sensors.size { not @are_enough(result.sensors.without(at), start) }

  at_best = @signatures(@sites, start)
  indistinguishable = at_best.groups()
  prove @lists_look_alikes(@sites, start, indistinguishable)
  goal = at_best.distinct_count()
  proof all_sites_set_the_goal(self, at_best)
  picks = @pick_sensors(start, goal, quick_tries)
  sensors = @without_redundant(picks, @signatures([], start), goal)
  proof enough_is_as_complete(self, sensors, start)
  Placement { sensors, is_complete: indistinguishable.is_empty(), indistinguishable }
}

// Adds the best site until the nodes have `goal` distinct signatures.
fn Network.pick_sensors(self, start: StartTime, goal: Int, tries: Size) -> List<Int> {
  proved require @is_goal(start, goal)
  claim is_subset(result, @sites) and @are_enough(result, start)

  var sensors = List<Int>(), signatures = Signatures.new(@node_count, start)
  var gains = List<Int>()
  while signatures.distinct_count() < goal {
    invariant signatures.start == start and signatures.sensors == sensors and @are_true(signatures)

    sensor = @best_site(signatures, edit gains, tries) else @best_reference(signatures)
    sensors.push(sensor)
    unheard_count = signatures.unheard().size
    spec before = signatures
    signatures = signatures.with_sensor(self, sensor)
    proof sensor_keeps_signatures(self, before.sensors, sensor, before, signatures)

    // A site's gain can only grow when a node gets a reference to measure it against.
    if start is :unknown and signatures.unheard().size < unheard_count { gains.clear() }
  }

  proof goal_decides(self, signatures, goal)
  sensors
}

// How many sites to try one by one before scoring them all on every core. It only affects speed.
const quick_tries = 64

// The site that tells apart the most pairs that still look alike, unless none tells any apart.
// `gains` is empty, or has an upper bound on each site's gain. So if the leading site still reaches
// its bound, the others needn't be scored again.
fn Network.best_site(self, signatures: Signatures, edit gains: List<Int>, tries: Size) -> Int? {
  claim if result is some(site) { @sites.has(site) }

  groups = signatures.groups()
  for _ in 0..tries {
    leader = find_leader(gains) else break
    gain = @gain(@sites[leader], signatures, groups)
    if gain == gains[leader] { return @sites[leader] }
    gains[leader] = gain
  }

  gains = parallel.map(@sites, site => @gain(site, signatures, groups))
  @sites[try find_leader(gains)]
}

// The position of the first of the largest gains, unless nothing is gained.
fn find_leader(gains: [Int]) -> Int? {
  leader = try gains.find_min_by(gain => -gain)
  if gains[leader] > 0 { leader } else { none }
}

// How many pairs within these groups a sensor at the site would tell apart.
fn Network.gain(self, site: Int, signatures: Signatures, groups: [List<Int>]) -> Int {
  groups.sum(group => unequal_pairs(group, node => {
    signatures.nodes[node].clue(signatures.start, @travel_time(node, site))
  }))
}

// When the start is unknown, nodes that no sensor hears yet may need two sensors to tell them
// apart, so that no site gains anything alone. This is the first of the two.
fn Network.best_reference(self, signatures: Signatures) -> Int {
  claim @sites.has(result)

  unheard = signatures.unheard()
  gains = parallel.map(@sites, site => unequal_pairs(unheard, node => @travel_time(node, site)))
  if find_leader(gains) is some(leader) { return @sites[leader] }
  panic("nodes that two sites tell apart differ in their time to one of them")
}

// How many pairs of these nodes have different clues.
fn unequal_pairs(nodes: [Int], clue_of: fn(Int) -> Int?) -> Int {
  var clues = nodes.filter_map(clue_of)
  clues.sort_by_int(clue => clue)
  var pairs = clues.size * (nodes.size - clues.size), smaller = 0
  for at in 1..clues.size {
    if clues[at] != clues[at - 1] { smaller = at }
    pairs += smaller
  }

  pairs
}

// Drops each sensor in turn if the rest still reach the goal. `others` are the signatures from the
// remaining sensors outside this list. Working by halves applies k sensors about k log k times in
// all, where leaving each one out would take k².
fn Network.without_redundant(self, sensors: [Int], others: Signatures, goal: Int) -> List<Int> {
  proved require @is_goal(others.start, goal), @are_true(others), is_subset(sensors, @sites)
  proved require @are_enough(others.sensors + sensors, others.start)
  claim is_subset(result, sensors) and @are_enough(others.sensors + result, others.start)
  claim @are_all_needed(result, others.sensors, others.start)
  decreases sensors.size

  proof goal_decides(self, others, goal)
  if others.distinct_count() == goal { return [] }
  if sensors.size <= 1 { return copy sensors }
  middle = sensors.size / 2
  (earlier, later) = (sensors[..middle], sensors[middle..])
  proof fewer_sensors_see_less(
    self,
    others.sensors + sensors,
    others.sensors + later + earlier,
    others.start,
  )
  kept = @without_redundant(earlier, others.with_sensors(self, later), goal)
  proof fewer_sensors_see_less(
    self,
    others.sensors + later + kept,
    others.sensors + kept + later,
    others.start,
  )
  kept_later = @without_redundant(later, others.with_sensors(self, kept), goal)
  proof halves_are_needed(self, others.sensors, later, kept, kept_later, others.start)
  kept + kept_later
}

fn Signatures.distinct_count(self) -> Int {
  claim result == @label_count()

  all_nodes(@nodes.size).count(node => @nodes[node].label == node)
}

fn Signatures.unheard(self) -> List<Int> {
  all_nodes(@nodes.size).filter(node => @nodes[node].reference is none)
}
