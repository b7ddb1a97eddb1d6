// What the search remembers of each site from one pick to the next.

part of locating

type SiteMemory {
  // The site's gain is no more than this. It's exact when the site has just been scored.
  bound: PairCount,
  // The site's outliers at an earlier pick. They stay right as groups split, unless a clue changes,
  // but there may by now be a shorter list. With no uses left, they mean nothing.
  outliers: List<Int> = [],
  uses_left: Size = 0,
}

fn SiteMemory.has_outliers(self) -> Bool { @uses_left > 0 }

fn bounds_of(memories: [SiteMemory]) -> List<PairCount> { memories.map(memory => memory.bound) }

// Makes the site's bound its exact gain, from the remembered outliers or else from fresh ones. A
// list is used until that has cost as much as finding it did, and isn't remembered for fewer than
// `min_uses`.
fn Network.rescore(self, site: Int, round: Round, edit memory: SiteMemory) {
  proved require @sites.has(site), @is_round(round), @memory_holds(memory, round.signatures, site)
  claim memory.bound == @split_count(round.signatures, site)
    and @memory_holds(memory, round.signatures, site)
  claim never panics
  claim terminates

  if memory.has_outliers() {
    memory.uses_left -= 1
    memory.bound = @gain_from(memory.outliers, site, round.signatures, round.group_sizes)
    return
  }

  outliers = @outliers(site, round.signatures)
  bound = @gain_from(outliers, site, round.signatures, round.group_sizes)
  uses = @node_count / max(outliers.size, 1)
  memory = if uses >= round.tuning.min_uses {
    SiteMemory { bound, outliers, uses_left: uses }
  } else {
    SiteMemory { bound }
  }
}

// A new sensor changes a site's clue only for nodes that the site hears, and that have just got a
// reference to measure it against. Then its gain may grow by their pairs, and its outliers change.
fn Network.allow_for_new_references(
  self,
  before: Signatures,
  sensor: Int,
  after: Signatures,
  edit memories: List<SiteMemory>,
) {
  proved require @match_their_sensors(before),
    @sites.has(sensor),
    is_split_by(self, sensor, before, after)
  proved require @memories_hold(memories, before)
  claim @memories_hold(memories, after)
  claim never panics
  claim terminates

  newly_heard = all_nodes(@node_count).filter(node => {
    before.start is :unknown
      and before.nodes[node].reference is none
      and after.nodes[node].reference is not none
  })

  if newly_heard.is_empty() { return }
  counts = @heard_counts(newly_heard)
  for at, site in @sites {
    invariant memories.size == @sites.size and every i, each in @sites {
      @memory_holds(memories[i], if i < at { after } else { before }, each)
    }

    count = counts[at]
    prove count
      == range_list(0, @node_count).count(node => @clue_may_change(before, after, site, node))
    proof sensor_adds_few_splits(self, sensor, before, after, site)
    proof sensor_keeps_outliers(self, sensor, before, after, site, memories[at])
    if count > 0 {
      bound = min(memories[at].bound + count * count, @node_count * @node_count)
      memories[at] = SiteMemory { bound }
    }
  }
}

// How many of these nodes each site hears.
fn Network.heard_counts(self, nodes: [Int]) -> List<Int> {
  proved require every node in nodes { 0 <= node < @node_count }
  claim result.size == @sites.size and every at, site in @sites {
    result[at] == nodes.count(node => @time(node, site) is not none)
  }

  claim never panics
  claim terminates

  parallel.map(@sites, site => nodes.count(node => @travel_time(node, site) is not none))
}
