// What the search remembers of each site from one pick to the next.

part of locating

// A site's outliers, kept from an earlier pick. They stay right as groups split, unless a clue
// changes, but there may by now be a shorter list. With no uses left, they mean nothing.
type Kept { outliers: List<Int> = [], uses_left: Size = 0 }

// Uses the kept outliers, or else finds them afresh. A list is used until that has cost as much as
// finding it did, and isn't kept for fewer than `min_uses`.
fn Network.gain(
  self,
  site: Int,
  signatures: Signatures,
  sizes: [Size],
  edit kept: Kept,
  min_uses: Size,
) -> PairCount {
  proved require @sites.has(site), signatures.nodes.size == @node_count, signatures.has_sizes(sizes)
  proved require @is_current(kept, signatures, site)
  claim result == @split_count(signatures, site) and @is_current(kept, signatures, site)
  claim never panics
  claim terminates

  if kept.uses_left > 0 {
    kept.uses_left -= 1
    return @gain_from(kept.outliers, site, signatures, sizes)
  }

  outliers = @outliers(site, signatures)
  gain = @gain_from(outliers, site, signatures, sizes)
  uses = @node_count / max(outliers.size, 1)
  kept = if uses >= min_uses { Kept { outliers, uses_left: uses } } else { Kept {} }
  gain
}

// A new sensor changes a site's clue only for nodes that the site hears, and that have just got a
// reference to measure it against. Then its gain may grow by their pairs, and its outliers change.
fn Network.allow_for_new_references(
  self,
  before: Signatures,
  sensor: Int,
  after: Signatures,
  edit gains: List<PairCount>,
  edit kept: List<Kept>,
) {
  proved require @are_true(before), @sites.has(sensor), is_split_by(self, sensor, before, after)
  proved require @are_bounds(before, gains), @are_current(kept, before)
  claim @are_bounds(after, gains) and @are_current(kept, after)
  claim never panics
  claim terminates

  newly_heard = all_nodes(@node_count).filter(node => {
    before.start is :unknown
      and before.nodes[node].reference is none
      and after.nodes[node].reference is not none
  })

  counts = @heard_counts(newly_heard)
  for at, site in @sites {
    invariant gains.size == @sites.size and every i, each in @sites {
      if i < at { @split_count(after, each) <= gains[i] } else { gains[i] == (old gains)[i] }
    }

    invariant kept.size == @sites.size and every i, each in @sites {
      @is_current(kept[i], if i < at { after } else { before }, each)
    }

    count = counts[at]
    prove count
      == range_list(0, @node_count).count(node => @clue_may_change(before, after, site, node))
    proof sensor_adds_few_splits(self, sensor, before, after, site)
    proof sensor_keeps_outliers(self, sensor, before, after, site, kept[at])
    if count > 0 {
      gains[at] = min(gains[at] + count * count, @node_count * @node_count)
      kept[at] = Kept {}
    }
  }
}

// How many of these nodes each site hears.
fn Network.heard_counts(self, nodes: [Int]) -> List<Int> {
  proved require every node in nodes { 0 <= node < @node_count }
  claim result.size == @sites.size and every at, site in @sites {
    result[at] == nodes.count(node => @time(node, site) is not none)
  }

  claim never panics
  claim terminates

  parallel.map(@sites, site => nodes.count(node => @travel_time(node, site) is not none))
}
