// Choosing where to measure next, when the readings leave several candidates.

part of locating

pub data NextSite {
  site: Int,
  // The pairs of candidates that can't both remain after a reading here, whatever it is. If this is
  // 0, a reading here may still help, or prepare for one that does.
  pairs_told_apart: Int,
}

// `spread` adds up how far apart the readings are that each pair of candidates could give.
type Score { pairs_told_apart: Int, spread: i128 }

// The best site that has no reading yet, unless each of them would read the same for all the
// candidates. `starts` has each node's possible start times, or none if it isn't a candidate.
fn Network.next_site(self, readings: [Reading], tolerance: Int, starts: [Window?]) -> NextSite? {
  claim if result is some(next) { @is_unread_site(next.site, readings) }

  candidates = all_nodes(starts.size).filter_map(node => starts[node].map(start => (node, start)))
  read_sites = Set.of(readings.map(reading => reading.site))
  unread = @sites.filter(site => not read_sites.has(site))
  scores = parallel.map(unread, site => @score(site, candidates, tolerance))
  best = try scores.find_min_by(score => (-score.pairs_told_apart, -score.spread))
  if scores[best] == Score { pairs_told_apart: 0, spread: 0 } { return none }
  NextSite { site: unread[best], pairs_told_apart: scores[best].pairs_told_apart }
}

pub spec fn Network.is_unread_site(self, site: Int, readings: [Reading]) -> Bool {
  @sites.has(site) and every reading in readings { reading.site != site }
}

fn Network.score(self, site: Int, candidates: [(Int, Window)], tolerance: Int) -> Score {
  // The ends of the window in which a reading could fall, for each candidate that the site hears.
  var earliest = List<i128>(), latest = List<i128>()
  for (origin, start) in candidates {
    travel = @travel_time(origin, site) else continue
    earliest.push(start.earliest + travel - tolerance)
    latest.push(start.latest + travel + tolerance)
  }

  earliest.sort()
  latest.sort()
  with_one_unheard = earliest.size * (candidates.size - earliest.size)
  with_no_overlap = earliest.sum(opening => latest.partition_point(closing => closing < opening))
  Score {
    pairs_told_apart: with_one_unheard + with_no_overlap,
    spread: total_difference(earliest) + total_difference(latest),
  }
}

// Adds up the difference between each pair of these times, which are in ascending order.
fn total_difference(times: [i128]) -> i128 {
  var total: i128 = 0
  for at in 1..times.size {
    total += (times[at] - times[at - 1]) * at * (times.size - at)
  }

  total
}
