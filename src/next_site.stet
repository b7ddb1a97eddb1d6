// Choosing where to measure next, when the readings leave several candidates.

part of locating

pub data NextSite {
  site: Int,
  // The pairs of candidates that can't both remain after a reading here, whatever it is. If this is
  // 0, a reading here may still help, or prepare for one that does.
  pairs_told_apart: Int,
}

// Whether a reading at the site could be the same for events at a and b that explain the readings.
pub spec fn Network.may_read_alike(
  self,
  readings: [Reading],
  tolerance: Int,
  started_at: Int?,
  site: Int,
  a: Place,
  b: Place,
) -> Bool {
  if @time_from(a, site) is some(from_a) and @time_from(b, site) is some(from_b) {
    any start_a: Int {
      any start_b: Int {
        may_be(start_a, started_at)
          and @explains(readings, tolerance, a, start_a)
          and may_be(start_b, started_at)
          and @explains(readings, tolerance, b, start_b)
          and -2 * tolerance <= (start_a + from_a) - (start_b + from_b) <= 2 * tolerance
      }
    }
  } else {
    @time_from(a, site) is none and @time_from(b, site) is none
  }
}

// How many pairs of the candidates a reading at the site is sure to tell apart.
pub spec fn Network.pairs_told_apart(
  self,
  readings: [Reading],
  tolerance: Int,
  started_at: Int?,
  candidates: [Place],
  site: Int,
) -> Int {
  opaque
  pair_count(candidates, (a, b) => not @may_read_alike(readings, tolerance, started_at, site, a, b))
}

// Whether any readings from the unread sites would keep all of these candidates, or none of them.
pub spec fn Network.cannot_narrow(
  self,
  readings: [Reading],
  tolerance: Int,
  started_at: Int?,
  candidates: [Place],
) -> Bool {
  opaque
  every more: List<Reading> {
    if every reading in more { @is_unread_site(reading.site, readings) } {
      every a in candidates {
        every b in candidates {
          @is_candidate(readings + more, tolerance, started_at, a)
            == @is_candidate(readings + more, tolerance, started_at, b)
        }
      }
    }
  }
}

// Whether the suggestion is an unread site with a true count that no site beats, or is missing when
// no unread site can help.
pub spec fn Network.is_best_next(
  self,
  readings: [Reading],
  tolerance: Int,
  started_at: Int?,
  candidates: [Place],
  next: NextSite?,
) -> Bool {
  most = next?.pairs_told_apart else 0
  (every site in @sites {
    @pairs_told_apart(readings, tolerance, started_at, candidates, site) <= most
  })
    and if next is some(best) {
      @is_unread_site(best.site, readings)
        and @pairs_told_apart(readings, tolerance, started_at, candidates, best.site) == most
    } else {
      @cannot_narrow(readings, tolerance, started_at, candidates)
    }
}

pub spec fn Network.is_unread_site(self, site: Int, readings: [Reading]) -> Bool {
  @sites.has(site) and every reading in readings { reading.site != site }
}

// `spread` adds up how far apart the readings are that each pair of candidates could give.
type Score { pairs_told_apart: Int, spread: i128 } where pairs_told_apart >= 0, spread >= 0

// The best site that has no reading yet, unless each of them would read the same for all the
// candidates.
fn Network.next_site(
  self,
  readings: [Reading],
  tolerance: Tolerance,
  started_at: Int?,
  candidates: [Candidate],
) -> NextSite? {
  proved require candidates.size <= max_count
  proved require @have_their_starts(readings, tolerance, started_at, candidates)
  claim @is_best_next(readings, tolerance, started_at, origins_of(candidates), result)
  claim never panics
  claim terminates

  read_sites = Set.of(readings.map(reading => reading.site))
  unread = @sites.filter(site => not read_sites.has(site))
  scores = parallel.map(unread, site => @score(site, candidates, tolerance))
  prove every site in @sites { unread.has(site) == @is_unread_site(site, readings) }
  prove every at, site in unread {
    scores[at].pairs_told_apart
      == @pairs_told_apart(readings, tolerance, started_at, origins_of(candidates), site)
  } by {
    score_counts_pairs(self, readings, tolerance, started_at, candidates, site, scores[at])
  }

  prove every site in @sites {
    if not unread.has(site) {
      @pairs_told_apart(readings, tolerance, started_at, origins_of(candidates), site) == 0
    }
  } by {
    read_site_tells_nothing(self, readings, tolerance, started_at, candidates, site)
  }

  if find_best(scores) is some(best) {
    return NextSite { site: unread[best], pairs_told_apart: scores[best].pairs_told_apart }
  }

  proof one_window_cannot_narrow(self, readings, tolerance, started_at, candidates)
  none
}

// The position of the first of the best scores, unless they're all nothing.
fn find_best(scores: [Score]) -> Int? {
  claim if result is some(best) {
    0 <= best < scores.size
      and every score in scores { score.pairs_told_apart <= scores[best].pairs_told_apart }
  } else {
    every score in scores { score.pairs_told_apart == 0 and score.spread == 0 }
  }

  best = try scores.find_min_by(score => (-score.pairs_told_apart, -score.spread))
  if scores[best] == Score { pairs_told_apart: 0, spread: 0 } { none } else { best }
}

fn Network.score(self, site: Int, candidates: [Candidate], tolerance: Tolerance) -> Score {
  proved require @sites.has(site),
    candidates.size <= max_count,
    every candidate in candidates { @is_place(candidate.origin) }
  claim @is_score(site, candidates, tolerance, result)
  claim never panics
  claim terminates

  // The ends of the window in which a reading could fall, for each candidate that the site hears.
  var earliest = List<i128>(), latest = List<i128>()
  for at, candidate in candidates {
    invariant earliest == candidates[..at].filter_map(each => @first_reading(site, tolerance, each))
    invariant latest == candidates[..at].filter_map(each => @last_reading(site, tolerance, each))
    invariant earliest.size == latest.size <= at
      and are_near_the_clock(earliest)
      and are_near_the_clock(latest)

    travel = @travel_time_from(candidate.origin, site) else continue
    earliest.push(i128(candidate.starts.earliest) + travel - tolerance)
    latest.push(i128(candidate.starts.latest) + travel + tolerance)
  }

  earliest.sort()
  latest.sort()
  proof ends_give_the_score(self, site, candidates, tolerance, earliest, latest)
  with_one_unheard = earliest.size * (candidates.size - earliest.size)
  Score {
    pairs_told_apart: with_one_unheard + count_disjoint_windows(earliest, latest),
    spread: total_difference(earliest) + total_difference(latest),
  }
}

// Adds up the difference between each pair of these times, which are in ascending order.
fn total_difference(times: [i128]) -> i128 {
  proved require times.size <= max_count, are_near_the_clock(times)
  proved require times.is_sorted()
  claim 0 <= result <= i128(3) << 124
  claim if result == 0 { are_all_equal(times) }
  claim never panics
  claim terminates

  var total: i128 = 0
  for at in 1..times.size {
    invariant 0 <= total <= if at <= times.size { (times[at - 1] - times[0]) << 60 } else { 0 }
    invariant if total == 0 {
      every i in 0..min(at, times.size) { times[i] == times[0] }
    }

    total += (times[at] - times[at - 1]) * at * (times.size - at)
  }

  total
}
