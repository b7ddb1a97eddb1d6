// Why a site's score counts the pairs that it's sure to tell apart, and why a score of nothing
// means that it can't help.

part of locating

// Whether each candidate is a place in the network, and has exactly the starts that explain the
// readings.
spec fn Network.have_their_starts(
  self,
  readings: [Reading],
  tolerance: Int,
  started_at: Int?,
  candidates: [Candidate],
) -> Bool {
  every candidate in candidates {
    @is_place(candidate.origin) and every start: Int {
      (candidate.starts.earliest <= start <= candidate.starts.latest)
        == (may_be(start, started_at) and @explains(readings, tolerance, candidate.origin, start))
    }
  }
}

spec fn origins_of(candidates: [Candidate]) -> List<Place> {
  candidates.map(candidate => candidate.origin)
}

// The ends of the window in which a reading at the site could fall, if it hears the candidate.
spec fn Network.first_reading(
  self,
  site: Int,
  tolerance: Tolerance,
  candidate: Candidate,
) -> i128? {
  i128(candidate.starts.earliest + (try @time_from(candidate.origin, site)) - tolerance)
}

spec fn Network.last_reading(self, site: Int, tolerance: Tolerance, candidate: Candidate) -> i128? {
  i128(candidate.starts.latest + (try @time_from(candidate.origin, site)) + tolerance)
}

spec fn Network.have_no_overlap(
  self,
  site: Int,
  tolerance: Tolerance,
  a: Candidate,
  b: Candidate,
) -> Bool {
  if @time_from(a.origin, site) is some(from_a) and @time_from(b.origin, site) is some(from_b) {
    a.starts.latest + from_a + tolerance < b.starts.earliest + from_b - tolerance
      or b.starts.latest + from_b + tolerance < a.starts.earliest + from_a - tolerance
  } else {
    @time_from(a.origin, site) != @time_from(b.origin, site)
  }
}

spec fn Network.have_one_window(
  self,
  site: Int,
  tolerance: Tolerance,
  candidates: [Candidate],
) -> Bool {
  every a in candidates {
    every b in candidates {
      @first_reading(site, tolerance, a) == @first_reading(site, tolerance, b)
        and @last_reading(site, tolerance, a) == @last_reading(site, tolerance, b)
    }
  }
}

spec fn Network.is_score(
  self,
  site: Int,
  candidates: [Candidate],
  tolerance: Tolerance,
  score: Score,
) -> Bool {
  opaque
  score.pairs_told_apart
      == pair_count(candidates, (a, b) => @have_no_overlap(site, tolerance, a, b))
    and if score.pairs_told_apart == 0 and score.spread == 0 {
      @have_one_window(site, tolerance, candidates)
    }
}

proof fn ends_give_the_score(
  network: Network,
  site: Int,
  candidates: [Candidate],
  tolerance: Tolerance,
  earliest: [i128],
  latest: [i128],
) {
  require is_permutation(
    earliest,
    candidates.filter_map(each => network.first_reading(site, tolerance, each)),
  )
  require is_permutation(
    latest,
    candidates.filter_map(each => network.last_reading(site, tolerance, each)),
  )

  spec pairs = pair_count(candidates, (a, b) => network.have_no_overlap(site, tolerance, a, b))
  claim pairs
    == earliest.size * (candidates.size - earliest.size) + disjoint_count(earliest, latest)
  claim if pairs == 0 and are_all_equal(earliest) and are_all_equal(latest) {
    network.have_one_window(site, tolerance, candidates)
  }

  firsts = candidates.filter_map(each => network.first_reading(site, tolerance, each))
  lasts = candidates.filter_map(each => network.last_reading(site, tolerance, each))
  apart_pairs_are_disjoint(
    candidates,
    each => network.first_reading(site, tolerance, each),
    each => network.last_reading(site, tolerance, each),
    (a, b) => network.have_no_overlap(site, tolerance, a, b),
  )

  // Sorting the ends doesn't change how many windows are disjoint.
  order_keeps_disjoint_count(earliest, latest, firsts, lasts)
  if pairs == 0 and are_all_equal(earliest) and are_all_equal(latest) {
    equal_ends_are_one_window(network, site, candidates, tolerance)
  }
}

proof fn equal_ends_are_one_window(
  network: Network,
  site: Int,
  candidates: [Candidate],
  tolerance: Tolerance,
) {
  require pair_count(candidates, (a, b) => network.have_no_overlap(site, tolerance, a, b)) == 0
  require are_all_equal(candidates.filter_map(each => network.first_reading(site, tolerance, each)))
  require are_all_equal(candidates.filter_map(each => network.last_reading(site, tolerance, each)))
  claim network.have_one_window(site, tolerance, candidates)

  no_pairs(candidates, (a, b) => network.have_no_overlap(site, tolerance, a, b))
}

spec fn are_all_equal(times: [i128]) -> Bool {
  every time in times { time == times[0] }
}

proof fn no_overlap_tells_apart(
  network: Network,
  readings: [Reading],
  tolerance: Tolerance,
  started_at: Int?,
  site: Int,
  a: Candidate,
  b: Candidate,
) {
  require network.have_their_starts(readings, tolerance, started_at, [a, b])
  claim network.have_no_overlap(site, tolerance, a, b)
    == not network.may_read_alike(readings, tolerance, started_at, site, a.origin, b.origin)

  if network.time_from(a.origin, site) is some(from_a)
      and network.time_from(b.origin, site) is some(from_b) {
    // These are the starts whose arrivals are closest.
    start_a = max(a.starts.earliest, min(a.starts.latest, b.starts.earliest + from_b - from_a))
    start_b = max(b.starts.earliest, min(b.starts.latest, start_a + from_a - from_b))
    prove may_be(start_a, started_at) and network.explains(readings, tolerance, a.origin, start_a)
    prove may_be(start_b, started_at) and network.explains(readings, tolerance, b.origin, start_b)
  }
}

proof fn score_counts_pairs(
  network: Network,
  readings: [Reading],
  tolerance: Tolerance,
  started_at: Int?,
  candidates: [Candidate],
  site: Int,
  score: Score,
) {
  require network.have_their_starts(readings, tolerance, started_at, candidates)
  require network.is_score(site, candidates, tolerance, score)
  claim score.pairs_told_apart
    == network.pairs_told_apart(readings, tolerance, started_at, origins_of(candidates), site)

  prove every a in candidates {
    every b in candidates {
      network.have_no_overlap(site, tolerance, a, b)
        == not network.may_read_alike(readings, tolerance, started_at, site, a.origin, b.origin)
    }
  } by {
    no_overlap_tells_apart(network, readings, tolerance, started_at, site, a, b)
  }

  pairs_of_mapped(
    candidates,
    candidate => candidate.origin,
    (a, b) => network.have_no_overlap(site, tolerance, a, b),
    (a, b) => not network.may_read_alike(readings, tolerance, started_at, site, a, b),
  )
}

// Every candidate fits the reading that the site already has.
proof fn read_site_tells_nothing(
  network: Network,
  readings: [Reading],
  tolerance: Tolerance,
  started_at: Int?,
  candidates: [Candidate],
  site: Int,
) {
  require network.have_their_starts(readings, tolerance, started_at, candidates)
  require any reading in readings { reading.site == site }
  claim network.pairs_told_apart(readings, tolerance, started_at, origins_of(candidates), site) == 0

  prove every a in candidates {
    may_be(a.starts.earliest, started_at)
      and network.explains(readings, tolerance, a.origin, a.starts.earliest)
  }

  prove every a in candidates {
    every b in candidates {
      network.may_read_alike(readings, tolerance, started_at, site, a.origin, b.origin)
    }
  }

  no_pairs(
    origins_of(candidates),
    (a, b) => not network.may_read_alike(readings, tolerance, started_at, site, a, b),
  )
}

// If a fits some more readings with one start, then b does with the start that's as far into its
// own window.
proof fn one_window_fits_alike(
  network: Network,
  readings: [Reading],
  tolerance: Tolerance,
  started_at: Int?,
  more: [Reading],
  a: Candidate,
  b: Candidate,
) {
  require network.have_their_starts(readings, tolerance, started_at, [a, b])
  require every reading in more { network.have_one_window(reading.site, tolerance, [a, b]) }
  claim if network.is_candidate(readings + more, tolerance, started_at, a.origin) {
    network.is_candidate(readings + more, tolerance, started_at, b.origin)
  }

  prove every start: Int {
    if may_be(start, started_at) and network.explains(readings + more, tolerance, a.origin, start) {
      network.is_candidate(readings + more, tolerance, started_at, b.origin)
    }
  } by {
    shifted = min(b.starts.earliest + start - a.starts.earliest, b.starts.latest)
    prove may_be(shifted, started_at) and network.explains(readings, tolerance, b.origin, shifted)
  }
}

proof fn one_window_cannot_narrow(
  network: Network,
  readings: [Reading],
  tolerance: Tolerance,
  started_at: Int?,
  candidates: [Candidate],
) {
  require network.have_their_starts(readings, tolerance, started_at, candidates)
  require every site in network.sites {
    if network.is_unread_site(site, readings) {
      network.have_one_window(site, tolerance, candidates)
    }
  }

  claim network.cannot_narrow(readings, tolerance, started_at, origins_of(candidates))

  prove every more: List<Reading> {
    every a in candidates {
      every b in candidates {
        if (every reading in more { network.is_unread_site(reading.site, readings) })
            and network.is_candidate(readings + more, tolerance, started_at, a.origin) {
          network.is_candidate(readings + more, tolerance, started_at, b.origin)
        }
      }
    }
  } by {
    one_window_fits_alike(network, readings, tolerance, started_at, more, a, b)
  }
}

// A start, a travel time and a tolerance add up to no more than this.
spec fn are_near_the_clock(times: [i128]) -> Bool {
  every time in times { -(i128(3) << 63) <= time <= i128(3) << 63 }
}
