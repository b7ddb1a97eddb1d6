// Locating an event that may have started partway along a link.

part of locating

pub data LinkLocation {
  // The nodes that fit all the readings, just as `locate` gives them.
  candidates: List<Int>,
  // The positions that fit all the readings, in order of link and then of position. Each stretch is
  // as long as it can be.
  stretches: List<Stretch>,
  // The best extra place to measure, going by the candidate nodes and the ends of the stretches.
  next: NextSite?,
}

// The same as `locate`, but it looks along the links as well as at the nodes.
pub fn Network.locate_along_links(
  self,
  readings: [Reading],
  tolerance: Int,
  started_at: Int?,
) -> LinkLocation fails Problem {
  claim succeeds == (tolerance >= 0 and every reading in readings { @is_site(reading.site) })
  claim if tolerance < 0 { fails :negative_tolerance }
  claim if fails and tolerance >= 0 {
    fails :not_a_site(node) and @is_lowest_non_site(readings.map(reading => reading.site), node)
  }

  claim if succeeds {
    @lists_candidate_nodes(readings, tolerance, started_at, result.candidates)
  }

  claim if succeeds {
    @lists_stretches(readings, tolerance, started_at, result.stretches)
  }

  claim if succeeds {
    @is_best_next(
      readings,
      tolerance,
      started_at,
      node_places(result.candidates) + end_places(result.stretches),
      result.next,
    )
  }

  claim never panics except [too_many_to_compare]
  claim terminates

  @check_readings(readings, tolerance)
  (nodes, at_nodes) = @candidate_nodes(readings, tolerance, started_at)
  stretches = @stretches(readings, tolerance, started_at)
  candidates = at_nodes + @with_starts(readings, tolerance, started_at, ends_of(stretches))
  if candidates.size > max_count { too_many_to_compare() }

  LinkLocation {
    candidates: nodes,
    stretches,
    next: @next_site(readings, tolerance, started_at, candidates),
  }
}

// Whether the stretches have just the positions that fit the readings, in order, and each is as
// long as it can be. Only one list of stretches passes.
pub spec fn Network.lists_stretches(
  self,
  readings: [Reading],
  tolerance: Int,
  started_at: Int?,
  stretches: [Stretch],
) -> Bool {
  are_in_order(stretches)
    and (every stretch in stretches { @is_stretch(stretch) })
    and every link in 0..@links.size {
      @covers_link(readings, tolerance, started_at, stretches, link)
    }
}

pub spec fn end_places(stretches: [Stretch]) -> List<Place> {
  stretches.flat_map(stretch => {
    (first, last) =
      (Place.along(stretch.link, stretch.first), Place.along(stretch.link, stretch.last))
    if first == last { [first] } else { [first, last] }
  })
}

// A site's score could overflow with more candidates than this. They'd already fill 40 GB.
fn too_many_to_compare() -> never { panic("more than 2^30 nodes and ends of stretches fit") }

fn Network.stretches(
  self,
  readings: [Reading],
  tolerance: Tolerance,
  started_at: Int?,
) -> List<Stretch> {
  proved require every reading in readings { @sites.has(reading.site) }
  claim @lists_stretches(readings, tolerance, started_at, result)
  claim never panics
  claim terminates

  var stretches = List<Stretch>()
  for link in 0..@links.size {
    invariant every stretch in stretches { stretch.link < link and @is_stretch(stretch) }

    // The links so far have just the positions that fit.
    invariant every done in 0..link {
      @covers_link(readings, tolerance, started_at, stretches, done)
    }

    stretches.append(@stretches_on(readings, tolerance, started_at, link))
  }

  stretches
}

// The first and last positions of each stretch. A stretch of one position counts once.
fn ends_of(stretches: [Stretch]) -> List<Place> {
  claim result == end_places(stretches)
  claim every end in result {
    any stretch in stretches {
      end == :along(stretch.link, stretch.first) or end == :along(stretch.link, stretch.last)
    }
  }

  var ends = List<Place>()
  for stretch in stretches {
    ends.push(:along(stretch.link, stretch.first))
    if stretch.last != stretch.first { ends.push(:along(stretch.link, stretch.last)) }
  }

  ends
}

fn Network.with_starts(
  self,
  readings: [Reading],
  tolerance: Tolerance,
  started_at: Int?,
  places: [Place],
) -> List<Candidate> {
  proved require every reading in readings { @sites.has(reading.site) }
  proved require every place in places {
    @is_place(place) and @is_candidate(readings, tolerance, started_at, place)
  }

  claim origins_of(result) == places and @have_their_starts(readings, tolerance, started_at, result)
  claim never panics

  places.map(origin => {
    starts = @possible_starts(readings, tolerance, origin, started_at)
      else panic("the ends of a stretch fit the readings")
    Candidate { origin, starts }
  })
}
