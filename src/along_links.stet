// Locating an event that may have started partway along a link.

part of locating

pub data LinkLocation {
  // The nodes that fit all the readings, just as `locate` gives them.
  candidates: List<Int>,
  // The positions that fit all the readings, in order of link and then of position. Each stretch is
  // as long as it can be.
  stretches: List<Stretch>,
  // The best extra place to measure, going by the candidate nodes and the ends of the stretches.
  next: NextSite?,
}

// The same as `locate`, but it looks along the links as well as at the nodes.
pub fn Network.locate_along_links(
  self,
  readings: [Reading],
  tolerance: Int,
  started_at: Int?,
) -> LinkLocation fails Problem {
  @check_readings(readings, tolerance)
  (nodes, at_nodes) = @candidate_nodes(readings, tolerance, started_at)
  stretches = @stretches(readings, tolerance, started_at)
  candidates = at_nodes + @with_starts(readings, tolerance, started_at, ends_of(stretches))
  if candidates.size > max_count { too_many_to_compare() }

  LinkLocation {
    candidates: nodes,
    stretches,
    next: @next_site(readings, tolerance, started_at, candidates),
  }
}

// A site's score could overflow with more candidates than this. They'd already fill 40 GB.
fn too_many_to_compare() -> never { panic("more than 2^30 nodes and ends of stretches fit") }

fn Network.stretches(
  self,
  readings: [Reading],
  tolerance: Tolerance,
  started_at: Int?,
) -> List<Stretch> {
  proved require every reading in readings { @sites.has(reading.site) }

  var stretches = List<Stretch>()
  for link in 0..@links.size {
    stretches.append(@stretches_on(readings, tolerance, started_at, link))
  }

  stretches
}

// The first and last positions of each stretch. A stretch of one position counts once.
fn ends_of(stretches: [Stretch]) -> List<Place> {
  var ends = List<Place>()
  for stretch in stretches {
    ends.push(:along(stretch.link, stretch.first))
    if stretch.last != stretch.first { ends.push(:along(stretch.link, stretch.last)) }
  }

  ends
}

fn Network.with_starts(
  self,
  readings: [Reading],
  tolerance: Tolerance,
  started_at: Int?,
  places: [Place],
) -> List<Candidate> {
  places.map(origin => {
    starts = @possible_starts(readings, tolerance, origin, started_at)
      else panic("the ends of a stretch fit the readings")
    Candidate { origin, starts }
  })
}
