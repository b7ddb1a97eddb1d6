// Locating an event that may have started partway along a link.

part of locating

pub data LinkLocation {
  // The nodes that fit all the readings, just as `locate` gives them.
  candidates: List<Int>,
  // The positions that fit all the readings, in order of link and then of position. Each stretch is
  // as long as it can be.
  stretches: List<Stretch>,
}

// The same as `locate`, but it looks along the links as well as at the nodes.
pub fn Network.locate_along_links(
  self,
  readings: [Reading],
  tolerance: Int,
  started_at: Int?,
) -> LinkLocation fails Problem {
  @check_readings(readings, tolerance)
  (nodes, _) = @candidate_nodes(readings, tolerance, started_at)
  LinkLocation { candidates: nodes, stretches: @stretches(readings, tolerance, started_at) }
}

fn Network.stretches(
  self,
  readings: [Reading],
  tolerance: Tolerance,
  started_at: Int?,
) -> List<Stretch> {
  proved require every reading in readings { @sites.has(reading.site) }

  var stretches = List<Stretch>()
  for link in 0..@links.size {
    stretches.append(@stretches_on(readings, tolerance, started_at, link))
  }

  stretches
}
