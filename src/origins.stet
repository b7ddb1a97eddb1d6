// Finding the nodes where an event may have started, from what the sensors read.

part of locating

// `unreached` means that the signal never gets to the sensor. If a sensor is broken, or may still
// hear it, give no reading for that sensor.
pub type Arrival = at(Int) | unreached

pub data Reading { site: Int, arrival: Arrival }

pub data Location {
  // The nodes that fit all the readings, in ascending order. If there are none, the event was
  // partway along a link, some reading is outside the tolerance, or the travel times are wrong.
  candidates: List<Int>,
  // The best extra place to measure. If it's none, the unread sites can't narrow the candidates.
  next: NextSite?,
}

// Whether every reading is within the tolerance for an event at this origin and start time.
pub spec fn Network.explains(
  self,
  readings: [Reading],
  tolerance: Int,
  origin: Place,
  start: Int,
) -> Bool {
  every reading in readings {
    if @time_from(origin, reading.site) is some(travel) {
      reading.arrival is :at(time) and -tolerance <= time - (start + travel) <= tolerance
    } else {
      reading.arrival is :unreached
    }
  }
}

// Each reading may be early or late by up to `tolerance`. `started_at` is on the same clock as the
// readings, or none if it's unknown. If the readings are travel times, it's 0.
pub fn Network.locate(self, readings: [Reading], tolerance: Int, started_at: Int?) -> Location
    fails Problem {
  claim succeeds == (tolerance >= 0 and every reading in readings { @is_site(reading.site) })
  claim if tolerance < 0 { fails :negative_tolerance }
  claim if fails and tolerance >= 0 {
    fails :not_a_site(node) and @is_lowest_non_site(readings.map(reading => reading.site), node)
  }

  // The true origin is never excluded.
  claim every origin in 0..@node_count {
    every start: Int {
      if succeeds
          and may_be(start, started_at)
          and @explains(readings, tolerance, :node(origin), start) {
        result.candidates.has(origin)
      }
    }
  }

  // Every candidate could be the true origin.
  claim if succeeds {
    every origin in result.candidates {
      0 <= origin < @node_count and any start: Int {
        may_be(start, started_at) and @explains(readings, tolerance, :node(origin), start)
      }
    }
  }

  claim if succeeds { are_ascending_nodes(result.candidates, @node_count) }
  claim if succeeds {
    @is_best_next(readings, tolerance, started_at, node_places(result.candidates), result.next)
  }

  claim never panics
  claim terminates

  @check_readings(readings, tolerance)
  (nodes, candidates) = @candidate_nodes(readings, tolerance, started_at)
  proof few_nodes_ascend(nodes, @node_count)
  Location { candidates: nodes, next: @next_site(readings, tolerance, started_at, candidates) }
}

fn Network.check_readings(self, readings: [Reading], tolerance: Int) fails Problem {
  if tolerance < 0 { fail :negative_tolerance }
  @check_sites(readings.map(reading => reading.site))
}

// The nodes that fit the readings, and the same nodes with their possible starts.
fn Network.candidate_nodes(
  self,
  readings: [Reading],
  tolerance: Tolerance,
  started_at: Int?,
) -> (List<Int>, List<Candidate>) {
  proved require every reading in readings { @sites.has(reading.site) }
  claim @lists_candidate_nodes(readings, tolerance, started_at, result.0)
  claim origins_of(result.1) == node_places(result.0)
  claim @have_their_starts(readings, tolerance, started_at, result.1)
  claim never panics
  claim terminates

  var nodes = List<Int>(), candidates = List<Candidate>()
  for node in 0..@node_count {
    // Of the nodes so far, just those that fit are listed.
    invariant every each in 0..node {
      nodes.has(each) == @is_candidate(readings, tolerance, started_at, :node(each))
    }

    starts = @possible_starts(readings, tolerance, :node(node), started_at) else continue

    // The earliest possible start is one that explains the readings.
    prove may_be(starts.earliest, started_at)
      and @explains(readings, tolerance, :node(node), starts.earliest)

    nodes.push(node)
    candidates.push(Candidate { origin: :node(node), starts })
  }

  (nodes, candidates)
}

// Whether these are just the nodes that fit the readings, in ascending order.
pub spec fn Network.lists_candidate_nodes(
  self,
  readings: [Reading],
  tolerance: Int,
  started_at: Int?,
  nodes: [Int],
) -> Bool {
  are_ascending_nodes(nodes, @node_count) and every node in 0..@node_count {
    nodes.has(node) == @is_candidate(readings, tolerance, started_at, :node(node))
  }
}

// Whether an event at this origin could have given all the readings.
pub spec fn Network.is_candidate(
  self,
  readings: [Reading],
  tolerance: Int,
  started_at: Int?,
  origin: Place,
) -> Bool {
  any start: Int {
    may_be(start, started_at) and @explains(readings, tolerance, origin, start)
  }
}

pub spec fn may_be(start: Int, started_at: Int?) -> Bool {
  started_at is none or started_at == start
}

type Tolerance = Int where it >= 0

// A span of time that includes both its ends.
type Window { earliest: Int, latest: Int } where earliest <= latest

type Candidate { origin: Place, starts: Window }

// The start times at which an event at this origin explains the readings, if there are any.
fn Network.possible_starts(
  self,
  readings: [Reading],
  tolerance: Tolerance,
  origin: Place,
  started_at: Int?,
) -> Window? {
  proved require @is_place(origin), every reading in readings { @sites.has(reading.site) }
  claim every start: Int {
    (result is some(window) and window.earliest <= start <= window.latest)
      == (may_be(start, started_at) and @explains(readings, tolerance, origin, start))
  }

  // These are wide so that no reading can overflow them.
  var earliest = i128(started_at else Int.min_value())
  var latest = i128(started_at else Int.max_value())
  for at, reading in readings {
    // The window has exactly the starts that explain the readings so far.
    invariant every start: Int {
      (earliest <= start <= latest)
        == (may_be(start, started_at) and @explains(readings[..at], tolerance, origin, start))
    }

    match (reading.arrival, @travel_time_from(origin, reading.site)) {
      (:at(time), some(travel)) => {
        earliest = max(earliest, i128(time) - travel - tolerance)
        latest = min(latest, i128(time) - travel + tolerance)
        if earliest > latest { return none }
      }
      (:unreached, none) => {}
      (:at(_), none) | (:unreached, some(_)) => return none
    }
  }

  Window { earliest: Int(earliest), latest: Int(latest) }
}
