// Why it's enough to try each position at its earliest start.

part of locating

spec fn Gap.is_within(self, length: Int) -> Bool { 0 < @first and @last < length }

spec fn is_in_gap(gaps: [Gap], position: Int) -> Bool {
  any gap in gaps { gap.first <= position <= gap.last }
}

// The earliest start of an event at this position on a link of this length.
spec fn Earliest.start_at(self, length: Int, position: Int) -> Int {
  max(@start, max(@at_from - position, @at_to - (length - position)))
}

// These two are the halves of `explains` and `may_be`. The first also covers which sites are
// reached.
spec fn Network.is_late_enough(
  self,
  readings: [Reading],
  tolerance: Int,
  started_at: Int?,
  origin: Place,
  start: Int,
) -> Bool {
  start >= (started_at else Int.min_value()) and every reading in readings {
    if @time_from(origin, reading.site) is some(travel) {
      reading.arrival is :at(time) and start + travel >= time - tolerance
    } else {
      reading.arrival is :unreached
    }
  }
}

spec fn Network.is_too_late(
  self,
  readings: [Reading],
  tolerance: Int,
  started_at: Int?,
  origin: Place,
  start: Int,
) -> Bool {
  start > (started_at else Int.max_value()) or any reading in readings {
    reading.arrival is :at(time)
      and if @time_from(origin, reading.site) is some(travel) { start + travel > time + tolerance }
  }
}

spec fn Network.is_earliest_start(
  self,
  readings: [Reading],
  tolerance: Int,
  started_at: Int?,
  origin: Place,
  start: Int,
) -> Bool {
  @is_late_enough(readings, tolerance, started_at, origin, start)
    and not @is_late_enough(readings, tolerance, started_at, origin, start - 1)
}

spec fn Network.gives_earliest_starts(
  self,
  readings: [Reading],
  tolerance: Int,
  started_at: Int?,
  link: Int,
  earliest: Earliest,
) -> Bool {
  0 <= link < @links.size
    and earliest.start == (started_at else Int.min_value())
    and every position in 1..Int(@links[link].time) {
      @is_earliest_start(
        readings,
        tolerance,
        started_at,
        :along(link, position),
        earliest.start_at(@links[link].time, position),
      )
    }
}

proof fn earliest_start_decides(
  network: Network,
  readings: [Reading],
  tolerance: Int,
  started_at: Int?,
  origin: Place,
  start: Int,
) {
  require network.is_earliest_start(readings, tolerance, started_at, origin, start)
  claim network.is_candidate(readings, tolerance, started_at, origin)
    == not network.is_too_late(readings, tolerance, started_at, origin, start)

  if not network.is_too_late(readings, tolerance, started_at, origin, start) {
    prove may_be(start, started_at) and network.explains(readings, tolerance, origin, start)
  }
}
