// Finding the positions on a link that fit the readings, without trying each of them.
//
// Give each position the earliest start at which no site would hear the signal too soon. It fits if
// that start isn't too late, either for the clock or for some reading. Each of those rules out one
// run of positions, so the stretches are what's left between a few runs.

part of locating

// A run of consecutive positions on a link, which includes both `first` and `last`. The link is
// known by its index in the network's list, and a position is the travel time from its `from` end.
pub data Stretch { link: Int, first: Int, last: Int }

// A run of positions that don't fit. It's empty if `last` is before `first`.
type Gap { first: Int, last: Int }

// The earliest that an event on a link can have started, and that its signal can have got to each
// end. These are wide so that no reading can overflow them.
type Earliest { start: i128, at_from: i128, at_to: i128 }

fn Network.stretches_on(
  self,
  readings: [Reading],
  tolerance: Tolerance,
  started_at: Int?,
  index: Int,
) -> List<Stretch> {
  proved require 0 <= index < @links.size, every reading in readings { @sites.has(reading.site) }

  link = @links[index]
  earliest = @earliest_on(readings, tolerance, started_at, link) else return []
  var gaps = earliest.late_starts(link.time, started_at else Int.max_value())
  for reading in readings {
    :at(time) = reading.arrival else continue
    (by_from, by_to) = @onward_times(link, reading.site)
    gaps.push(earliest.late_arrivals(link.time, i128(time) + tolerance, by_from, by_to))
  }

  stretches_between(gaps, index, link.time)
}

// This is none as soon as a reading is seen to rule out the whole link. Most links are far from the
// event, and that takes only a few readings.
fn Network.earliest_on(
  self,
  readings: [Reading],
  tolerance: Tolerance,
  started_at: Int?,
  link: Link,
) -> Earliest? {
  proved require link.is_within(@node_count), every reading in readings { @sites.has(reading.site) }

  start = i128(started_at else Int.min_value())
  var earliest = Earliest { start, at_from: start, at_to: start }
  for reading in readings {
    (by_from, by_to) = @onward_times(link, reading.site)
    :at(time) = reading.arrival else {
      if by_from is not none or by_to is not none { return none }
      continue
    }

    (soonest, latest) = (i128(time) - tolerance, i128(time) + tolerance)
    may_use_from = by_from is some(rest) and earliest.at_from + rest <= latest
    may_use_to = by_to is some(rest) and earliest.at_to + rest <= latest
    if not may_use_from and not may_use_to { return none }
    if by_from is some(rest) { earliest.at_from = max(earliest.at_from, soonest - rest) }
    if by_to is some(rest) { earliest.at_to = max(earliest.at_to, soonest - rest) }
  }

  earliest
}

// The positions so near to an end that the event would have had to start after `latest`.
fn Earliest.late_starts(self, length: u32, latest: Int) -> List<Gap> {
  near_from = Int((@at_from - latest).clamp(0, length))
  near_to = Int((@at_to - latest).clamp(0, length))
  [
    Gap { first: 1, last: near_from - 1 },
    Gap { first: length - near_to + 1, last: Int(length) - 1 },
  ]
}

// The positions from which the signal would get to a site after `latest`, whichever end it left by.
fn Earliest.late_arrivals(
  self,
  length: u32,
  latest: i128,
  by_from: TravelTime?,
  by_to: TravelTime?,
) -> Gap {
  from_reach = if by_from is some(rest) { @reach(length, latest - rest) } else { 0 }
  to_reach = if by_to is some(rest) { @mirrored().reach(length, latest - rest) } else { 0 }
  Gap { first: from_reach + 1, last: length - to_reach - 1 }
}

// How far along the link an event can be, if its signal has to get to the `from` end by the
// deadline.
fn Earliest.reach(self, length: u32, deadline: i128) -> Int {
  if @at_from > deadline { return 0 }

  // Each step along the link delays the signal at this end by one. Once the start is set by the
  // other end, which is then a step nearer, it delays the start by one as well.
  Int(min(deadline - @start, (deadline - @at_to + length) >> 1).clamp(0, length))
}

fn Earliest.mirrored(self) -> Earliest { Earliest { ..self, at_from: @at_to, at_to: @at_from } }

// The runs of a link's positions that are in none of the gaps.
fn stretches_between(take gaps: List<Gap>, link: Int, length: u32) -> List<Stretch> {
  gaps.retain(gap => gap.first <= gap.last)
  gaps.sort_by(gap => gap.first)
  var stretches = List<Stretch>(), first = 1
  for gap in gaps {
    if first < gap.first { stretches.push(Stretch { link, first, last: gap.first - 1 }) }
    first = max(first, gap.last + 1)
  }

  if first < length { stretches.push(Stretch { link, first, last: length - 1 }) }
  stretches
}
