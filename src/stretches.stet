// Finding the positions on a link that fit the readings, without trying each of them.
//
// Give each position the earliest start at which no site would hear the signal too soon. It fits if
// that start isn't too late, either for the clock or for some reading. Each of those rules out one
// run of positions, so the stretches are what's left between a few runs.

part of locating

// A run of consecutive positions on a link, which includes both `first` and `last`. The link is
// known by its index in the network's list, and a position is the travel time from its `from` end.
pub data Stretch { link: Int, first: Int, last: Int }

pub spec fn is_in_stretch(stretches: [Stretch], link: Int, position: Int) -> Bool {
  any stretch in stretches {
    stretch.link == link and stretch.first <= position <= stretch.last
  }
}

// Whether the stretches are in order of link and then of position, and no two on one link touch.
pub spec fn are_in_order(stretches: [Stretch]) -> Bool {
  every j in 0..stretches.size {
    every i in 0..j {
      (stretches[i].link < stretches[j].link)
        or (stretches[i].link == stretches[j].link and stretches[i].last + 1 < stretches[j].first)
    }
  }
}

// Whether the stretch is a run of one or more positions on one of the network's links.
pub spec fn Network.is_stretch(self, stretch: Stretch) -> Bool {
  0 <= stretch.link < @links.size and 0 < stretch.first <= stretch.last < @links[stretch.link].time
}

// Whether the stretches have just those of this link's positions that fit the readings.
pub spec fn Network.covers_link(
  self,
  readings: [Reading],
  tolerance: Int,
  started_at: Int?,
  stretches: [Stretch],
  link: Int,
) -> Bool {
  0 <= link < @links.size and every position in 1..Int(@links[link].time) {
    is_in_stretch(stretches, link, position)
      == @is_candidate(readings, tolerance, started_at, :along(link, position))
  }
}

// A run of positions that don't fit. It's empty if `last` is before `first`.
type Gap { first: Int, last: Int }

// A reading, give or take a tolerance and a travel time.
type WideTime = i128 where -(i128(3) << 63) <= it <= i128(3) << 63

// The earliest that an event on a link can have started, and that its signal can have got to each
// end.
type Earliest { start: WideTime, at_from: WideTime, at_to: WideTime }

fn Network.stretches_on(
  self,
  readings: [Reading],
  tolerance: Tolerance,
  started_at: Int?,
  index: Int,
) -> List<Stretch> {
  proved require 0 <= index < @links.size, every reading in readings { @sites.has(reading.site) }
  claim are_in_order(result)
  claim every stretch in result { stretch.link == index and @is_stretch(stretch) }
  claim @covers_link(readings, tolerance, started_at, result, index)
  claim never panics
  claim terminates

  link = @links[index]
  earliest = @earliest_on(readings, tolerance, started_at, index) else return []
  var gaps = earliest.late_starts(link.time, started_at else Int.max_value())
  for at, reading in readings {
    // The gaps have just the positions whose earliest start is too late for what's been seen so
    // far.
    invariant every position in 1..Int(link.time) {
      is_in_gap(gaps, position) == @is_too_late(
        readings[..at],
        tolerance,
        started_at,
        :along(index, position),
        earliest.start_at(link.time, position),
      )
    }

    :at(time) = reading.arrival else continue
    (by_from, by_to) = @onward_times(link, reading.site)
    gaps.push(earliest.late_arrivals(link.time, i128(time) + tolerance, by_from, by_to))
  }

  prove every position in 1..Int(link.time) {
    is_in_gap(gaps, position)
      == not @is_candidate(readings, tolerance, started_at, :along(index, position))
  } by {
    earliest_start_decides(
      self,
      readings,
      tolerance,
      started_at,
      :along(index, position),
      earliest.start_at(link.time, position),
    )
  }

  stretches_between(gaps, index, link.time)
}

// This is none as soon as a reading is seen to rule out the whole link. Most links are far from the
// event, and that takes only a few readings.
fn Network.earliest_on(
  self,
  readings: [Reading],
  tolerance: Tolerance,
  started_at: Int?,
  index: Int,
) -> Earliest? {
  proved require 0 <= index < @links.size, every reading in readings { @sites.has(reading.site) }
  claim if result is some(found) {
    @gives_earliest_starts(readings, tolerance, started_at, index, found)
  } else {
    every position in 1..Int(@links[index].time) {
      not @is_candidate(readings, tolerance, started_at, :along(index, position))
    }
  }

  claim never panics
  claim terminates

  link = @links[index]
  start = i128(started_at else Int.min_value())
  var earliest = Earliest { start, at_from: start, at_to: start }
  for at, reading in readings {
    invariant @gives_earliest_starts(readings[..at], tolerance, started_at, index, earliest)

    (by_from, by_to) = @onward_times(link, reading.site)
    :at(time) = reading.arrival else {
      if by_from is not none or by_to is not none { return none }
      continue
    }

    (soonest, latest) = (i128(time) - tolerance, i128(time) + tolerance)
    may_use_from = by_from is some(rest) and earliest.at_from + rest <= latest
    may_use_to = by_to is some(rest) and earliest.at_to + rest <= latest
    if not may_use_from and not may_use_to { return none }
    if by_from is some(rest) { earliest.at_from = max(earliest.at_from, soonest - rest) }
    if by_to is some(rest) { earliest.at_to = max(earliest.at_to, soonest - rest) }
  }

  earliest
}

// The positions so near to an end that the event would have had to start after `latest`.
fn Earliest.late_starts(self, length: u32, latest: Int) -> List<Gap> {
  claim every gap in result { gap.is_within(length) }
  claim every position in 1..Int(length) {
    if @start <= latest {
      is_in_gap(result, position) == (@start_at(length, position) > latest)
    }
  }

  near_from = Int((@at_from - latest).clamp(0, length))
  near_to = Int((@at_to - latest).clamp(0, length))
  [
    Gap { first: 1, last: near_from - 1 },
    Gap { first: length - near_to + 1, last: Int(length) - 1 },
  ]
}

// The positions from which the signal would get to a site after `latest`, whichever end it left by.
fn Earliest.late_arrivals(
  self,
  length: u32,
  latest: WideTime,
  by_from: TravelTime?,
  by_to: TravelTime?,
) -> Gap {
  proved require latest >= Int.min_value()
  claim result.is_within(length)
  claim every position in 1..Int(length) {
    (result.first <= position <= result.last)
      == not ((by_from is some(rest) and @start_at(length, position) + position + rest <= latest)
        or (by_to is some(rest)
          and @start_at(length, position) + length - position + rest <= latest))
  }

  from_reach = if by_from is some(rest) { @reach(length, latest - rest) } else { 0 }
  to_reach = if by_to is some(rest) { @mirrored().reach(length, latest - rest) } else { 0 }
  Gap { first: from_reach + 1, last: length - to_reach - 1 }
}

// How far along the link an event can be, if its signal has to get to the `from` end by the
// deadline.
fn Earliest.reach(self, length: u32, deadline: WideTime) -> Int {
  if @at_from > deadline { return 0 }

  // Each step along the link delays the signal at this end by one. Once the start is set by the
  // other end, which is then a step nearer, it delays the start by one as well.
  Int(min(deadline - @start, (deadline - @at_to + length) >> 1).clamp(0, length))
}

fn Earliest.mirrored(self) -> Earliest { Earliest { ..self, at_from: @at_to, at_to: @at_from } }

// The runs of a link's positions that are in none of the gaps.
fn stretches_between(take gaps: List<Gap>, link: Int, length: u32) -> List<Stretch> {
  proved require every gap in gaps { gap.is_within(length) }
  claim are_in_order(result)
  claim every stretch in result {
    stretch.link == link and 0 < stretch.first <= stretch.last < length
  }

  claim every position in 1..Int(length) {
    is_in_stretch(result, link, position) == not is_in_gap(old gaps, position)
  }

  claim never panics
  claim terminates

  gaps.retain(gap => gap.first <= gap.last)
  gaps.sort_by(gap => gap.first)
  var stretches = List<Stretch>(), first = 1

  for at, gap in gaps {
    invariant 1 <= first <= max(length, 1) and are_in_order(stretches)
    invariant every stretch in stretches {
      stretch.link == link and 0 < stretch.first <= stretch.last and stretch.last + 1 < first
    }

    // The positions before `first` are settled, and the gaps so far don't reach the others.
    invariant every passed in gaps[..at] { passed.last < first }
    invariant every position in 1..first {
      is_in_stretch(stretches, link, position) == not is_in_gap(gaps, position)
    }

    if first < gap.first { stretches.push(Stretch { link, first, last: gap.first - 1 }) }
    first = max(first, gap.last + 1)
  }

  if first < length { stretches.push(Stretch { link, first, last: length - 1 }) }
  stretches
}
