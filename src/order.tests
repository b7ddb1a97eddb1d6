// The order of links, sites and readings never matters.
import random
import ../locating { Link, StartTime, Stretch }
import ./samples { Sample, Scale, burst, event, nodes }

// The same network in other words: shuffled, with some repeats, and some two-way links turned.
fn reworded(given: Sample, seed: u64) -> Sample {
  var rng = random.new(seed)
  var links = (given.links + given.links.filter(_ => rng.below(4) == 0)).map(link => {
    should_turn = not link.is_one_way and rng.below(2) == 0
    if should_turn { Link { ..link, from: link.to, to: link.from } } else { link }
  })

  var sites = given.sites + given.sites.filter(_ => rng.below(4) == 0)
  rng.shuffle(edit links)
  rng.shuffle(edit sites)
  Sample { ..given, links, sites }
}

test "the order of links and sites changes no answer" (seed: u64, scale: Scale, order_seed: u64) {
  given = scale.sample(seed)
  (network, other) = (given.network(), reworded(given, order_seed).network())
  expect other.sites == network.sites
  for origin in 0..given.node_count {
    for site in given.sites {
      expect other.travel_time(origin, site) == network.travel_time(origin, site)
    }
  }

  for start in StartTime.all {
    expect other.place_sensors(start) == network.place_sensors(start)
  }

  seen = event(network, order_seed)
  expect other.locate(seen.readings, seen.tolerance, seen.started_at)
    == network.locate(seen.readings, seen.tolerance, seen.started_at)
}

test "reordering links only renumbers their stretches, and turning one only mirrors them" (
  seed: u64,
  scale: Scale,
  order_seed: u64,
) {
  given = scale.sample(seed)
  var rng = random.new(order_seed), order = nodes(given.links.size)
  rng.shuffle(edit order)
  is_turned = given.links.map(link => not link.is_one_way and rng.below(2) == 0)
  links = order.map(at => {
    link = given.links[at]
    if is_turned[at] { Link { ..link, from: link.to, to: link.from } } else { link }
  })

  (_, seen) = burst(given, order_seed)
  var expected = given.network().locate_along_links(seen.readings, seen.tolerance, seen.started_at)
  for edit stretch in expected.stretches {
    (was, time) = (stretch.link, given.links[stretch.link].time)
    if is_turned[was] {
      stretch = Stretch { ..stretch, first: time - stretch.last, last: time - stretch.first }
    }

    stretch.link = order.find(was) else panic("every link is somewhere in the order")
  }

  expected.stretches.sort_by(stretch => (stretch.link, stretch.first))
  other = Sample { ..given, links }.network()
  expect other.locate_along_links(seen.readings, seen.tolerance, seen.started_at) == expected
}

test "the order of readings changes no answer" (seed: u64, scale: Scale, order_seed: u64) {
  network = scale.sample(seed).network()
  seen = event(network, order_seed)
  var rng = random.new(order_seed), readings = copy seen.readings

  // A reading from another event often leaves no candidates.
  if rng.below(4) == 0 {
    readings.extend(event(network, seed).readings.first_items(1))
  }

  var shuffled = readings + readings.filter(_ => rng.below(4) == 0)
  rng.shuffle(edit shuffled)
  expect network.locate(shuffled, seen.tolerance, seen.started_at)
    == network.locate(readings, seen.tolerance, seen.started_at)
  expect network.locate_along_links(shuffled, seen.tolerance, seen.started_at)
    == network.locate_along_links(readings, seen.tolerance, seen.started_at)
}

test "the order of sensors doesn't change which nodes look alike" (
  seed: u64,
  scale: Scale,
  start: StartTime,
) {
  network = scale.sample(seed).network()
  var rng = random.new(seed)
  sensors = network.sites.filter(_ => rng.below(2) == 0)
  var shuffled = sensors + sensors.filter(_ => rng.below(4) == 0)
  rng.shuffle(edit shuffled)
  expect network.look_alikes(shuffled, start) == network.look_alikes(sensors, start)
}
