// What each call refuses, and which Problem it gives.
import ../locating { Network, Problem, StartTime }
import ./samples { even_links, heard, line, pipe, row }

test "a link or a site has to name a node of the network" {
  expect Network.new(2, even_links([(0, 2)]), []) fails :no_such_node(2)
  expect Network.new(2, even_links([(-1, 0)]), []) fails :no_such_node(-1)
  expect Network.new(2, [], [5]) fails :no_such_node(5)
}

test "the lowest missing node is named, whether it's a site or the end of a link" {
  expect Network.new(4, [], each([9, 7], [7, 9])) fails :no_such_node(7)
  expect Network.new(4, even_links([(0, 9)]), [7]) fails :no_such_node(7)
  expect Network.new(4, even_links([(9, -1)]), [7]) fails :no_such_node(-1)
}

test "a network can't have more than 2^30 nodes" {
  expect Network.new((1 << 30) + 1, [], []) fails :too_large
}

test "a sensor has to be at a permitted site" {
  sensor = each(-1, 1, 3)
  expect line(3, [0]).look_alikes([0, sensor], :known) fails :not_a_site(refused)
    and refused == sensor
}

test "an installed sensor has to be at a permitted site" {
  expect row().place_more_sensors([0, 1], each(StartTime.all)) fails :not_a_site(1)
  node = each(1, 9, 4, -1, Int.min_value(), Int.max_value())
  expect row().place_more_sensors([node], :known) fails :not_a_site(refused) and refused == node
}

test "a reading has to be at a permitted site" {
  expect line(3, [0]).locate(heard([(1, 0)]), 0, none) fails :not_a_site(1)
  expect pipe(100).locate_along_links(heard([(2, 1000)]), 0, none) fails :not_a_site(2)
  node = each(1, 9, 4, -1, Int.min_value(), Int.max_value())
  expect row().locate(heard([(node, 0)]), 0, none) fails :not_a_site(refused) and refused == node
}

test "the lowest reading or sensor that isn't at a site is named" {
  sensors = each([9, 1], [1, 9])
  readings = heard(sensors.map(site => (site, 0)))
  expect row().locate(readings, 0, none) fails :not_a_site(1)
  expect row().locate_along_links(readings, 0, none) fails :not_a_site(1)
  expect row().look_alikes(sensors, each(StartTime.all)) fails :not_a_site(1)
}

test "the lowest that isn't at a site is named, even beside one that is" {
  expect row().place_more_sensors(each([9, 0, 1], [1, 0, 9]), :known) fails :not_a_site(1)
  expect row().locate_along_links(heard([(0, 0), (1, 0), (9, 0)]), 0, none) fails :not_a_site(1)
}

test "a tolerance can't be negative" {
  expect line(3, [0]).locate([], -1, none) fails :negative_tolerance
  readings = heard([(0, 1000), (1, 1001)])
  expect pipe(100).locate_along_links(readings, -1, none) fails :negative_tolerance
}

test "a negative tolerance is refused before a reading is" {
  readings = heard(each([(9, 0), (1, 0)], [(1, 0), (9, 0)]))
  expect row().locate(readings, -1, none) fails :negative_tolerance
  expect row().locate_along_links(readings, -1, none) fails :negative_tolerance
  expect pipe(100).locate_along_links(heard([(2, 1000)]), -1, none) fails :negative_tolerance
}

fn text_of<T>(call: fn() -> T fails Problem) -> Text {
  _ = call() catch problem { return "{problem}" }
  "no refusal"
}

test "a refusal says what's wrong, and a missing node is refused before the size is" {
  too_many = (1 << 30) + 1
  expect Network.new(too_many, [], [-1]) fails :no_such_node(-1)
  expect text_of(() => Network.new(too_many, [], [-1])) == "the network has no node -1"
  expect text_of(() => Network.new(too_many, [], []))
    == "the network has more than 2^30 nodes or link directions"
  network = row()
  expect text_of(() => network.locate(heard([(1, 0)]), 0, none))
    == "node 1 isn't a permitted sensor site"
  expect text_of(() => network.locate([], -1, none)) == "the tolerance is negative"
}
