// A refusal names the lowest of the bad numbers, whatever their order.
import ../locating { Network, Problem, StartTime }
import ./samples { even_links, heard, row }

test "the lowest reading or sensor that isn't at a site is named" {
  sensors = each([9, 1], [1, 9])
  readings = heard(sensors.map(site => (site, 0)))
  expect row().locate(readings, 0, none) fails :not_a_site(1)
  expect row().locate_along_links(readings, 0, none) fails :not_a_site(1)
  expect row().look_alikes(sensors, each(StartTime.all)) fails :not_a_site(1)
}

test "a negative tolerance is refused before a reading is" {
  readings = heard(each([(9, 0), (1, 0)], [(1, 0), (9, 0)]))
  expect row().locate(readings, -1, none) fails :negative_tolerance
  expect row().locate_along_links(readings, -1, none) fails :negative_tolerance
}

test "the lowest missing node is named, whether it's a site or the end of a link" {
  expect Network.new(4, [], each([9, 7], [7, 9])) fails :no_such_node(7)
  expect Network.new(4, even_links([(0, 9)]), [7]) fails :no_such_node(7)
  expect Network.new(4, even_links([(9, -1)]), [7]) fails :no_such_node(-1)
}

fn text_of<T>(call: fn() -> T fails Problem) -> Text {
  _ = call() catch problem { return "{problem}" }
  "no refusal"
}

test "a refusal says what's wrong, and a missing node is refused before the size is" {
  too_many = (1 << 30) + 1
  expect Network.new(too_many, [], [-1]) fails :no_such_node(-1)
  expect text_of(() => Network.new(too_many, [], [-1])) == "the network has no node -1"
  expect text_of(() => Network.new(too_many, [], []))
    == "the network has more than 2^30 nodes or link directions"
  network = row()
  expect text_of(() => network.locate(heard([(1, 0)]), 0, none))
    == "node 1 isn't a permitted sensor site"
  expect text_of(() => network.locate([], -1, none)) == "the tolerance is negative"
}
