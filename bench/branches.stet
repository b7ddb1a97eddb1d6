// Checks that on mains with many branches, neither longer branches nor an installed sensor make
// placing take more than twice as long. It's given the number of nodes to try them with.
import locating { Network, StartTime }
import ./limits { Timed, check, exit_code, given_node_count, timed }
import ./mains { ring_main, town }

// With nothing installed, this is `place_sensors`.
fn place(network: Network, start: StartTime, installed: [Int] = []) -> Timed<List<Int>> {
  timed(() => {
    placement = if installed.is_empty() {
      network.place_sensors(start)
    } else {
      network.place_more_sensors(installed, start)
    }

    if not placement.is_complete { panic("the placement isn't complete") }
    placement.sensors
  })
}

// Some limits leave only a tenth of a second to spare, which other work on the machine could use
// up. Slow code is slow both times.
fn with_second_try<E>(is_quick: fn() -> Bool fails E) -> Bool fails E { is_quick() or is_quick() }

fn expect_sensors(placed: Timed<List<Int>>, sensors: [Int]) {
  if placed.answer == sensors { return }
  Log.line("placed {placed.answer}")
  panic("the sensors have changed")
}

// One node in each of this many branches of 20.
fn every_20th(first: Int, count: Size) -> List<Int> { List.filled_by(count, at => first + 20 * at) }

fn ring_main_keeps_up() -> Bool {
  usual = place(ring_main(3000, 200, 10), :known)
  placed = place(ring_main(3000, 100, 20), :known)
  expect_sensors(placed, [1500] + every_20th(3000, 25) + [1] + every_20th(3500, 74))
  check("ring main", placed.took, usual.took * 2)
}

fn town_keeps_up() -> Bool {
  usual = place(town(50, 10), :unknown)
  placed = place(town(50, 20), :unknown)
  expect_sensors(placed, every_20th(2519, 125) + [0, 2499, 49])
  check("town", placed.took, usual.took * 2)
}

fn village_keeps_up() -> Bool {
  network = town(50, 20, village_size: 50)
  usual = place(network, :unknown)
  placed = place(network, :unknown, [5049])
  expect_sensors(placed, [5049, 5000] + every_20th(2519, 125) + [0, 2499, 49])
  if usual.answer.sorted() != placed.answer.sorted() { panic("the two placements differ") }
  check("town with a sensor in its village", placed.took, usual.took * 2)
}

type Layout = ring_main | town | town_with_village

fn Layout.network(self, node_count: Size, length: Size) -> Network {
  match self {
    :ring_main => ring_main(node_count * 3 / 10, node_count * 7 / 10 / length, length)
    :town => town((node_count / 2).isqrt(), length)
    :town_with_village => town((node_count / 2).isqrt(), length, village_size: 50)
  }
}

// The longest branches grow with the network, so that at any size one check has only a few. Half of
// a town's nodes are in its branches, and these are long enough to leave it about seven.
fn longest_branch(node_count: Size) -> Size { node_count / 2 / 7 }

// Each is compared with branches of 10, and then with the same network's last node installed.
fn Layout.keeps_up_at_every_length(self, node_count: Size) -> Bool {
  start: StartTime = if self is :ring_main { :known } else { :unknown }
  usual = place(@network(node_count, 10), start)
  var verdicts = List<Bool>()
  for length in [6, 17, 20, 35, 70, 150, longest_branch(node_count)] {
    network = @network(node_count, length)
    what = "{@name}, branches of {length}"
    verdicts.push(with_second_try(() => {
      (afresh, more) = (place(network, start), place(network, start, [network.node_count - 1]))
      is_quick = check(what, afresh.took, usual.took * 2)
      check("{what}, one installed", more.took, afresh.took * 2) and is_quick
    }))
  }

  not verdicts.has(false)
}

fn main() -> u8 {
  node_count = given_node_count() else return 2
  verdicts = [
    with_second_try(ring_main_keeps_up),
    with_second_try(town_keeps_up),
    with_second_try(village_keeps_up),
  ] + Layout.all.map(layout => layout.keeps_up_at_every_length(node_count))
  exit_code(verdicts)
}
