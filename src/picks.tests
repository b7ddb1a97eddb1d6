import ./plain
import ./samples { Scale, some_sites }

type Few = Size where it <= 4

// With such low settings, even a small network often runs out of tries, and remembers some
// outliers.
test "the picks are a plain search's whatever the tuning, from nothing or from installed sensors" (
  seed: u64,
  scale: Scale,
  start: StartTime,
  installed_seed: u64,
  tries: Few,
  min_uses: Few,
) {
  network = scale.sample(seed).network()
  goal = network.signatures(network.sites, start).distinct_count()
  for installed in [List<Int>(), some_sites(network, installed_seed)] {
    picks =
      network.pick_sensors(network.signatures(installed, start), goal, Tuning { tries, min_uses })
    expect installed + picks == plain.picks(network, start, installed)
  }
}
