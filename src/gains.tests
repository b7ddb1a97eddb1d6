import random
import ./plain
import ./samples { Scale, nodes, star }

test "a site's gain is the pairs that no longer look alike" (
  seed: u64,
  scale: Scale,
  start: StartTime,
) {
  network = scale.sample(seed).network()
  var rng = random.new(seed)
  (sensors, all) = (network.sites.filter(_ => rng.below(4) == 0), nodes(network.node_count))
  signatures = network.signatures(sensors, start)
  for site in network.sites {
    expect network.gain_from(
      network.outliers(site, signatures),
      site,
      signatures,
      signatures.group_sizes(),
    )
      == plain.alike_pairs(network, sensors, start, all)
        - plain.alike_pairs(network, sensors + [site], start, all)
  }
}

// The proof holds whichever clue counts as the usual one.
test "a leaf of a star is its own only outlier, wherever it is in the group" {
  network = star(5, nodes(5))
  leaf = each(1..5)
  expect network.outliers(leaf, network.signatures([0], :known)) == [leaf]
}
