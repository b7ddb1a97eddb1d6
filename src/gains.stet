// How many more pairs of nodes a sensor at a site would tell apart.
//
// Nodes that still look alike are a group. A site gives one clue for most of a group, and the nodes
// that get another are its outliers. They alone decide its gain, and there are usually few of them.

part of locating

fn Network.outliers(self, site: Int, signatures: Signatures) -> List<Int> {
  proved require @sites.has(site), signatures.nodes.size == @node_count
  claim @are_outliers(result, signatures, site)
  claim never panics
  claim terminates

  // Boyer and Moore's vote finds the clue that most of a group gets, if there is one. Any other
  // clue would give the same gain, from more outliers.
  var usual: List<Int?> = List.filled(@node_count, none), leads = List.filled(@node_count, 0)
  for node, signature in signatures.nodes {
    (label, clue) = (signature.label, @clue(signatures, site, node))
    if leads[label] == 0 { usual[label] = clue }
    leads[label] += if clue == usual[label] { 1 } else { -1 }
  }

  var outliers = List<Int>()
  for node, signature in signatures.nodes {
    invariant are_ascending_nodes(outliers, node) and every a in 0..node {
      outliers.has(a) == (@clue_at(signatures, site, a) != usual[signatures.nodes[a].label])
    }

    if @clue(signatures, site, node) != usual[signature.label] { outliers.push(node) }
  }

  outliers
}

// Takes the outliers out of their groups one by one. Each is told apart from the nodes that are
// left, and is back together with the earlier outliers that share its group and its clue.
fn Network.gain_from(
  self,
  outliers: [Int],
  site: Int,
  signatures: Signatures,
  sizes: [Size],
) -> PairCount {
  proved require @sites.has(site), signatures.nodes.size == @node_count, signatures.has_sizes(sizes)
  proved require @are_outliers(outliers, signatures, site)
  claim result == @split_count(signatures, site)
  claim never panics
  claim terminates

  proof outliers_have_every_split(self, signatures, site, outliers)
  var gone_by_label = Map<Int, Int>(), gone_by_key = Map<(Int, Int?), Int>(), total = 0
  for at, node in outliers {
    invariant total == @pairs_parted(signatures, site, outliers[..at])
    invariant every label: Int {
      (gone_by_label.get(label) else 0)
        == outliers[..at].count(each => signatures.label_of(each) == label)
    }

    invariant every key: (Int, Int?) {
      (gone_by_key.get(key) else 0)
        == outliers[..at].count(each => @key_at(signatures, site, each) == key)
    }

    prove outliers[..at + 1] == outliers[..at] + [node]
    proof one_more_outlier(self, signatures, site, outliers[..at], node)
    label = signatures.nodes[node].label
    edit gone = gone_by_label.get_or_insert(label, 0)
    edit alike = gone_by_key.get_or_insert((label, @clue(signatures, site, node)), 0)
    gone += 1
    total += sizes[label] - gone - alike
    alike += 1
  }

  total
}
