// Large networks in which every node is a permitted site.
import locating { Link, Network }
import random

pub type Shape =
  // This needs a few sensors.
  | grid
  // These need many.
  | tree
  | two_trees
  // The flow is from node 0 outward, so each sensor hears only a few nodes.
  | one_way_tree
  // The flow is toward node 0, which is the only site that hears an event there.
  | sewer
  // Half of the nodes are a tree, and each of the others drains into it.
  | tree_with_inlets
  | grid_with_star
  // These need a sensor at nearly every node.
  | star
  | unlinked

pub fn Shape.network(self, node_count: Size) -> Network {
  var rng = random.new(1)
  half = node_count.ceil_div(2)
  links = match self {
    :grid => grid(edit rng, node_count)
    :tree => tree(edit rng, 0, node_count)
    :two_trees => tree(edit rng, 0, half) + tree(edit rng, half, node_count)
    :one_way_tree => tree(edit rng, 0, node_count).map(link => Link { ..link, is_one_way: true })
    :sewer => tree(edit rng, 0, node_count).map(link => {
      Link { ..link, from: link.to, to: link.from, is_one_way: true }
    })
    :tree_with_inlets => tree(edit rng, 0, half) + inlets(edit rng, half, node_count)
    :grid_with_star => grid(edit rng, half) + spokes(half, node_count)
    :star => spokes(1, node_count)
    :unlinked => List<Link>()
  }

  Network.new(node_count, links, List.filled_by(node_count, node => node))
}

fn grid(edit rng: random.Rng, node_count: Size) -> List<Link> {
  var links = List<Link>()
  width = node_count.isqrt()
  for to in 1..node_count {
    if to % width > 0 {
      links.push(Link { from: to - 1, to, time: u32(1 + rng.below(100)) })
    }

    if to >= width {
      links.push(Link { from: to - width, to, time: u32(1 + rng.below(100)) })
    }
  }

  links
}

fn tree(edit rng: random.Rng, root: Int, end: Int) -> List<Link> {
  var links = List<Link>()
  for to in root + 1..end {
    links.push(Link { from: root + rng.below(to - root), to, time: 10 })
  }

  links
}

// A one-way link from each node in first..end to some node before those.
fn inlets(edit rng: random.Rng, first: Int, end: Int) -> List<Link> {
  List.filled_by(end - first, at => {
    Link { from: first + at, to: rng.below(first), time: 10, is_one_way: true }
  })
}

// A link from node 0 to each node in first..end.
fn spokes(first: Int, end: Int) -> List<Link> {
  List.filled_by(end - first, at => Link { from: 0, to: first + at, time: 10 })
}
