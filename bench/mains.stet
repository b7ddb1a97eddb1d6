// Mains with many branches. Every node is a permitted site, and every link takes 10.
import locating { Link, Network }

// A ring, and then rows of `length` nodes whose first nodes are linked to node 0.
pub fn ring_main(ring_size: Size, branch_count: Size, length: Size) -> Network {
  var links = row(0, ring_size) + [Link { from: ring_size - 1, to: 0, time: 10 }]
  for branch in 0..branch_count {
    first = ring_size + branch * length
    links.append(row(first, length))
    links.push(Link { from: first, to: 0, time: 10 })
  }

  with_every_site(ring_size + branch_count * length, links)
}

// A square grid, and then about as many nodes in rows of `length`, which each drain one way into
// the grid. Last comes the village, a row that's linked to nothing else.
pub fn town(width: Size, length: Size, village_size: Size = 0) -> Network {
  var links = List<Link>(), node_count = width * width
  for line in 0..width { links.append(row(line * width, width)) }
  for to in width..node_count { links.push(Link { from: to - width, to, time: 10 }) }
  for feeder in 0..width * width / length {
    links.append(row(node_count, length))
    links.push(Link { from: node_count, to: feeder * length, time: 10, is_one_way: true })
    node_count += length
  }

  with_every_site(node_count + village_size, links + row(node_count, village_size))
}

fn row(first: Int, count: Size) -> List<Link> {
  List.filled_by(max(count - 1, 0), at => Link { from: first + at, to: first + at + 1, time: 10 })
}

fn with_every_site(node_count: Size, links: [Link]) -> Network {
  Network.new(node_count, links, List.filled_by(node_count, node => node))
}
