// Proves that `edge_blocks` never separates two edges that are on a cycle. Visits are named by
// their positions, so the descendants of each one come straight after it.
part of cycles

// This is -1 for a root.
spec fn parent_of(visits: [Visit], at: Int) -> Int {
  if 0 <= at < visits.size and visits[at].parent is some(parent) { parent } else { -1 }
}

// Whether all the visits after `top`, as far as `last`, are its descendants.
spec fn descends(visits: [Visit], top: Int, last: Int) -> Bool {
  every at in top + 1..last + 1 { parent_of(visits, at) >= top }
}

spec fn is_tree(visits: [Visit]) -> Bool {
  every at, visit in visits {
    visit.lowest <= at
      and (if visit.parent is some(parent) {
        parent < at and descends(visits, parent, at)
      } else {
        true
      })
  }
}

spec fn are_positions(network: Network, visits: [Visit], positions: [Size?]) -> Bool {
  positions.size == network.graph.node_count
    and (every at, visit in visits { visit.node < positions.size and positions[visit.node] == at })
    and every node, position in positions {
      if position is some(at) { at < visits.size and visits[at].node == node }
    }
}

spec fn neighbors(network: Network, node: Size) -> [u32] {
  if node < network.graph.node_count { network.successors(node) } else { [] }
}

// What's known of an edge once it has been tried from the visit `at`.
spec fn is_followed(visits: [Visit], positions: [Size?], at: Int, neighbor: Int) -> Bool {
  0 <= at < visits.size
    and 0 <= neighbor < positions.size
    and positions[neighbor] is some(other)
    and other < visits.size
    and visits[at].lowest <= other
    and descends(visits, at, other)
}

spec fn has_followed(network: Network, visits: [Visit], positions: [Size?]) -> Bool {
  every at, visit in visits {
    every index, neighbor in neighbors(network, visit.node) {
      if index < visit.edges_tried { is_followed(visits, positions, at, neighbor) }
    }
  }
}

spec fn is_search(network: Network, visits: [Visit], positions: [Size?]) -> Bool {
  are_positions(network, visits, positions)
    and is_tree(visits)
    and has_followed(network, visits, positions)
}

// The visit's parent knows how high it leads.
spec fn has_reported(visits: [Visit], at: Int) -> Bool {
  require 0 <= at < visits.size

  if visits[at].parent is some(parent) {
    parent < at and visits[parent].lowest <= visits[at].lowest
  } else {
    true
  }
}

spec fn is_done(network: Network, visits: [Visit], at: Int) -> Bool {
  require 0 <= at < visits.size

  visits[at].edges_tried >= neighbors(network, visits[at].node).size and has_reported(visits, at)
}

spec fn is_finished(network: Network, visits: [Visit]) -> Bool {
  every at in 0..visits.size { is_done(network, visits, at) }
}

spec fn is_settled(visits: [Visit]) -> Bool {
  every at in 0..visits.size { has_reported(visits, at) }
}

spec fn are_blocks(visits: [Visit], blocks: [Int]) -> Bool {
  blocks.size <= visits.size and every at in 0..blocks.size {
    if visits[at].parent is some(parent) and visits[at].lowest < parent < at {
      blocks[at] == blocks[parent]
    }
  }
}

// The edge joins a visit to one of its ancestors, and has the block of its deeper end.
spec fn is_labeled(
  visits: [Visit],
  positions: [Size?],
  blocks: [Int],
  a: Int,
  b: Int,
  label: Int,
) -> Bool {
  is_followed_from(visits, positions, a, b)
    and is_followed_from(visits, positions, b, a)
    and blocks.size == visits.size
    and label == blocks[max(positions[a] else 0, positions[b] else 0)]
}

spec fn is_followed_from(visits: [Visit], positions: [Size?], node: Int, neighbor: Int) -> Bool {
  0 <= node < positions.size
    and positions[node] is some(at)
    and is_followed(visits, positions, at, neighbor)
}

proof fn edge_is_followed(
  network: Network,
  visits: [Visit],
  positions: [Size?],
  from: Int,
  to: Int,
  edge: Int,
) {
  require is_search(network, visits, positions), is_finished(network, visits)
  require network.has_numbered_edge(from, to, edge), positions[from] is not none
  claim is_followed_from(visits, positions, from, to)
}

// A descendant of `hub` is on the side of the child that it's below. All else is on the side of
// the edge above `hub`.
spec fn side(visits: [Visit], blocks: [Int], hub: Int, at: Int) -> Int {
  decreases max(at, 0)

  parent = parent_of(visits, at)
  if not (0 <= hub <= parent < at) { return blocks.get(hub) else 0 }
  if parent == hub { blocks.get(at) else 0 } else { side(visits, blocks, hub, parent) }
}

// An edge from `deep` up to `top` keeps the path between them in one block, which keeps both on one
// side of any other visit.
proof fn edge_keeps_side(visits: [Visit], blocks: [Int], hub: Int, top: Int, deep: Int) {
  require is_settled(visits), are_blocks(visits, blocks), blocks.size == visits.size
  require 0 <= hub < visits.size, 0 <= top < deep < visits.size
  require descends(visits, top, deep), visits[deep].lowest <= top
  decreases deep
  claim if hub == top { side(visits, blocks, hub, deep) == blocks[deep] }
  claim if hub == deep { side(visits, blocks, hub, top) == blocks[deep] }
  claim if hub != top and hub != deep {
    side(visits, blocks, hub, deep) == side(visits, blocks, hub, top)
  }

  parent = parent_of(visits, deep)
  if parent > top { edge_keeps_side(visits, blocks, hub, top, parent) }
}

proof fn blocks_separate(
  visits: [Visit],
  positions: [Size?],
  blocks: [Int],
  edges: [(Int, Int)],
  labels: [Int],
  hub: Int,
) {
  require is_settled(visits), are_blocks(visits, blocks), labels.size == edges.size
  require 0 <= hub < positions.size, positions[hub] is some(at) and at < visits.size
  require every node, position in positions {
    if position is some(at) { at < visits.size and visits[at].node == node }
  }

  require every number, (a, b) in edges {
    is_labeled(visits, positions, blocks, a, b, labels[number])
  }

  claim any sides: Sides { separates(edges, labels, hub, sides) }

  center = positions[hub] else 0
  sides = Sides { of: positions.map(position => side(visits, blocks, center, position else 0)) }
  prove every number, (a, b) in edges {
    a == hub or sides.of[a] == if b == hub { labels[number] } else { sides.of[b] }
  } by {
    first = positions[a] else 0
    second = positions[b] else 0
    if first < second { edge_keeps_side(visits, blocks, center, first, second) }
    if second < first { edge_keeps_side(visits, blocks, center, second, first) }
  }
}
