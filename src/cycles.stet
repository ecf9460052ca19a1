// Finds the steps of each job that lie on a cycle together, in time linear in the batch's size.
//
// The graph has a node for each step, job and record. A step has an edge to its job, and to each
// record on which it has a conflict. Going through a job's node is a same-job link. Going through a
// record's stands for a chain of conflicts, since the steps that have a conflict on one record are
// all connected by those and by links, even without the links of any one job. So two steps of a job
// are on a cycle that has both kinds of edge exactly when their edges to the job are in the same
// block, or biconnected component.
part proofs/blocks, proofs/detours

import graph { Network }
import ./conflict_graph { Place, Route, in_conflict, is_detour, is_place }
import ./conflicts { Conflicts, are_rivals }
import ./jobs { Job }

// Each step has a number, and the two ends of every detour have the same one.
pub spec fn joins_detours(jobs: [Job], groups: [List<Int>]) -> Bool {
  groups.size == jobs.size
    and (every number, job in jobs { groups[number].size == job.steps.size })
    and every route: Route {
      path = route.places
      if is_detour(jobs, path) {
        groups[path[0].job][path[0].step] == groups[path[0].job][path[path.size - 1].step]
      }
    }
}

// Returns a number for each step of each job. Two steps of a job have the same one if a path that
// uses none of that job's own links leads from one to the other.
pub fn cycle_groups(conflicts: Conflicts) -> List<List<Int>> {
  claim every jobs: List<Job> {
    if conflicts.covers(jobs) { joins_detours(jobs, result) }
  }

  edges = edges_of(conflicts)
  blocks =
    edge_blocks(conflicts.step_count() + conflicts.job_count() + conflicts.record_count(), edges)
  groups = List.filled_by(
    conflicts.job_count(),
    job => copy blocks[conflicts.first_step(job)..conflicts.first_step(job + 1)],
  )
  prove every jobs: List<Job> {
    if conflicts.covers(jobs) { joins_detours(jobs, groups) }
  } by {
    blocks_join_detours(jobs, conflicts, edges, blocks, groups)
  }

  groups
}

// The steps are the first nodes, then come the jobs, and then the records.
fn edges_of(conflicts: Conflicts) -> List<(Int, Int)> {
  claim every jobs: List<Job> {
    if conflicts.covers(jobs) { has_links(jobs, conflicts, result, jobs.size) }
  }

  claim has_conflict_edges(conflicts, result, conflicts.accesses.size)

  first_job_node = conflicts.step_count()
  first_record_node = first_job_node + conflicts.job_count()

  // An edge from a step to its job has the step's number.
  var edges = List<(Int, Int)>()
  for job in 0..conflicts.job_count() {
    invariant every jobs: List<Job> {
      if conflicts.covers(jobs) {
        edges.size == conflicts.first_step(job) and has_links(jobs, conflicts, edges, job)
      }
    }

    spec earlier = edges
    for step in conflicts.first_step(job)..conflicts.first_step(job + 1) {
      invariant earlier.is_prefix_of(edges)
        and edges.size == earlier.size + step - conflicts.first_step(job)
      invariant every at in earlier.size..edges.size {
        edges[at].0 == at - earlier.size + conflicts.first_step(job)
          and edges[at].1 == first_job_node + job
      }

      edges.push((step, first_job_node + job))
    }
  }

  for access in conflicts.accesses {
    if conflicts.has_conflict(access) {
      edges.push((access.step, first_record_node + access.record))
    }
  }

  edges
}

// A node of a depth-first search, which is known by its position in the order of visits. `lowest`
// is the earliest visit that the node or its descendants have an edge to.
type Visit { node: Size, parent: Size?, lowest: Size, edges_tried: Size = 0 }

// A number for each node.
spec data Sides { of: List<Int> }

// With `hub` taken out, no edge joins two sides. And each edge to `hub` is labeled with the side
// that it comes from, so two of them have the same label if a path around `hub` joins them.
spec fn separates(edges: [(Int, Int)], labels: [Int], hub: Int, sides: Sides) -> Bool {
  labels.size == edges.size and every number, (a, b) in edges {
    0 <= a < sides.of.size
      and 0 <= b < sides.of.size
      and (a == hub or sides.of[a] == if b == hub { labels[number] } else { sides.of[b] })
  }
}

// Labels each edge with its block, by Hopcroft and Tarjan's method.
fn edge_blocks(node_count: Size, edges: [(Int, Int)]) -> List<Int> {
  claim result.size == edges.size
  claim every hub in 0..node_count {
    any sides: Sides { separates(edges, result, hub, sides) }
  }

  network = Network.undirected(node_count, edges) else panic("a batch has under 2^30 accesses")
  var visits = List<Visit>(), positions = List<Size?>.filled(node_count, none)
  for root in 0..node_count {
    invariant every node in 0..root { positions[node] is not none }

    if positions[root] is none { search(network, root, edit visits, edit positions) }
  }

  // The edge above a visit begins a block, unless something below it leads above its parent.
  var blocks = List<Int>()
  for position, visit in visits {
    blocks.push(
      if visit.parent is some(parent) and visit.lowest < parent { blocks[parent] } else { position }
    )
  }

  // Any edge is in the same block as the edge above its deeper end.
  labels = edges.map(((a, b)) => {
    (some(first), some(second)) = (positions[a], positions[b]) else panic("all were visited")
    blocks[max(first, second)]
  })

  prove every number, (a, b) in edges {
    is_labeled(visits, positions, blocks, a, b, labels[number])
  } by {
    edge_is_followed(network, visits, positions, edges[number].0, edges[number].1, number)
    edge_is_followed(network, visits, positions, edges[number].1, edges[number].0, number)
  }

  prove every hub in 0..node_count {
    any sides: Sides { separates(edges, labels, hub, sides) }
  } by {
    blocks_separate(visits, positions, blocks, edges, labels, hub)
  }

  labels
}

// The path back to the root is kept in `visits`, since it may be as long as the batch.
fn search(network: Network, root: Size, edit visits: List<Visit>, edit positions: [Size?]) {
  proved require is_search(network, visits, positions) and is_finished(network, visits)
  proved require root < positions.size and positions[root] is none
  claim is_search(network, visits, positions) and is_finished(network, visits)
  claim every node in 0..positions.size {
    if node == root or (old positions)[node] is not none { positions[node] is not none }
  }

  var current = enter(root, none, edit visits, edit positions)
  loop {
    invariant are_positions(network, visits, positions)
    invariant is_tree(visits)
    invariant descends(visits, current, visits.size - 1)

    // An edge that has been tried leads to a descendant, or no higher than its visit's `lowest`.
    invariant has_followed(network, visits, positions)

    // Only the visits on the path to the current one have work left.
    invariant every at in 0..visits.size {
      is_done(network, visits, at) or (at <= current and descends(visits, at, current))
    }

    visit = visits[current]
    if network.successors(visit.node).get(visit.edges_tried) is some(neighbor) {
      visits[current].edges_tried += 1
      if positions[neighbor] is some(position) {
        visits[current].lowest = min(visit.lowest, position)
      } else {
        current = enter(neighbor, current, edit visits, edit positions)
      }
    } else {
      current = visit.parent else return
      visits[current].lowest = min(visits[current].lowest, visit.lowest)
    }
  }
}

fn enter(node: Size, parent: Size?, edit visits: List<Visit>, edit positions: [Size?]) -> Size {
  position = visits.size
  positions[node] = position
  visits.push(Visit { node, parent, lowest: position })
  position
}
