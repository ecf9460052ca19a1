// Proves that a detour in the conflict graph is a path around its job's node in the graph that
// `cycle_groups` searches, so that its two ends are on one side of that node.
part of cycles

spec fn job_node(conflicts: Conflicts, job: Int) -> Int { conflicts.step_count() + job }

spec fn record_node(conflicts: Conflicts, record: Int) -> Int {
  conflicts.step_count() + conflicts.job_count() + record
}

// Each step of the first `count` jobs has an edge to its job, under the step's own number.
spec fn has_links(jobs: [Job], conflicts: Conflicts, edges: [(Int, Int)], count: Int) -> Bool {
  every place: Place {
    if is_place(jobs, place) and place.job < count {
      edges.get(conflicts.step_at(place)) is some((step, job))
        and step == conflicts.step_at(place)
        and job == job_node(conflicts, place.job)
    }
  }
}

// Each of the first `count` accesses that has a rival has an edge from its step to its record.
spec fn has_conflict_edges(conflicts: Conflicts, edges: [(Int, Int)], count: Int) -> Bool {
  every at, access in conflicts.accesses {
    if at < count and any other in conflicts.accesses { are_rivals(access, other) } {
      any (step, record) in edges {
        step == access.step and record == record_node(conflicts, access.record)
      }
    }
  }
}

spec fn is_graph_of(jobs: [Job], conflicts: Conflicts, edges: [(Int, Int)]) -> Bool {
  conflicts.covers(jobs)
    and has_links(jobs, conflicts, edges, jobs.size)
    and has_conflict_edges(conflicts, edges, conflicts.accesses.size)
}

spec fn side_of(conflicts: Conflicts, sides: Sides, place: Place) -> Int? {
  sides.of.get(conflicts.step_at(place))
}

proof fn conflict_keeps_side(
  jobs: [Job],
  conflicts: Conflicts,
  edges: [(Int, Int)],
  blocks: [Int],
  job: Int,
  sides: Sides,
  a: Place,
  b: Place,
) {
  require is_graph_of(jobs, conflicts, edges),
    0 <= job < jobs.size,
    separates(edges, blocks, job_node(conflicts, job), sides)
  require in_conflict(jobs, a, b)
  claim side_of(conflicts, sides, a) == side_of(conflicts, sides, b)
}

proof fn detour_keeps_side(
  jobs: [Job],
  conflicts: Conflicts,
  edges: [(Int, Int)],
  blocks: [Int],
  sides: Sides,
  path: [Place],
  at: Int,
) {
  require is_graph_of(jobs, conflicts, edges), is_detour(jobs, path), 0 <= at < path.size
  require separates(edges, blocks, job_node(conflicts, path[0].job), sides)
  decreases at
  claim side_of(conflicts, sides, path[at]) == side_of(conflicts, sides, path[0])

  if at > 0 {
    detour_keeps_side(jobs, conflicts, edges, blocks, sides, path, at - 1)
    if in_conflict(jobs, path[at - 1], path[at]) {
      conflict_keeps_side(
        jobs,
        conflicts,
        edges,
        blocks,
        path[0].job,
        sides,
        path[at - 1],
        path[at],
      )
    }
  }
}

proof fn detour_has_one_block(
  jobs: [Job],
  conflicts: Conflicts,
  edges: [(Int, Int)],
  blocks: [Int],
  path: [Place],
) {
  require is_graph_of(jobs, conflicts, edges), is_detour(jobs, path)
  require any sides: Sides {
    separates(edges, blocks, job_node(conflicts, path[0].job), sides)
  }

  spec is_joined =
    blocks.get(conflicts.step_at(path[0])) == blocks.get(conflicts.step_at(path[path.size - 1]))
  claim is_joined

  prove every sides: Sides {
    if separates(edges, blocks, job_node(conflicts, path[0].job), sides) { is_joined }
  } by {
    detour_keeps_side(jobs, conflicts, edges, blocks, sides, path, path.size - 1)
  }
}

proof fn blocks_join_detours(
  jobs: [Job],
  conflicts: Conflicts,
  edges: [(Int, Int)],
  blocks: [Int],
  groups: [List<Int>],
) {
  require is_graph_of(jobs, conflicts, edges), groups.size == jobs.size
  require every job in 0..jobs.size {
    any sides: Sides { separates(edges, blocks, job_node(conflicts, job), sides) }
  }

  require every job, group in groups {
    conflicts.first_step(job) <= conflicts.first_step(job + 1) <= blocks.size
      and group == blocks[conflicts.first_step(job)..conflicts.first_step(job + 1)]
  }

  claim joins_detours(jobs, groups)

  prove every route: Route {
    path = route.places
    if is_detour(jobs, path) {
      groups[path[0].job][path[0].step] == groups[path[0].job][path[path.size - 1].step]
    }
  } by {
    detour_has_one_block(jobs, conflicts, edges, blocks, route.places)
  }
}
