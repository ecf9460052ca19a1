// Proves that jobs whose detours stay within one piece can't each have to go before the next. The
// ring would enter and leave each job in the same piece, so time would rise all the way around it.
part of chopping

// The ring's steps from the link at `start` up to the one at `end`.
spec fn stretch(ring: [Precedence], start: Int, end: Int) -> [Place] {
  require 0 <= start <= end <= ring.size
  decreases end

  if start == end { return [] }
  stretch(ring, start, end - 1) + [ring[end - 1].earlier, ring[end - 1].later]
}

// The path only uses conflicts, and the links of jobs other than `job`.
spec fn goes_around(jobs: [Job], job: Int, path: [Place]) -> Bool {
  (every place in path { is_place(jobs, place) }) and every at in 1..path.size {
    in_conflict(jobs, path[at - 1], path[at])
      or (path[at - 1].job == path[at].job and path[at].job != job)
  }
}

proof fn stretch_goes_around(
  jobs: [Job],
  times: [List<Int>],
  ring: [Precedence],
  home: Int,
  start: Int,
  end: Int,
) {
  require is_ring(jobs, times, ring), 0 <= home < ring.size, 0 <= start <= end <= ring.size
  require home <= start or home >= end
  decreases end

  spec path = stretch(ring, start, end)
  claim goes_around(jobs, ring[home].earlier.job, path)
  claim path.size == 2 * (end - start)
  claim if start < end {
    path[0] == ring[start].earlier and path[path.size - 1] == ring[end - 1].later
  }

  if start < end { stretch_goes_around(jobs, times, ring, home, start, end - 1) }
}

// The ring leaves a job at the time that it came in, since the rest of it is a detour.
proof fn leaves_as_it_enters(
  jobs: [Job],
  chopped: [ChoppedJob],
  times: [List<Int>],
  ring: [Precedence],
  at: Int,
) {
  require keeps_detours(jobs, chopped), runs_pieces_whole(jobs, chopped, times)
  require is_ring(jobs, times, ring), 0 <= at < ring.size
  claim time_of(times, ring[at].earlier)
    == time_of(times, ring[if at > 0 { at - 1 } else { ring.size - 1 }].later)

  stretch_goes_around(jobs, times, ring, at, at, ring.size)
  stretch_goes_around(jobs, times, ring, at, 0, at)
  route = Route { places: stretch(ring, at, ring.size) + stretch(ring, 0, at) }
  prove is_detour(jobs, route.places)
}

proof fn time_rises(
  jobs: [Job],
  chopped: [ChoppedJob],
  times: [List<Int>],
  ring: [Precedence],
  at: Int,
) {
  require keeps_detours(jobs, chopped), runs_pieces_whole(jobs, chopped, times)
  require is_ring(jobs, times, ring), 0 <= at < ring.size
  decreases at
  claim time_of(times, ring[0].earlier) < time_of(times, ring[at].later)

  if at > 0 {
    time_rises(jobs, chopped, times, ring, at - 1)
    leaves_as_it_enters(jobs, chopped, times, ring, at)
  }
}

proof fn has_no_ring(jobs: [Job], chopped: [ChoppedJob], times: [List<Int>], ring: [Precedence]) {
  require keeps_detours(jobs, chopped), runs_pieces_whole(jobs, chopped, times)
  claim not is_ring(jobs, times, ring)

  if is_ring(jobs, times, ring) {
    time_rises(jobs, chopped, times, ring, ring.size - 1)
    leaves_as_it_enters(jobs, chopped, times, ring, 0)
  }
}
