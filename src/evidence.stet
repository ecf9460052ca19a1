// Finds a short chain of conflicts to show for two steps that are known to be on a cycle.
//
// It searches from both steps, a little on each side in turn. A search from just one would cross
// much of a large batch for each cut that it explains. So would one that went through all of a long
// job or a busy record's users before it looked further, so those are taken in turns too.
import ./conflicts { Access, Conflicts }
import ./jobs { Mode }

const first_turn = 8

pub data Conflict { from: Access, to: Access }
  where from.job != to.job, from.record == to.record, not from.mode.commutes_with(to.mode)

// Another job is reached as a whole, since its links join all of its steps. The links of the job
// that's being explained can't be used, so each of its steps is a node.
type Node = other_job(Size) | own_step(Size)

// The accesses of a node that are still to be followed, and how far the first of them has got.
type Scan { access: Size, end: Size, accesses_tried: Size = 0, rivals_tried: Size = 0 }

type Side {
  own_job: Size,
  arrivals: Map<Node, Conflict?> = Map(),
  scans: Deque<Scan> = Deque(),

  // Two accesses of the same kind have the same rivals. But a scan passes over those in its own
  // job, which only another job's scan can reach.
  followed: Set<(Size, Mode, Bool)> = Set(),
}

// Returns conflicts that lead from one step of the job to the other. Each begins in the job where
// the one before it ended. The steps are numbered across the batch, and have to be on a cycle.
pub fn chain_between(conflicts: Conflicts, job: Size, first: Size, last: Size) -> List<Conflict> {
  var forward = Side { own_job: job }, backward = Side { own_job: job }
  forward.arrive(conflicts, :own_step(first), none)
  backward.arrive(conflicts, :own_step(last), none)
  meeting = meet(conflicts, edit forward, edit backward)
  forward.trail(meeting).reversed()
    + backward.trail(meeting).map(conflict => Conflict { from: conflict.to, to: conflict.from })
}

fn meet(conflicts: Conflicts, edit forward: Side, edit backward: Side) -> Node {
  loop {
    if forward.advance(conflicts) is some(node) and backward.arrivals.has(node) { return node }
    if backward.advance(conflicts) is some(node) and forward.arrivals.has(node) { return node }
  }
}

// Tries one more rival, and returns its node if that's new to this side.
fn Side.advance(edit self, conflicts: Conflicts) -> Node? {
  from = conflicts.accesses[(@scans.first() else panic("the steps are on a cycle")).access]
  to = conflicts.accesses[try @next_rival(conflicts, from)]
  node = @node_of(to)
  if to.job == from.job or @arrivals.has(node) { return none }
  @arrive(conflicts, node, Conflict { from, to })
  node
}

// If the first scan's access has no more rivals, this moves on to the next and returns none.
fn Side.next_rival(edit self, conflicts: Conflicts, access: Access) -> Size? {
  edit scan = @scans[0]
  kind = (access.record, access.mode, access.job == @own_job)
  is_first_of_kind = scan.rivals_tried > 0 or @followed.add(kind)
  if is_first_of_kind and conflicts.rivals(access).get(scan.rivals_tried) is some(rival) {
    scan.rivals_tried += 1
    if ends_a_turn(scan.rivals_tried) {
      @scans.push_back(Scan { ..scan, end: scan.access + 1 })
      @next_access()
    }

    return rival
  }

  @next_access()
  none
}

fn Side.next_access(edit self) {
  edit scan = @scans[0]
  scan = Scan { access: scan.access + 1, end: scan.end, accesses_tried: scan.accesses_tried + 1 }
  if scan.access == scan.end {
    @scans.pop_front()
  } else if ends_a_turn(scan.accesses_tried) {
    @scans.push_back(@scans.remove(0))
  }
}

// Turns end after 8, 12, 16, 24, 32, 48 tries and so on. If they didn't grow, a very long chain
// could be found before a short one that's far down a list.
fn ends_a_turn(tries: Size) -> Bool { tries >= first_turn and tries >> tries.trailing_zeros() <= 3 }

fn Side.arrive(edit self, conflicts: Conflicts, node: Node, by: Conflict?) {
  (first, end) = match node {
    :other_job(job) => (conflicts.first_step(job), conflicts.first_step(job + 1))
    :own_step(step) => (step, step + 1)
  }

  @arrivals[node] = by
  @scans.push_back(Scan { access: conflicts.first_access(first), end: conflicts.first_access(end) })
}

fn Side.node_of(self, access: Access) -> Node {
  if access.job == @own_job { :own_step(access.step) } else { :other_job(access.job) }
}

// The conflicts that led to the node, latest first.
fn Side.trail(self, end: Node) -> List<Conflict> {
  var trail = List<Conflict>(), node = end
  while @arrivals[node] is some(conflict) {
    trail.push(conflict)
    node = @node_of(conflict.from)
  }

  trail
}
