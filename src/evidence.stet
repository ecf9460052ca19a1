// Finds a short chain of conflicts to show for two steps that are known to be on a cycle.
//
// It searches from both steps, a little on each side in turn. A search from just one would cross
// much of a large batch for each cut that it explains. So would one that went through all of a long
// job or a busy record's users before it looked further, so those are taken in turns too.
import ./conflicts { Access, Conflicts }
import ./jobs { Mode }

const first_turn = 8

pub data Conflict { from: Access, to: Access }
  where from.job != to.job, from.record == to.record, not from.mode.commutes_with(to.mode)

// Another job is reached as a whole, since its links join all of its steps. The links of the job
// that's being explained can't be used, so each of its steps is a node.
type Node = other_job(Size) | own_step(Size)

// The accesses of a node that are still to be followed, and how far the first of them has got.
type Scan { access: Size, end: Size, accesses_tried: Size = 0, rivals_tried: Size = 0 }

type Side {
  own_job: Size,
  arrivals: Map<Node, Conflict?> = Map(),
  scans: Deque<Scan> = Deque(),

  // Two accesses of the same kind have the same rivals. But a scan passes over those in its own
  // job, which only another job's scan can reach.
  followed: Set<(Size, Mode, Bool)> = Set(),
}

// The order in which to try each job's accesses, and the rivals of each kind of access. What a
// chain needed is moved to the front, since the next cut's is likely to go the same way.
pub type Finder {
  conflicts: read Conflicts,
  access_order: List<Size>,
  reordered_rivals: Map<(Size, Mode), List<Size>> = Map(),
}

pub fn Finder.new(conflicts: Conflicts) -> Finder {
  Finder { conflicts, access_order: List.filled_by(conflicts.accesses.size, at => Size(at)) }
}

// Returns conflicts that lead from one step of the job to the other. Each begins in the job where
// the one before it ended. The steps are numbered across the batch, and have to be on a cycle.
pub fn Finder.chain_between(edit self, job: Size, first: Size, last: Size) -> List<Conflict> {
  var forward = Side { own_job: job }, backward = Side { own_job: job }
  forward.arrive(@conflicts, :own_step(first), none)
  backward.arrive(@conflicts, :own_step(last), none)
  meeting = @meet(edit forward, edit backward)
  (outward, homeward) = (forward.trail(meeting), backward.trail(meeting))
  for conflict in outward + homeward { @bring_forward(conflict, job) }
  outward.reversed() + homeward.map(conflict => Conflict { from: conflict.to, to: conflict.from })
}

fn Finder.meet(self, edit forward: Side, edit backward: Side) -> Node {
  loop {
    if forward.advance(self) is some(node) and backward.arrivals.has(node) { return node }
    if backward.advance(self) is some(node) and forward.arrivals.has(node) { return node }
  }
}

// Makes sure that later searches try this conflict in their first turn at its job and its record.
fn Finder.bring_forward(edit self, conflict: Conflict, own_job: Size) {
  Conflict { from, to } = conflict
  start = @conflicts.first_access(@conflicts.first_step(from.job))
  if from.job != own_job and @late_position(from, @access_order[start..]) is some(at) {
    @access_order[start..start + at + 1].rotate_right(1)
  }

  if @late_position(to, @rivals(from)) is some(at) {
    edit rivals = @reordered_rivals.get_or_insert_by(
      (from.record, from.mode),
      () => copy @conflicts.rivals(from),
    )
    rivals[..at + 1].rotate_right(1)
  }
}

// Where the access is in the order, if a first turn wouldn't get that far.
fn Finder.late_position(self, access: Access, order: [Size]) -> Size? {
  at = order.find_where(each => @conflicts.accesses[each] == access)
    else panic("it was tried there")
  if at >= first_turn { at } else { none }
}

fn Finder.rivals(self, access: Access) -> [Size] {
  if @reordered_rivals.get((access.record, access.mode)) is some(rivals) { return rivals }
  @conflicts.rivals(access)
}

// Tries one more rival, and returns its node if that's new to this side.
fn Side.advance(edit self, finder: Finder) -> Node? {
  accesses = finder.conflicts.accesses
  at = (@scans.first() else panic("the steps are on a cycle")).access

  // The finder's order mixes up a job's steps, so it's no use for a scan of just one.
  from = accesses[if accesses[at].job == @own_job { at } else { finder.access_order[at] }]
  to = accesses[try @next_rival(finder, from)]
  node = @node_of(to)
  if to.job == from.job or @arrivals.has(node) { return none }
  @arrive(finder.conflicts, node, Conflict { from, to })
  node
}

// If the first scan's access has no more rivals, this moves on to the next and returns none.
fn Side.next_rival(edit self, finder: Finder, access: Access) -> Size? {
  edit scan = @scans[0]
  kind = (access.record, access.mode, access.job == @own_job)
  is_first_of_kind = scan.rivals_tried > 0 or @followed.add(kind)
  if is_first_of_kind and finder.rivals(access).get(scan.rivals_tried) is some(rival) {
    scan.rivals_tried += 1
    if ends_a_turn(scan.rivals_tried) {
      @scans.push_back(Scan { ..scan, end: scan.access + 1 })
      @next_access()
    }

    return rival
  }

  @next_access()
  none
}

fn Side.next_access(edit self) {
  edit scan = @scans[0]
  scan = Scan { access: scan.access + 1, end: scan.end, accesses_tried: scan.accesses_tried + 1 }
  if scan.access == scan.end {
    @scans.pop_front()
  } else if ends_a_turn(scan.accesses_tried) {
    @scans.push_back(@scans.remove(0))
  }
}

// Turns end after 8, 12, 16, 24, 32, 48 tries and so on. If they didn't grow, a very long chain
// could be found before a short one that's far down a list.
fn ends_a_turn(tries: Size) -> Bool { tries >= first_turn and tries >> tries.trailing_zeros() <= 3 }

fn Side.arrive(edit self, conflicts: Conflicts, node: Node, by: Conflict?) {
  (first, end) = match node {
    :other_job(job) => (conflicts.first_step(job), conflicts.first_step(job + 1))
    :own_step(step) => (step, step + 1)
  }

  @arrivals[node] = by
  @scans.push_back(Scan { access: conflicts.first_access(first), end: conflicts.first_access(end) })
}

fn Side.node_of(self, access: Access) -> Node {
  if access.job == @own_job { :own_step(access.step) } else { :other_job(access.job) }
}

// The conflicts that led to the node, latest first.
fn Side.trail(self, end: Node) -> List<Conflict> {
  var trail = List<Conflict>(), node = end
  while @arrivals[node] is some(conflict) {
    trail.push(conflict)
    node = @node_of(conflict.from)
  }

  trail
}
