// Finds a short chain of conflicts to show for two steps that are known to be on a cycle.
//
// It searches from both steps, a little on each side at a time. A search from just one would cross
// much of a large batch for each cut that it explains. So would one that went through all of a long
// job or a busy record's users before it looked further. So it works on each of those for a stint,
// and then puts the rest at the back of its queue.
//
// A list of accesses here is always a list of positions in `Conflicts.accesses`.
import ./conflicts { Access, Conflicts }
import ./jobs { Mode }

const first_stint = 8

pub data Conflict { from: Access, to: Access }
  where from.job != to.job, from.record == to.record, not from.mode.commutes_with(to.mode)

// Another job is reached as a whole, since its links join all of its steps. The links of the job
// that's being explained can't be used, so each of its steps is a node.
type Node = other_job(Size) | own_step(Size)

// Accesses that use a record in the same way have the same rivals.
type Use { record: Size, mode: Mode }

fn use_of(access: Access) -> Use { Use { record: access.record, mode: access.mode } }

// The order in which to try each node's accesses, and the rivals of each use. What a chain needed
// is moved to the front, since the next cut's is likely to go the same way.
pub type Finder {
  conflicts: read Conflicts,
  step_order: List<Size>,  // Every access in order, so that each step's are together.
  job_order: List<Size>,   // The same, but reordered within each job.
  reordered_rivals: Map<Use, List<Size>> = Map(),
}

pub fn Finder.new(conflicts: Conflicts) -> Finder {
  in_order = List.filled_by(conflicts.accesses.size, at => Size(at))
  Finder { conflicts, step_order: in_order, job_order: in_order }
}

// Returns conflicts that lead from one step of the job to the other. Each begins in the job where
// the one before it ended. The steps are numbered across the batch, and have to be on a cycle.
pub fn Finder.chain_between(edit self, job: Size, first: Size, last: Size) -> List<Conflict> {
  (outward, homeward) = @trails_that_meet(job, first, last)
  for conflict in outward + homeward { @bring_forward(conflict, job) }
  outward.reversed() + homeward.map(conflict => Conflict { from: conflict.to, to: conflict.from })
}

// Returns the trail from each of the two steps to the first node that both have reached.
fn Finder.trails_that_meet(
  self,
  job: Size,
  first: Size,
  last: Size,
) -> (List<Conflict>, List<Conflict>) {
  var forward = Side { finder: self, own_job: job }, backward = Side { finder: self, own_job: job }
  forward.arrive(:own_step(first), none)
  backward.arrive(:own_step(last), none)
  meeting = meet(edit forward, edit backward)
  (forward.trail(meeting), backward.trail(meeting))
}

// Makes sure that later searches try this conflict in their first stint at its job and its record.
fn Finder.bring_forward(edit self, conflict: Conflict, own_job: Size) {
  Conflict { from, to } = conflict
  if from.job != own_job and @late_position(from, @accesses_of(:other_job(from.job))) is some(at) {
    start = @start_of_job(from.job)
    @job_order[start..start + at + 1].rotate_right(1)
  }

  if @late_position(to, @rivals(from)) is some(at) {
    edit rivals =
      @reordered_rivals.get_or_insert_by(use_of(from), () => copy @conflicts.rivals(from))
    rivals[..at + 1].rotate_right(1)
  }
}

// Where the access is in the order, if a first stint wouldn't get that far.
fn Finder.late_position(self, access: Access, order: [Size]) -> Size? {
  at = order.find_where(each => @conflicts.accesses[each] == access)
    else panic("it was tried there")
  if at >= first_stint { at } else { none }
}

fn Finder.accesses_of(self, node: Node) -> [Size] {
  match node {
    :other_job(job) => @job_order[@start_of_job(job)..@start_of_job(job + 1)]
    :own_step(step) => @step_order[@conflicts.first_access(step)..@conflicts.first_access(step + 1)]
  }
}

fn Finder.start_of_job(self, job: Size) -> Size {
  @conflicts.first_access(@conflicts.first_step(job))
}

fn Finder.rivals(self, access: Access) -> [Size] {
  if @reordered_rivals.get(use_of(access)) is some(rivals) { return rivals }
  @conflicts.rivals(access)
}

// The search from one of the two steps. `arrivals` has the conflict that led to each node.
type Side {
  finder: read Finder,
  own_job: Size,
  arrivals: Map<Node, Conflict?> = Map(),
  scans: Deque<Scan> = Deque(),
  followed: Set<Followed> = Set(),
}

// The accesses of a node that are still to be followed, and how far the first of them has got.
type Scan { accesses: [Size], accesses_tried: Size = 0, rivals_tried: Size = 0 }

// A use whose rivals a side has tried, and needn't try again. But a scan from the job that's being
// explained passes over that job's steps, which another job's scan of the same use can still reach.
type Followed { use: Use, is_from_own_job: Bool }

fn meet(edit forward: Side, edit backward: Side) -> Node {
  loop {
    if forward.advance() is some(node) and backward.arrivals.has(node) { return node }
    if backward.advance() is some(node) and forward.arrivals.has(node) { return node }
  }
}

// Tries one more rival, and returns its node if that's new to this side.
fn Side.advance(edit self) -> Node? {
  accesses = @finder.conflicts.accesses
  from = accesses[(@scans.first() else panic("the steps are on a cycle")).accesses[0]]
  to = accesses[try @next_rival(from)]
  node = @node_of(to)
  if to.job == from.job or @arrivals.has(node) { return none }
  @arrive(node, Conflict { from, to })
  node
}

// If the first scan's access has no more rivals, this moves on to the next and returns none.
fn Side.next_rival(edit self, access: Access) -> Size? {
  edit scan = @scans[0]
  followed = Followed { use: use_of(access), is_from_own_job: access.job == @own_job }
  is_first_of_its_use = scan.rivals_tried > 0 or @followed.add(followed)
  if is_first_of_its_use and @finder.rivals(access).get(scan.rivals_tried) is some(rival) {
    scan.rivals_tried += 1
    if ends_a_stint(scan.rivals_tried) {
      // The rest of this access's rivals wait in a scan of their own.
      @scans.push_back(Scan { ..scan, accesses: scan.accesses[..1] })
      @next_access()
    }

    return rival
  }

  @next_access()
  none
}

fn Side.next_access(edit self) {
  edit scan = @scans[0]
  scan = Scan { accesses: scan.accesses[1..], accesses_tried: scan.accesses_tried + 1 }
  if scan.accesses.is_empty() {
    @scans.pop_front()
  } else if ends_a_stint(scan.accesses_tried) {
    @scans.push_back(@scans.remove(0))
  }
}

// Stints end at each power of two, and halfway to the next, which is at three times a power of two.
// If they didn't grow, a very long chain could be found before a short one that's far down a list.
fn ends_a_stint(tries: Size) -> Bool {
  is_halfway = tries % 3 == 0 and (tries / 3).is_power_of_two()
  tries >= first_stint and (tries.is_power_of_two() or is_halfway)
}

fn Side.arrive(edit self, node: Node, by: Conflict?) {
  @arrivals[node] = by
  @scans.push_back(Scan { accesses: @finder.accesses_of(node) })
}

fn Side.node_of(self, access: Access) -> Node {
  if access.job == @own_job { :own_step(access.step) } else { :other_job(access.job) }
}

// The conflicts that led to the node, latest first.
fn Side.trail(self, end: Node) -> List<Conflict> {
  var trail = List<Conflict>(), node = end
  while @arrivals[node] is some(conflict) {
    trail.push(conflict)
    node = @node_of(conflict.from)
  }

  trail
}
