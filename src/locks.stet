// The lock on one record. Jobs get it in the order that they asked, so those that share it can't
// starve one that needs it alone.
import ./jobs { Mode }

type Request { job: Size, mode: Mode }

// All of the holders have the lock in one mode, which means nothing while there are none.
pub type Lock { holders: Set<Size> = Set(), mode: Mode = :read, waiting: Deque<Request> = Deque() }
  claim @mode is not :write or every a in @holders {
    every b in @holders { a == b }
  }

  // Nobody is kept at the front of the queue for a lock that's free, or that they could share.
  claim if @waiting.first() is some(next) {
    not @holders.is_empty() and not next.mode.commutes_with(@mode)
  }

// Two jobs only hold a record at once if both read, both add to, both raise or both lower it.
claim every lock: Lock, job: Size, mode: Mode, other: Size, other_mode: Mode {
  if job != other and lock.allows(job, mode) and lock.allows(other, other_mode) {
    mode == other_mode and mode is not :write
  }
}

pub fn Lock.new() -> Lock { Lock {} }

pub fn Lock.allows(self, job: Size, mode: Mode) -> Bool {
  @holders.has(job) and (@mode is :write or @mode == mode)
}

pub fn Lock.is_free(self) -> Bool { @holders.is_empty() }

// Returns true if the job now holds the lock. Otherwise a later `release` hands it over.
pub fn Lock.request(edit self, job: Size, mode: Mode) -> Bool {
  spec queue = (old @waiting).items()
  claim if result { @allows(job, mode) }
  claim if (old self).is_free() { result }

  // A job doesn't wait merely because others use the record in the same way.
  claim every holder: Size {
    if queue.is_empty()
        and (old self).allows(holder, mode)
        and not (old self).allows(holder, :write) {
      result
    }
  }

  claim every holder: Size, held: Mode {
    if (old self).allows(holder, held) { @allows(holder, held) }
  }

  // No other job gains the lock, and a job that has to wait gains nothing.
  claim every holder: Size, held: Mode {
    if @allows(holder, held) {
      (old self).allows(holder, held) or (result and holder == job)
    }
  }

  // A job never goes ahead of one that's waiting.
  claim if result { queue.is_empty() and @waiting.items().is_empty() }
  claim if not result { @waiting.items() == queue + [Request { job, mode }] }

  request = Request { job, mode }
  if @waiting.is_empty() and try_grant(request, edit @holders, edit @mode) { return true }
  @waiting.push_back(request)
  false
}

// Returns the waiting jobs that now hold the lock.
pub fn Lock.release(edit self, job: Size) -> List<Size> {
  spec queue = (old @waiting).items()

  // The job lets go of the lock, unless it had asked for it again.
  claim if queue.all(request => request.job != job) {
    every held: Mode { not @allows(job, held) }
  }

  // Jobs from the front of the queue get the lock as they asked for it, and the rest stay in order.
  claim result.size <= queue.size and @waiting.items() == queue[result.size..]
  claim every place, granted in result {
    granted == queue[place].job and @allows(granted, queue[place].mode)
  }

  // No job gains the lock without being told.
  claim every holder: Size, held: Mode {
    if @allows(holder, held) { (old self).allows(holder, held) or result.has(holder) }
  }

  // Nobody else loses the lock.
  claim every holder: Size, held: Mode {
    if holder != job and (old self).allows(holder, held) { @allows(holder, held) }
  }

  _ = @holders.swap_remove(job)

  var granted = List<Size>()
  while @waiting.first() is some(request) and try_grant(request, edit @holders, edit @mode) {
    invariant granted.size <= queue.size and @waiting.items() == queue[granted.size..]
    invariant every place, holder in granted {
      holder == queue[place].job and @holders.has(holder) and @mode == queue[place].mode
    }

    invariant every holder: Size {
      @holders.has(holder)
        == ((holder != job and (old @holders).has(holder)) or granted.has(holder))
    }

    invariant every holder in old @holders { holder == job or @mode == old @mode }

    granted.push(request.job)
    @waiting.pop_front()
  }

  granted
}

fn try_grant(request: Request, edit holders: Set<Size>, edit mode: Mode) -> Bool {
  if not holders.is_empty() and not request.mode.commutes_with(mode) { return false }
  holders.add(request.job)
  mode = request.mode
  true
}

test "readers share a lock, and jobs get it in the order that they asked" {
  var lock = Lock()
  expect lock.request(1, :read) and lock.request(2, :read)
  expect not lock.request(3, :write) and not lock.request(4, :read) and not lock.request(5, :read)
  expect not lock.request(6, :write)

  expect lock.release(2).is_empty()
  expect lock.release(1) == [3] and lock.allows(3, :write) and not lock.allows(1, :read)
  expect lock.release(3) == [4, 5] and not lock.allows(4, :write)
  expect lock.release(4).is_empty() and lock.release(5) == [6]
  expect lock.release(6).is_empty() and lock.is_free()
}

test "so do jobs that contribute in the same way, and no others" {
  modes = [Mode.read, :contribute(:add), :contribute(:raise), :contribute(:lower), :write]
  (shared, other) = (modes[each(1..4)], modes[each(0..5)])
  var lock = Lock()
  expect lock.request(1, shared) and lock.request(2, shared)
  expect lock.allows(1, other) == (other == shared)
  expect lock.request(3, other) == (other == shared)
  if other == shared { return }

  expect not lock.request(4, shared) and not lock.request(5, shared)
  expect lock.release(1).is_empty() and lock.release(2) == [3] and lock.release(3) == [4, 5]
}
