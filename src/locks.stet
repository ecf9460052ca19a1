// The lock on one record. Jobs get it in the order that they asked, so readers can't starve a
// writer.
import ./jobs { Mode }

type Request { job: Size, mode: Mode }

pub type Lock {
  readers: Set<Size> = Set(),
  writer: Size? = none,
  waiting: Deque<Request> = Deque(),
}
  claim @writer is none or @readers.is_empty()

  // Nobody is left waiting for a lock that nobody holds.
  claim @waiting.is_empty() or @writer is not none or not @readers.is_empty()

  // Nor is a reader kept at the front of the queue by other readers.
  claim if @waiting.first() is some(next) and next.mode is :read { @writer is not none }

// While one job may write a record, no other may read or write it.
claim every lock: Lock, writer: Size, other: Size, mode: Mode {
  if lock.allows(writer, :write) and other != writer { not lock.allows(other, mode) }
}

pub fn Lock.new() -> Lock { Lock {} }

pub fn Lock.allows(self, job: Size, mode: Mode) -> Bool {
  @writer == job or (mode is :read and @readers.has(job))
}

pub fn Lock.is_free(self) -> Bool { @writer is none and @readers.is_empty() }

// Returns true if the job now holds the lock. Otherwise a later `release` hands it over.
pub fn Lock.request(edit self, job: Size, mode: Mode) -> Bool {
  spec queue = (old @waiting).items()
  claim if result { @allows(job, mode) }
  claim if (old self).is_free() { result }
  claim every holder: Size, held: Mode {
    if (old self).allows(holder, held) { @allows(holder, held) }
  }

  // No other job gains the lock, and a job that has to wait gains nothing.
  claim every holder: Size, held: Mode {
    if @allows(holder, held) {
      (old self).allows(holder, held) or (result and holder == job)
    }
  }

  // A job never goes ahead of one that's waiting.
  claim if result { queue.is_empty() and @waiting.items().is_empty() }
  claim if not result { @waiting.items() == queue + [Request { job, mode }] }

  request = Request { job, mode }
  if @waiting.is_empty() and try_grant(request, edit @readers, edit @writer) { return true }
  @waiting.push_back(request)
  false
}

// Returns the waiting jobs that now hold the lock.
pub fn Lock.release(edit self, job: Size) -> List<Size> {
  spec queue = (old @waiting).items()
  claim every granted in result { @allows(granted, :read) }

  // The job lets go of the lock, unless it had asked for it again.
  claim if queue.all(request => request.job != job) {
    not @allows(job, :read) and not @allows(job, :write)
  }

  // Jobs from the front of the queue get the lock as they asked for it, and the rest stay in order.
  claim result.size <= queue.size and @waiting.items() == queue[result.size..]
  claim every place, granted in result {
    granted == queue[place].job and @allows(granted, queue[place].mode)
  }

  // No job gains the lock without being told.
  claim every holder: Size, held: Mode {
    if @allows(holder, held) { (old self).allows(holder, held) or result.has(holder) }
  }

  // Nobody else loses the lock.
  claim every holder: Size, held: Mode {
    if holder != job and (old self).allows(holder, held) { @allows(holder, held) }
  }

  if @writer == job { @writer = none }
  _ = @readers.swap_remove(job)

  var granted = List<Size>()
  while @waiting.first() is some(request) and try_grant(request, edit @readers, edit @writer) {
    invariant granted.size <= queue.size and @waiting.items() == queue[granted.size..]
    invariant every place, holder in granted {
      holder == queue[place].job
        and (@writer == holder or (queue[place].mode is :read and @readers.has(holder)))
    }

    invariant every reader: Size {
      @readers.has(reader)
        == ((reader != job and (old @readers).has(reader))
          or (@writer is none and granted.has(reader)))
    }

    invariant if @writer is some(writer) {
      (writer != job and old @writer == writer) or granted.has(writer)
    }

    invariant if old @writer is some(writer) and writer != job { @writer == writer }

    granted.push(request.job)
    @waiting.pop_front()
  }

  granted
}

fn try_grant(request: Request, edit readers: Set<Size>, edit writer: Size?) -> Bool {
  if writer is not none { return false }
  match request.mode {
    :read => readers.add(request.job)
    :write | :contribute(_) if readers.is_empty() => writer = request.job
    :write | :contribute(_) => return false
  }

  true
}

test "readers share a lock, and jobs get it in the order that they asked" {
  var lock = Lock()
  expect lock.request(1, :read) and lock.request(2, :read)
  expect not lock.request(3, :write) and not lock.request(4, :read) and not lock.request(5, :read)
  expect not lock.request(6, :write)

  expect lock.release(2).is_empty()
  expect lock.release(1) == [3] and lock.allows(3, :write) and not lock.allows(1, :read)
  expect lock.release(3) == [4, 5] and not lock.allows(4, :write)
  expect lock.release(4).is_empty() and lock.release(5) == [6]
  expect lock.release(6).is_empty() and lock.is_free()
}
