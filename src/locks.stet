// The lock on one record. Jobs get it in the order that they asked, so readers can't starve a
// writer.
import ./jobs { Mode }

type Request { job: Size, mode: Mode }

pub type Lock {
  readers: Set<Size> = Set(),
  writer: Size? = none,
  waiting: Deque<Request> = Deque(),
}
  claim @writer is none or @readers.is_empty()

  // Nobody is left waiting for a lock that nobody holds.
  claim @waiting.is_empty() or @writer is not none or not @readers.is_empty()

// While one job may write a record, no other may read or write it.
claim every lock: Lock, writer: Size, other: Size, mode: Mode {
  if lock.allows(writer, :write) and other != writer { not lock.allows(other, mode) }
}

pub fn Lock.new() -> Lock { Lock {} }

pub fn Lock.allows(self, job: Size, mode: Mode) -> Bool {
  @writer == job or (mode is :read and @readers.has(job))
}

pub fn Lock.is_free(self) -> Bool { @writer is none and @readers.is_empty() }

// Returns true if the job now holds the lock. Otherwise a later `release` hands it over.
pub fn Lock.request(edit self, job: Size, mode: Mode) -> Bool {
  claim if result { @allows(job, mode) }
  claim if (old self).is_free() { result }
  claim every holder: Size, held: Mode {
    if (old self).allows(holder, held) { @allows(holder, held) }
  }

  request = Request { job, mode }
  if @waiting.is_empty() and try_grant(request, edit @readers, edit @writer) { return true }
  @waiting.push_back(request)
  false
}

// Returns the waiting jobs that now hold the lock.
pub fn Lock.release(edit self, job: Size) -> List<Size> {
  claim every granted in result { @allows(granted, :read) }

  // Nobody else loses the lock.
  claim every holder: Size, held: Mode {
    if holder != job and (old self).allows(holder, held) { @allows(holder, held) }
  }

  if @writer == job { @writer = none }
  _ = @readers.swap_remove(job)

  var granted = List<Size>()
  while @waiting.first() is some(request) and try_grant(request, edit @readers, edit @writer) {
    granted.push(request.job)
    @waiting.pop_front()
  }

  granted
}

fn try_grant(request: Request, edit readers: Set<Size>, edit writer: Size?) -> Bool {
  if writer is not none { return false }
  match request.mode {
    :read => readers.add(request.job)
    :write if readers.is_empty() => writer = request.job
    :write => return false
  }

  true
}

test "readers share a lock, and jobs get it in the order that they asked" {
  var lock = Lock()
  expect lock.request(1, :read) and lock.request(2, :read)
  expect not lock.request(3, :write) and not lock.request(4, :read) and not lock.request(5, :read)
  expect not lock.request(6, :write)

  expect lock.release(2).is_empty()
  expect lock.release(1) == [3] and lock.allows(3, :write) and not lock.allows(1, :read)
  expect lock.release(3) == [4, 5] and not lock.allows(4, :write)
  expect lock.release(4).is_empty() and lock.release(5) == [6]
  expect lock.release(6).is_empty() and lock.is_free()
}
