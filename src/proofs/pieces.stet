// Relates a step's position in its piece to its position in its job.
part of chopping

pub proof fn piece_is_in_place(job: ChoppedJob, piece: Int, index: Int) {
  require 0 <= piece < job.pieces.size, 0 <= index < job.pieces[piece].size
  claim job.start_of(piece) >= 0
    and job.start_of(piece + 1) == job.start_of(piece) + job.pieces[piece].size
  claim job.steps().get(job.start_of(piece) + index) is some(step)
    and identical(step, job.pieces[piece][index])

  (earlier, later) = (job.pieces[..piece], job.pieces[piece + 1..])
  prove job.pieces == earlier + [job.pieces[piece]] + later
  prove job.steps()
    == earlier.flat_map(each => each) + job.pieces[piece] + later.flat_map(each => each)
  steps_are_counted(earlier)
}

proof fn steps_are_counted(pieces: [List<Step>]) {
  decreases pieces.size
  claim pieces.flat_map(piece => piece).size == step_count(pieces)

  if pieces.last() is some(last) {
    steps_are_counted(pieces[..pieces.size - 1])
    prove pieces == pieces[..pieces.size - 1] + [last]
  }
}
