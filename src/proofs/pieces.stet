// Relates a step's position in its piece to its position in its job.
part of chopping

pub proof fn piece_is_in_place(job: ChoppedJob, piece: Int, index: Int) {
  require 0 <= piece < job.pieces.size, 0 <= index < job.pieces[piece].size
  claim job.start_of(piece) >= 0
    and job.start_of(piece + 1) == job.start_of(piece) + job.pieces[piece].size
  claim job.steps().get(job.start_of(piece) + index) is some(step)
    and identical(step, job.pieces[piece][index])

  steps_are_counted(job.pieces[..piece])
}

proof fn steps_are_counted(pieces: [List<Step>]) {
  decreases pieces.size
  claim pieces.flat_map(piece => piece).size == step_count(pieces)

  if pieces.size > 0 { steps_are_counted(pieces[..pieces.size - 1]) }
}
