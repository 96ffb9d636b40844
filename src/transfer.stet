// A document on its way through a chain.
import ./chain { Chain }
import ./original { Original }
import ./pipe { Chunk, Piece, Pipe, joined }

// A party's place in a transfer. The caller is at 0, and the chain's converters are at 1 and up.
// They form a ring: each writes to the pipe at its own position, and reads the one before that.
pub type Position = Size

pub const caller: Position = 0

pub type Transfer { pub readonly chain: Frozen<Chain>, pub readonly pipes: List<Pipe> }
  claim @pipes.size == @chain.steps.size + 1

  // A converter's output can't be finished until it has been given the whole of its input.
  claim every at in 1..@pipes.size {
    @pipes[at].stage is :open or @pipes[at - 1].stage is :drained
  }

// Why a party's word that it has finished isn't believed.
pub type Fault = early_end | wrong_size

// `original` is what the caller has sent already.
pub fn Transfer.new(chain: Frozen<Chain>, original: Original = Original()) -> Transfer {
  claim identical(result.chain, chain) and result.is_unused() and result.matches(original)

  upload = Pipe.starting_with(original.blocks, original.size, original.is_whole)
  Transfer { chain, pipes: [upload] + List.filled(chain.steps.size, Pipe.new()) }
}

// The party that reads what the one at `at` writes.
pub fn Transfer.downstream(self, at: Position) -> Position {
  if at == @chain.steps.size { caller } else { at + 1 }
}

// The party that writes what the one at `at` reads.
pub fn Transfer.upstream(self, at: Position) -> Position {
  if at == caller { @chain.steps.size } else { at - 1 }
}

pub fn Transfer.has_room(self, at: Position) -> Bool { @pipes[at].has_room() }

pub fn Transfer.has_piece(self, at: Position) -> Bool { @pipes[@upstream(at)].has_piece() }

pub fn Transfer.write(edit self, at: Position, chunk: Chunk) {
  claim is_write(old self, self, at, chunk)

  @pipes[at].write(chunk)
}

pub fn Transfer.close(edit self, at: Position, size: Int) fails Fault {
  claim succeeds == (old self).may_close(at, size)
  claim if succeeds { is_close(old self, self, at) } else { identical(self, old self) }

  if at != caller and @pipes[at - 1].stage is not :drained { fail :early_end }
  if not @pipes[at].close(size) { fail :wrong_size }
}

pub fn Transfer.next_piece(edit self, at: Position) -> Piece? {
  claim if (old self).is_readable(at) { result is not none }
  claim if result is some(piece) {
    is_read(old self, self, at, piece)
  } else {
    identical(self, old self)
  }

  // The caller sees the end only if every party finished, and all that each wrote was passed on.
  claim if at == caller and result is some(:end(_)) {
    every pipe in @pipes { pipe.stage is :drained and pipe.delivered == pipe.written }
  }

  @pipes[@upstream(at)].next_piece()
}

// The rest of this file says what each move does to the pipes, for the claims here and in the
// relay.

// The pipe that the party at `at` should read. This doesn't call `upstream`, since it checks that.
pub spec fn Transfer.source(self, at: Int) -> Int {
  if at == caller { @pipes.size - 1 } else { at - 1 }
}

// Nobody has been given anything, and no converter has written anything.
pub spec fn Transfer.is_unused(self) -> Bool {
  every at, pipe in @pipes {
    pipe.delivered.is_empty()
      and pipe.stage is not :drained
      and (at == caller or (pipe.stage is :open and pipe.written.is_empty()))
  }
}

// The caller's pipe has been written just what the copy holds.
pub spec fn Transfer.matches(self, original: Original) -> Bool {
  @pipes.first() is some(upload)
    and upload.written == joined(original.blocks)
    and (upload.stage is not :open) == original.is_whole
}

// The party has bytes to read, or an end that it hasn't been told of.
pub spec fn Transfer.is_readable(self, at: Int) -> Bool {
  @pipes.get(@source(at)) is some(pipe)
    and (pipe.delivered != pipe.written or pipe.stage is :closed)
}

// Every converter has been given all of its input and the end, and has closed its own output. The
// caller has been given all `size` bytes of the last one's, and is only waiting for the end.
pub spec fn Transfer.is_finished(self, size: Int) -> Bool {
  @pipes.last() is some(last)
    and last.stage is :closed
    and last.delivered.size == size
    and every at, pipe in @pipes {
      pipe.delivered == pipe.written and (at == @pipes.size - 1 or pipe.stage is :drained)
    }
}

// The party has had all of its input, and `size` is the true size of its output.
pub spec fn Transfer.may_close(self, at: Int, size: Int) -> Bool {
  0 <= at < @pipes.size
    and size == @pipes[at].written.size
    and (at == caller or @pipes[at - 1].stage is :drained)
}

// The chunk is added to the end of the party's own pipe.
pub spec fn is_write(before: Transfer, after: Transfer, at: Int, chunk: Chunk) -> Bool {
  changes_one_pipe(before, after, at)
    and before.pipes[at].stage is :open
    and after.pipes[at].stage is :open
    and after.pipes[at].written == before.pipes[at].written + chunk.value
    and after.pipes[at].delivered == before.pipes[at].delivered
}

// The party's own pipe is closed, with its bytes as they were.
pub spec fn is_close(before: Transfer, after: Transfer, at: Int) -> Bool {
  changes_one_pipe(before, after, at)
    and after.pipes[at].stage is :closed
    and after.pipes[at].written == before.pipes[at].written
    and after.pipes[at].delivered == before.pipes[at].delivered
}

// The piece is what comes next of all that the party before this one has written.
pub spec fn is_read(before: Transfer, after: Transfer, at: Int, piece: Piece) -> Bool {
  source = before.source(at)
  if not changes_one_pipe(before, after, source) { return false }
  (was, now) = (before.pipes[source], after.pipes[source])
  now.written == was.written and match piece {
    :chunk(chunk) => now.delivered == was.delivered + chunk.value and now.stage == was.stage
    :end(size) => was.stage is :closed
      and now.stage is :drained
      and now.delivered == was.delivered
      and was.delivered == was.written
      and size == was.written.size
  }
}

spec fn changes_one_pipe(before: Transfer, after: Transfer, at: Int) -> Bool {
  identical(after.chain, before.chain)
    and 0 <= at < before.pipes.size
    and after.pipes.size == before.pipes.size
    and every other in 0..before.pipes.size {
      other == at or identical(after.pipes[other], before.pipes[other])
    }
}
