// A document on its way through a chain.
import ./chain { Chain }
import ./pipe { Chunk, Piece, Pipe }

// A party's place in a transfer. The caller is at 0, and the chain's converters are at 1 and up.
// They form a ring: each writes to the pipe at its own position, and reads the one before that.
pub type Position = Size

pub const caller: Position = 0

pub type Transfer { pub readonly chain: Frozen<Chain>, pipes: List<Pipe> }
  claim @pipes.size == @chain.steps.size + 1

  // A converter's output can't be finished until it has been given the whole of its input.
  claim every at in 1..@pipes.size {
    @pipes[at].stage is :open or @pipes[at - 1].stage is :drained
  }

// Why a party's word that it has finished isn't believed.
pub type Fault = early_end | wrong_size

pub fn Transfer.new(chain: Frozen<Chain>) -> Transfer {
  Transfer { chain, pipes: List.filled(chain.steps.size + 1, Pipe.new()) }
}

// The party that reads what the one at `at` writes.
pub fn Transfer.downstream(self, at: Position) -> Position {
  if at == @chain.steps.size { caller } else { at + 1 }
}

// The party that writes what the one at `at` reads.
pub fn Transfer.upstream(self, at: Position) -> Position {
  if at == caller { @chain.steps.size } else { at - 1 }
}

pub fn Transfer.has_room(self, at: Position) -> Bool { @pipes[at].has_room() }

pub fn Transfer.has_piece(self, at: Position) -> Bool { @pipes[@upstream(at)].has_piece() }

pub fn Transfer.write(edit self, at: Position, chunk: Chunk) { @pipes[at].write(chunk) }

pub fn Transfer.close(edit self, at: Position, size: Int) fails Fault {
  if at != caller and @pipes[at - 1].stage is not :drained { fail :early_end }
  if not @pipes[at].close(size) { fail :wrong_size }
}

pub fn Transfer.next_piece(edit self, at: Position) -> Piece? {
  // The caller sees the end only if every party finished, and all that each wrote was passed on.
  claim if at == caller and result is some(:end(_)) {
    every pipe in @pipes { pipe.stage is :drained and pipe.delivered == pipe.written }
  }

  @pipes[@upstream(at)].next_piece()
}
