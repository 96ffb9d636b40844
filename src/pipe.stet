// Carries one version of a document from the party that produces it to the one that reads it. It
// takes one chunk at a time, so a slow reader slows the writer and memory stays bounded.

pub type Chunk = Frozen<List<u8>>

pub spec fn joined(chunks: [Chunk]) -> [u8] { chunks.flat_map(chunk => chunk.value) }

// What a reader gets. `:end` has the document's size, and comes once, after every chunk.
pub type Piece = chunk(Chunk) | end(Int)

// `:closed` means that the writer has finished, and `:drained` that the reader has been told so.
pub type Stage = open | closed | drained

pub type Pipe {
  pub readonly stage: Stage = :open,
  backlog: List<Chunk> = [],  // What's left of the bytes that the pipe started with.
  held: Chunk? = none,
  size: Int = 0,
  pub readonly written: ProofOnly<List<u8>> = proof_only([]),
  pub readonly delivered: ProofOnly<List<u8>> = proof_only([]),
}
  // No byte is lost, added, repeated or reordered.
  claim @written
    == if @held is some(chunk) {
      @delivered + joined(@backlog) + chunk.value
    } else {
      @delivered + joined(@backlog)
    }
  claim @size == @written.size
  claim if @stage is :drained { @backlog.is_empty() and @held is none }

pub fn Pipe.new() -> Pipe { Pipe {} }

// A pipe to which these chunks have already been written.
pub fn Pipe.starting_with(chunks: [Chunk], size: Int, is_closed: Bool) -> Pipe {
  proved require size == joined(chunks).size
  claim result.written == joined(chunks) and result.delivered.is_empty()
  claim result.stage == if is_closed { :closed } else { :open }

  stage = if is_closed { Stage.closed } else { :open }
  Pipe { stage, backlog: chunks, size, written: proof_only(joined(chunks)) }
}

fn Pipe.is_empty(self) -> Bool { @backlog.is_empty() and @held is none }

pub fn Pipe.has_room(self) -> Bool { @stage is :open and @is_empty() }

pub fn Pipe.has_piece(self) -> Bool { not @is_empty() or @stage is :closed }

pub fn Pipe.write(edit self, chunk: Chunk) {
  require @has_room()
  claim @written == old @written + chunk.value and @delivered == old @delivered

  @held = chunk
  @size += chunk.size
  @written = proof_only(@written + chunk.value)
}

// The writer says how much it sent. If that's not what arrived, this returns false and does
// nothing.
pub fn Pipe.close(edit self, size: Int) -> Bool {
  require @stage is :open
  claim result == (size == @written.size)
  claim @stage == if result { :closed } else { :open }
  claim @written == old @written and @delivered == old @delivered

  if size != @size { return false }
  @stage = :closed
  true
}

pub fn Pipe.next_piece(edit self) -> Piece? {
  claim (result is not none) == (old self).has_piece()
  claim @written == old @written
  claim @delivered
    == if result is some(:chunk(chunk)) { old @delivered + chunk.value } else { old @delivered }

  // The end is announced only after the writer has finished, and all that it wrote has been read.
  claim if result is some(:end(size)) {
    old @stage is :closed and @delivered == @written and size == @delivered.size
  }

  next: Chunk? = if @backlog.is_empty() { @held.take() } else { @backlog.remove(0) }
  if next is some(chunk) {
    @delivered = proof_only(@delivered + chunk.value)
    return :chunk(chunk)
  }

  if @stage is not :closed { return none }
  @stage = :drained
  :end(@size)
}
