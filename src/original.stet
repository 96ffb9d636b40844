// Copies of what callers have sent so far, from which their jobs can be tried again.
import shared_state { Table, Visitor }
import ./messages { JobId }
import ./pipe { Chunk, joined }

const max_size = 16 << 20
const max_block_size = 64 << 10

// It's whole once the caller has sent its `end`.
pub type Original {
  pub readonly blocks: List<Chunk> = [],
  pub readonly size: Int = 0,
  pub is_whole: Bool = false,
}
  claim @size == joined(@blocks).size and @size <= 16_777_216

pub fn Original.new() -> Original { Original {} }

// Small chunks are merged, or a document that came a byte at a time would take many times its size.
pub fn Original.add(edit self, chunk: Chunk) {
  proved require @size + chunk.size <= max_size
  claim joined(@blocks) == joined(old @blocks) + chunk.value and @is_whole == old @is_whole

  @size += chunk.size
  if @blocks.last() is some(last) and last.size + chunk.size <= max_block_size {
    @blocks[@blocks.size - 1] = Frozen.of(concat([last.value, chunk.value]))
  } else {
    @blocks.push(chunk)
  }
}

// The copies that jobs still have. Together they hold `size` bytes.
pub type Originals {
  pub readonly rows: Table<JobId, Original> = Table(),
  size: Int = 0,
  max_total: Int,
}

// `memory_limit` is the relay's, if it has one.
pub fn Originals.new(memory_limit: Int? = none) -> Originals {
  Originals { max_total: (memory_limit else Int.max_value()) / 8 }
}

pub fn Originals.visit(edit self, edit visitor: Visitor) { @rows.visit(edit visitor) }

pub fn Originals.begin(edit self, id: JobId) { @rows.put(id, Original()) }

// Adds the bytes to the job's copy, if it has one. If they would pass a limit, it's given up.
pub fn Originals.add(edit self, id: JobId, chunk: Chunk) {
  claim @rows.has(id)
    == ((old @rows).get(id) is some(was)
      and was.size + chunk.size <= 16_777_216
      and old @size + chunk.size <= @max_total)

  claim if @rows.get(id) is some(now) {
    (old @rows).get(id) is some(was)
      and joined(now.blocks) == joined(was.blocks) + chunk.value
      and now.is_whole == was.is_whole
  }

  claim every other: JobId {
    other == id or identical(@rows.get(other), (old @rows).get(other))
  }

  size = @rows.get(id)?.size else return
  if size + chunk.size > max_size or @size + chunk.size > @max_total { return @discard(id) }
  @rows.at_to_edit(id).add(chunk)
  @size += chunk.size
}

pub fn Originals.finish(edit self, id: JobId) {
  claim every other: JobId {
    other == id or identical(@rows.get(other), (old @rows).get(other))
  }

  if @rows.has(id) { @rows.at_to_edit(id).is_whole = true }
}

pub fn Originals.discard(edit self, id: JobId) {
  size = @rows.get(id)?.size else return
  @rows.remove(id)
  @size -= size
}
