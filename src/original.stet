// A copy of all that a caller has sent so far, from which another attempt can start.
import ./pipe { Chunk, joined }

pub const max_size = 16 << 20
const max_block_size = 64 << 10

// It's whole once the caller has sent its `end`.
pub type Original {
  pub readonly blocks: List<Chunk> = [],
  pub readonly size: Int = 0,
  pub is_whole: Bool = false,
}
  claim @size == joined(@blocks).size and @size <= 16_777_216

pub fn Original.new() -> Original { Original {} }

// Small chunks are merged, or a document that came a byte at a time would take many times its size.
pub fn Original.add(edit self, chunk: Chunk) {
  proved require @size + chunk.size <= max_size
  claim joined(@blocks) == joined(old @blocks) + chunk.value and @is_whole == old @is_whole

  @size += chunk.size
  if @blocks.last() is some(last) and last.size + chunk.size <= max_block_size {
    @blocks[@blocks.size - 1] = Frozen.of(concat([last.value, chunk.value]))
  } else {
    @blocks.push(chunk)
  }
}
