// Notices when bytes that were already read have been rewritten. The system doesn't say where a
// write went, so this keeps a checksum of each block, and rereads the blocks in turn.
import crc
import io

pub type BlockSize = Size where it > 0

pub type Audit {
  block_size: BlockSize,
  // How many of the file's bytes have been read.
  pub readonly size: Size = 0,
  checksums: List<u32> = [],
  next_block: Size = 0,
  // How many more blocks to reread, before all have been seen since the file last changed.
  blocks_due: Size = 0,
}

pub fn Audit.new(block_size: BlockSize) -> Audit { Audit { block_size } }

// Records the file's next bytes.
pub fn Audit.add(edit self, bytes: [u8]) {
  var rest = bytes
  while not rest.is_empty() {
    filled = @size % @block_size
    if filled == 0 { @checksums.push(0) }
    piece = rest.first_items(@block_size - filled)
    edit checksum = @checksums[@checksums.size - 1]
    checksum = crc.crc32c(checksum, piece)
    @size += piece.size
    rest = rest[piece.size..]
  }
}

// Call this when the file has changed. It returns false if the last block has, which catches most
// restarts at once, even one that has already grown past the old size.
pub fn Audit.check_end(edit self, file: io.File) -> Bool {
  @blocks_due = @checksums.size
  @checksums.is_empty() or @is_intact(file, @checksums.size - 1)
}

// Rereads up to this many of the blocks that are due, and returns false if one has changed.
pub fn Audit.check_some(edit self, file: io.File, max_blocks: Size) -> Bool {
  for _ in 0..min(max_blocks, @blocks_due) {
    if @next_block >= @checksums.size { @next_block = 0 }
    if not @is_intact(file, @next_block) { return false }
    @next_block += 1
    @blocks_due -= 1
  }

  true
}

fn Audit.is_intact(self, file: io.File, block: Size) -> Bool {
  start = block * @block_size
  bytes = file.read_exact(start, min(@size - start, @block_size)) else return false
  crc.crc32c(0, bytes) == @checksums[block]
}
