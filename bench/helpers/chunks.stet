// Numbered chunks, whose identifiers are as random as digests but far quicker to make.

import locator { ChunkId, Location }
import splitmix

pub inline fn id(n: Int) -> ChunkId {
  var bytes = [u8(0); 32], state = u64(n) * 4 *% splitmix.increment
  for at in 0..32 by 8 { bytes.store_le64(at, splitmix.next(edit state)) }
  bytes
}

pub fn place(n: Int) -> Location {
  Location { container: u64(n >> 10), offset: u64(n), length: 4096 }
}
