// A list of identifiers with their locations. A location's three numbers take only as many bytes as
// the largest in the list needs, and every item has the same size, so that one is found by a
// multiplication.

import masks
import ./huge_pages { reserve_aligned }

// A chunk's full identifier, such as its SHA-256 or BLAKE3 digest.
pub type ChunkId = [u8; 32]

// Where the backup service keeps a chunk's bytes. The index only stores it and hands it back.
pub data Location { container: u64, offset: u64, length: u64 }

// Room is made for this many items at a time.
const items_per_block = 64

// This is enough for the allocator to map a list by itself. A memory limit counts what's reserved,
// written or not, so a list only reserves this once it needs half.
const large_list_bytes = 32 << 20

// An item is its container, offset, length and identifier, in that order. Each number is loaded
// as 8 bytes and masked, which stays inside the item since the identifier comes last.
type Layout {
  container_mask: u64 = 0,
  offset_mask: u64 = 0,
  length_mask: u64 = 0,
  offset_at: Int where 0 <= it <= 8 = 0,
  length_at: Int where 0 <= it <= 16 = 0,
  id_at: Int where 0 <= it <= 24 = 0,
} where offset_at <= length_at <= id_at
  claim @length_at - @offset_at <= 8 and @id_at - @length_at <= 8
  claim @container_mask == mask_of(@offset_at)
  claim @offset_mask == mask_of(@length_at - @offset_at)
  claim @length_mask == mask_of(@id_at - @length_at)

pub type PackedRecords {
  pub readonly size: Int where 0 <= it <= 1 << 32 = 0,
  layout: Layout = Layout {},
  bytes: List<u8> = [],
} where size * (layout.id_at + 32) <= bytes.size

pub fn PackedRecords.new() -> PackedRecords { PackedRecords {} }

pub inline fn PackedRecords.item(self, index: u32) -> (ChunkId, Location) {
  require index < @size

  @layout.load(@bytes, index)
}

// Returns an item's location if it has this identifier.
pub inline fn PackedRecords.location_if(self, index: u32, id: ChunkId) -> Location? {
  require index < @size

  at = index * @layout.item_size()
  item = @bytes[at..at + @layout.item_size()]
  stored = item[@layout.id_at..]
  if masks.bitmask_x32(byte => stored[byte] == id[byte]) != u32.max_value() { return none }
  @layout.location_in(item)
}

pub inline fn PackedRecords.push(edit self, id: ChunkId, location: Location) {
  claim @size == old @size + 1 and @item(u32(old @size)) == (id, location)
  claim every index in 0..old @size { @item(u32(index)) == (old self).item(u32(index)) }

  if not @layout.fits(location) { @widen(location) }
  if (@size + 1) * @layout.item_size() > @bytes.size { @make_room() }
  @layout.store(edit @bytes, u32(@size), id, location)
  @size += 1
}

// A short list only doubles, so that a tiny table's log stays tiny.
fn PackedRecords.make_room(edit self) {
  claim every index in 0..@size { @item(u32(index)) == (old self).item(u32(index)) }

  added = min(@size + 1, items_per_block) * @layout.item_size()
  if @bytes.size <= large_list_bytes / 2 < @bytes.size + added {
    // Growing in place would split the huge pages that are already filled.
    var aligned = List<u8>()
    reserve_aligned(edit aligned, large_list_bytes)
    aligned.extend(@bytes)
    @bytes = aligned
  }

  @bytes.grow_by(added, 0)
}

// Spreads the items out so that `location` fits too. A list does that 24 times at most, and mostly
// while it's short.
fn PackedRecords.widen(edit self, location: Location) {
  claim @layout.fits(location)
  claim every index in 0..@size { @item(u32(index)) == (old self).item(u32(index)) }

  narrow = @layout
  @layout = narrow.widened_for(location)
  @bytes.grow_to(@size * @layout.item_size(), 0)
  for index in reverse 0..@size {
    invariant @bytes[..index * narrow.item_size()] == (old @bytes)[..index * narrow.item_size()]
    invariant every done in index..@size {
      @layout.load(@bytes, u32(done)) == (old self).item(u32(done))
    }

    (id, moved) = narrow.load(@bytes, u32(index))
    @layout.store(edit @bytes, u32(index), id, moved)
  }
}

inline fn Layout.item_size(self) -> Int { @id_at + 32 }

inline fn Layout.fits(self, location: Location) -> Bool {
  (location.container <= @container_mask)
    & (location.offset <= @offset_mask)
    & (location.length <= @length_mask)
}

fn Layout.widened_for(self, location: Location) -> Layout {
  claim result.fits(location) and result.id_at >= @id_at
  claim result.container_mask >= @container_mask
    and result.offset_mask >= @offset_mask
    and result.length_mask >= @length_mask

  container_bytes = bytes_for(max(location.container, @container_mask))
  offset_bytes = bytes_for(max(location.offset, @offset_mask))
  length_bytes = bytes_for(max(location.length, @length_mask))
  Layout {
    container_mask: mask_of(container_bytes),
    offset_mask: mask_of(offset_bytes),
    length_mask: mask_of(length_bytes),
    offset_at: container_bytes,
    length_at: container_bytes + offset_bytes,
    id_at: container_bytes + offset_bytes + length_bytes,
  }
}

fn bytes_for(number: u64) -> Int { number.bit_width().ceil_div(8) }

fn mask_of(byte_count: Int) -> u64 {
  if byte_count == 0 { 0 } else { u64.max_value() >> (64 - 8 * byte_count) }
}

inline fn Layout.load(self, bytes: [u8], index: u32) -> (ChunkId, Location) {
  @decode(bytes.chunk(index, @item_size()))
}

inline fn Layout.decode(self, item: [u8]) -> (ChunkId, Location) {
  var id = [u8(0); 32]
  id.copy_from(item[@id_at..])
  (id, @location_in(item))
}

inline fn Layout.location_in(self, item: [u8]) -> Location {
  Location {
    container: item.load_le64(0) & @container_mask,
    offset: item.load_le64(@offset_at) & @offset_mask,
    length: item.load_le64(@length_at) & @length_mask,
  }
}

inline fn Layout.store(self, edit bytes: [u8], index: u32, id: ChunkId, location: Location) {
  proved require @fits(location)

  spec start = index * @item_size()

  claim @load(bytes, index) == (id, location)
  claim bytes[..start] == (old bytes)[..start]
  claim every other in 0..1 << 32 {
    if other != index and (other + 1) * @item_size() <= bytes.size {
      @load(bytes, u32(other)) == @load(old bytes, u32(other))
    }
  }

  @encode(edit bytes.chunk(index, @item_size()), id, location)
}

// Each store overwrites the zeros that the one before spilled.
inline fn Layout.encode(self, edit item: [u8], id: ChunkId, location: Location) {
  proved require @fits(location) and item.size == @item_size()
  claim @decode(item) == (id, location)

  item.store_le64(0, location.container)
  item.store_le64(@offset_at, location.offset)
  item.store_le64(@length_at, location.length)
  item[@id_at..].copy_from(id)
  proof number_reads_back(item, 0, @offset_at, location.container)
  proof number_reads_back(item, @offset_at, @length_at - @offset_at, location.offset)
  proof number_reads_back(item, @length_at, @id_at - @length_at, location.length)
}

proof fn number_reads_back(item: [u8], at: Size, width: Size, number: u64) {
  require at + 8 <= item.size, width <= 8, number <= mask_of(width)
  require every k in 0..width { item[at + k] == byte_of(number, k) }
  claim (item.load_le64(at) & mask_of(width)) == number
}
