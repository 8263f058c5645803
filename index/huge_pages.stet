// Keeps a large, growing list in huge pages, without which a random read costs a walk of the page
// tables too.

pub const huge_page = 2 << 20

// Reserves room for `more` bytes, and a little extra. A list that moves in order to grow keeps its
// huge pages only if it's aligned to them, which on Linux it is after its first move. So this has
// it make that move now, before there's much in it.
pub fn reserve_aligned(edit bytes: List<u8>, more: Size) {
  claim identical(bytes, old bytes)

  bytes.reserve_exact(more)
  bytes.reserve_exact(more + huge_page)
}
