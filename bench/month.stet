// Times a backup service's month, and checks every answer.
//
//     month [CHUNKS [TABLE_CAPACITY [prefetch]]]
//
// A first backup looks up and then puts CHUNKS chunks. Each of 30 nights then looks up a fifth as
// many in no order, nine in ten of them stored, and puts those that are absent. It moves 1 stored
// chunk in 200, removes 1 in 50, and merges the sparse tables. Picking the chunks isn't timed.

import io
import locator { ChunkId, Location, Locator, TableCapacity }
import random
import ./helpers/checking { check }
import ./helpers/chunks as numbered
import ./helpers/timing { timed }

const nights = 30

// How many lookups ahead a caller that prefetches does so.
const lookahead = 8

// The chunks are numbered as they're first seen. A stored one has the number of times that it has
// moved in its low bits, so that the service knows where it should be.
const move_bits = 5
const move_mask: u32 = (1 << move_bits) - 1

type Service {
  index: Locator,
  stored: List<u32> = [],
  seen_count: Int = 0,
  rng: random.Rng = random.new(1),
}

inline fn number_of(chunk: u32) -> Int { chunk >> move_bits }

inline fn id(chunk: u32) -> ChunkId { numbered.id(number_of(chunk)) }

// A container holds 1,024 chunks of up to 64 KB.
inline fn place(chunk: u32) -> Location {
  n = u64(chunk)
  Location { container: n >> 15, offset: (n & 0x7fff) * 2048, length: 4096 + ((n >> 5) & 0x7fff) }
}

inline fn Service.new_chunk(edit self) -> u32 {
  @seen_count += 1
  u32((@seen_count - 1) << move_bits)
}

// Looks up each chunk, and stores those that are absent. Those from `first_new` on are new.
fn Service.back_up(edit self, chunks: [u32], first_new: Int, prefetches: Bool) {
  for at, chunk in chunks {
    if prefetches and chunks.get(at + lookahead) is some(later) { @index.prefetch(id(later)) }
    (chunk_id, n) = (id(chunk), number_of(chunk))
    if @index.get(chunk_id) is some(location) {
      check(location == place(chunk) and n < first_new, "answer", n)
    } else {
      check(@index.put(chunk_id, place(chunk)) is none and n >= first_new, "answer", n)
      @stored.push(chunk)
    }
  }
}

fn moved(chunk: u32) -> u32 { (chunk & ~move_mask) | ((chunk + 1) & move_mask) }

// Picks stored chunks, and returns them as they were before they moved.
fn Service.pick_to_move(edit self, count: Int) -> List<u32> {
  List.filled_by(count, _ => {
    edit chunk = @stored[@rng.below(@stored.size)]
    replace(edit chunk, moved(chunk))
  })
}

fn Service.move_chunks(edit self, chunks: [u32]) {
  for chunk in chunks {
    check(@index.put(id(chunk), place(moved(chunk))) == place(chunk), "answer", number_of(chunk))
  }
}

fn Service.pick_to_remove(edit self, count: Int) -> List<u32> {
  List.filled_by(count, _ => @stored.swap_remove(@rng.below(@stored.size)))
}

fn Service.remove_chunks(edit self, chunks: [u32]) {
  for chunk in chunks {
    check(@index.remove(id(chunk)) == place(chunk), "answer", number_of(chunk))
  }
}

// Times go to standard error, so that two builds' outputs can be compared.
fn report(name: Str, time: Duration) {
  io.print_error("{name.pad_end(16)}{time.float_seconds().to_fixed(2).pad_start(7)} s")
}

pub fn run(count: Int, capacity: TableCapacity, prefetches: Bool) {
  var service = Service { index: Locator.new(capacity, seed: 1) }
  var first = 0s, lookups = 0s, moves = 0s, removals = 0s, merges = 0s
  timed(edit first, () => {
    service.back_up(List.filled_by(count, _ => service.new_chunk()), 0, prefetches)
  })

  for _ in 0..nights {
    first_new = service.seen_count
    chunks = List.filled_by(count / 5, _ => {
      is_new = service.rng.below(10) == 0
      if is_new {
        service.new_chunk()
      } else {
        service.stored[service.rng.below(service.stored.size)]
      }
    })

    timed(edit lookups, () => service.back_up(chunks, first_new, prefetches))
    to_move = service.pick_to_move(count / 200)
    timed(edit moves, () => service.move_chunks(to_move))
    to_remove = service.pick_to_remove(count / 50)
    timed(edit removals, () => service.remove_chunks(to_remove))
    timed(edit merges, () => service.index.merge_sparse_tables())

    stats = service.index.stats()
    check(stats.chunks == service.stored.size, "number of chunks")
    Console.print("{stats.chunks} chunks, {stats.tables} tables, {stats.log_records} records")
  }

  report("first backup", first)
  report("nightly backups", lookups)
  report("moves", moves)
  report("removals", removals)
  report("merges", merges)
  report("month", first + lookups + moves + removals + merges)
  stats = service.index.stats()
  Log.line("{stats.index_bytes} bytes of index, {stats.log_reads} log reads")
}

fn main() -> u8 {
  args = Env.args()
  count = if args.get(0) is some(arg) { arg.to_int() else 0 } else { 20_000_000 }
  size = if args.get(1) is some(arg) { arg.to_int() else 0 } else { count.ceil_div(4) }
  if 1 <= count <= 50_000_000 and TableCapacity.of(size) is some(capacity) {
    run(count, capacity, prefetches: args.size > 2)
    return 0
  }

  Log.line("usage: month [CHUNKS [TABLE_CAPACITY [prefetch]]], with up to 50 million chunks")
  2
}
