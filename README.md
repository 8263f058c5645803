# Keyless Chunk Locator
A Stet package that finds backup chunks by their 32-byte identifiers, without keeping the identifiers in memory. An entry is a 16-bit tag and a 32-bit log position in a partial-key cuckoo table, which comes to 6.44 bytes a chunk in a full table. The full records are in append-only logs, and a lookup reads one only where a tag matches.

The logs are simulated. They're held in memory and count their reads, and nothing is saved.

## Using it
Add it to a program with `stet add PATH_TO_THIS_FOLDER backup/locator`.

```stet
import sha256
import backup/locator { Location, Locator }

fn main() {
  var index = Locator.new(table_capacity: 1_000_000, seed: Random.bytes(8).load_le64(0))
  id = sha256.sha256("a chunk's bytes")

  index.put(id, Location { container: 7, offset: 4096, length: 15 })
  if index.get(id) is some(at) { Console.print("container {at.container}, offset {at.offset}") }

  index.remove(id)
  index.merge_sparse_tables()
  Console.print("{index.stats().chunks} chunks")
}
```

| Call | What it does |
|-|-|
| `Locator.new(table_capacity, seed)` | Makes an empty index. A table is sealed when it has `table_capacity` records, or has no slot for one. |
| `get(id)` | Returns the chunk's location, or none. It counts its reads, so it needs an index that it can edit. |
| `put(id, location)` | Records a location, and returns the one that it replaces. |
| `remove(id)` | Records a deletion, and returns where the chunk was. |
| `prefetch(id)` | Starts loading the tags for a chunk that you'll ask about soon. |
| `merge_sparse_tables()` | Rereads the sealed tables that are at most half needed, and packs their records into new ones. |
| `stats()` | Counts the chunks, tables, bytes of index, log records and log reads. |

- **Capacity.** A lookup may search every table, and each takes its memory when it's opened. About a quarter of the chunks that you expect is a good capacity.
- **Seed.** Keep it random and private if other people supply the chunks. Someone who knows it can make tables seal while nearly empty, which costs memory and time, but changes no answer.
- **Merging.** Replaced and deleted records take space until you merge, so merge after you expire a backup.

demo/main.stet is a small backup service, which `stet run demo/main.stet` runs.

## Speed
These are for 100 million chunks in four tables (644 MB), on one core of a virtual Xeon server, with huge pages. The time is nearly all cache misses, and a real disk would add its own for each read.

| Operation | Time | Log reads |
|-|-:|-:|
| `put` of a new chunk | 330 ns | 0.0002 |
| `get` of a stored chunk | 500 ns | 1.0002 |
| `get` of an absent chunk | 240 ns, or 160 ns with `prefetch` | 0.0005 |
| `remove` | 770 ns | 1.0004 |
| A merge after removing 3 chunks in 4, for each record in the logs | 36 ns | 0.43 |

To measure it, run `stet build bench/main.stet -o tmp/bench && tmp/bench 10000000 2500000`. That's a tenth of the size, since the simulated logs take 11 GB at the full one.

## What's proved
- A location that `get` returns is from a log record with that full identifier, whatever tags collide.
- Adding a record to a table never reads the log, however many entries it displaces. (`put` and `remove` first look the chunk up, which may.)
- An insertion that fails leaves its table exactly as it was.
- Writing a record puts it at the end of the newest log, and leaves every earlier record where it was.
- The two buckets of an entry lead to each other through its tag, and comparing a bucket's four tags at once marks just the ones that match.

## What's only tested
- That `get` finds every stored chunk, and that the newest record wins, including a deletion. The index is compared with a Map and with a replay of its logs, on chunks that are made to collide.
- That an insertion that succeeds keeps the entries that it displaces.
- That a merge changes no answer and frees space.
- The memory and the number of reads for each chunk. test/scale.stet also checks every answer for two million chunks.

Indexes and sums that aren't proved safe are checked at run time.
