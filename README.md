# Keyless Chunk Locator
A Stet package that finds backup chunks by their 32-byte identifiers, without keeping the identifiers in memory. An entry is a 16-bit tag and a log position in a partial-key cuckoo table. That comes to 5.26 bytes a chunk in a full table of up to 8 million records, and 6.32 up to 2 billion. The full records are in append-only logs, and a lookup reads one only where a tag matches.

The logs are simulated. They're held in memory and count their reads, and nothing is saved. A record there takes 32 bytes for its identifier, and for each number of its location as many bytes as the largest in that log needs.

## Using it
Add it to a program with `stet add PATH_TO_THIS_FOLDER backup/locator`.

```stet
import sha256
import backup/locator { Location, Locator }

fn main() {
  var index = Locator.new(table_capacity: 1_000_000, seed: Random.bytes(8).load_le64(0))
  id = sha256.sha256("a chunk's bytes")

  index.put(id, Location { container: 7, offset: 4096, length: 15 })
  if index.get(id) is some(at) { Console.print("container {at.container}, offset {at.offset}") }

  index.remove(id)
  index.merge_sparse_tables()
  Console.print("{index.stats().chunks} chunks")
}
```

| Call | What it does |
|-|-|
| `Locator.new(table_capacity, seed)` | Makes an empty index. A table is sealed when it has `table_capacity` records, or has no slot for one. |
| `get(id)` | Returns the chunk's location, or none. It counts its reads, so it needs an index that it can edit. |
| `put(id, location)` | Records a location, and returns the one that it replaces. |
| `remove(id)` | Records a deletion, and returns where the chunk was. |
| `prefetch(id)` | Starts loading the tags and positions for a chunk that you'll ask about soon. |
| `merge_sparse_tables()` | Rereads the sealed tables that are at most half needed, and packs their records into new ones. |
| `stats()` | Counts the chunks, tables, bytes of index, log records and log reads. |

- **Capacity.** A lookup compares tags in every table, and is quickest with up to 16 of them. Each takes its memory when it's opened, and the write that opens it moves the other tables' entries, at about 40 ms for each 250 MB. About a quarter of the chunks that you expect is a good capacity.
- **Seed.** Keep it random and private if other people supply the chunks. Someone who knows it can make tables seal while nearly empty, which costs memory and time, but changes no answer.
- **Merging.** Replaced and deleted records take space until you merge, so merge after you expire a backup.

demo/main.stet is a small backup service, which `stet run demo/main.stet` runs.

## Speed
The tables keep their buckets side by side in shared rows, with the tags and positions together. So a lookup waits for memory twice, once for two rows and once for the log, and that's nearly all of its time. A real disk would add its own for each read.

These are for 20 million chunks in tables of 5 million records, on one core of a virtual Xeon server with AVX-512. They vary by a quarter from run to run there.

| Operation, with 4 full tables (105 MB) | Time | Log reads |
|-|-:|-:|
| `put` of a new chunk | 240 ns | 0.0002 |
| `get` of a stored chunk | 230 ns | 1.0002 |
| `get` of an absent chunk | 90 ns, or 45 ns with `prefetch` | 0.0005 |
| `remove` | 400 ns | 1.0003 |
| A merge after removing 3 chunks in 4, for each record in the logs | 27 ns | 0.14 |

To measure those, run `stet build bench/main.stet -o tmp/bench && tmp/bench 20000000 5000000`.

bench/month.stet is a backup service's month: that first backup, and then 30 nights of 4 million lookups, 900,000 writes and a merge. It takes 44 s, or 37 s with `prefetch`. Its memory peaks at 2.2 GB, of which the index is 263 MB and nearly all the rest is the simulated logs.

## What's proved
- A location that `get` returns is from a log record with that full identifier, whatever tags collide.
- Adding a record to a table never reads a record from the log, however many entries it displaces. (`put` and `remove` look the chunk up, which may. The simulation also repacks a log's memory when a number needs more bytes, and doesn't count that as reading.)
- An insertion that fails leaves its table exactly as it was.
- Writing a record adds it to the newest log, where it reads back exactly, and every earlier record still reads the same at the same position.
- The two buckets of an entry lead to each other through its tag, and comparing 32 tags at once marks just the ones that match.

## What's only tested
- That `get` finds every stored chunk, and that the newest record wins, including a deletion. The index is compared with a Map and with a replay of its logs, on chunks that are made to collide, and with the plain version in tests/plain.tests.
- That a log gives its records back in the order that they were written.
- That an insertion that succeeds keeps the entries that it displaces, and that a table keeps its entries when others join or leave its rows.
- That a merge changes no answer, frees space, and keeps as many tables and records as the plain version.
- The memory and the number of reads for each chunk. test/scale.stet also checks every answer for two million chunks, and test/month.stet for a small month.

Indexes and sums that aren't proved safe are checked at run time.
