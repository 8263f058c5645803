# Keyless Chunk Locator
A Stet package that finds backup chunks by their 32-byte identifiers, without keeping the identifiers in memory. An entry is a 16-bit tag and a log position in a partial-key cuckoo table. That comes to 5.26 bytes a chunk in a full table of up to 8 million records, and 6.32 up to 2 billion. The full records are in append-only logs, and a lookup reads one only where a tag matches.

The logs are simulated. They're held in memory and count their reads, and nothing is saved. A record there takes 32 bytes for its identifier, and for each number of its location as many bytes as the largest in that log needs.

## Using it
Add it to a program with `stet add PATH_TO_THIS_FOLDER backup/locator`.

```stet
import sha256
import backup/locator { Location, Locator }

fn main() {
  var index = Locator.new(table_capacity: 1_000_000, seed: Random.bytes(8).load_le64(0))
  id = sha256.sha256("a chunk's bytes")

  index.put(id, Location { container: 7, offset: 4096, length: 15 })
  if index.get(id) is some(at) { Console.print("container {at.container}, offset {at.offset}") }

  index.remove(id)
  index.merge_sparse_tables()
  Console.print("{index.stats().chunks} chunks")
}
```

| Call | What it does |
|-|-|
| `Locator.new(table_capacity, seed)` | Makes an empty index. A table is sealed when it has `table_capacity` records, or has no slot for one. |
| `get(id)` | Returns the chunk's location, or none. It counts its reads, so it needs an index that it can edit. |
| `put(id, location)` | Records a location, and returns the one that it replaces. |
| `remove(id)` | Records a deletion, and returns where the chunk was. |
| `prefetch(id)` | Starts loading the tags and positions for a chunk that you'll ask about soon. |
| `merge_sparse_tables()` | Rereads the sealed tables that are at most half needed, and packs their records into new ones. |
| `stats()` | Counts the chunks, tables, bytes of index, log records and log reads. |

- **Capacity.** A lookup compares tags in every table, and is quickest with up to 16 of them. Each takes its memory when it's opened, and the write that opens it moves the other tables' entries, at about 40 ms for each 250 MB. About a quarter of the chunks that you expect is a good capacity.
- **Seed.** Keep it random and private if other people supply the chunks. Someone who knows it can seal a table with every eight chunks, and so run the program out of memory. That changes no answer.
- **Merging.** Replaced and deleted records take space until you merge, so merge after you expire a backup. Leave room for that, since a merge copies a table's records before it frees them.

demo/main.stet is a small backup service, which `stet run demo/main.stet` runs.

## Speed
The tables keep their buckets side by side in shared rows, with the tags and positions together. So a lookup waits for memory twice, once for two rows and once for the log, and that's nearly all of its time. A real disk would add its own for each read.

These are for 20 million chunks in tables of 5 million records, on one core of a virtual Xeon server with AVX-512. They vary by a quarter from run to run there.

| Operation, with 4 full tables (105 MB) | Time | Log reads |
|-|-:|-:|
| `put` of a new chunk | 240 ns | 0.0002 |
| `get` of a stored chunk | 230 ns | 1.0002 |
| `get` of an absent chunk | 90 ns, or 45 ns with `prefetch` | 0.0005 |
| `remove` | 400 ns | 1.0003 |
| A merge after removing 3 chunks in 4, for each record in the logs | 27 ns | 0.14 |

To measure those, run `stet build bench/main.stet -o tmp/bench && tmp/bench 20000000 5000000`.

bench/month.stet is a backup service's month: that first backup, and then 30 nights of 4 million lookups, 900,000 writes and a merge. It takes 44 s, or 37 s with `prefetch`. Its memory peaks at 2.2 GB, of which the index is 263 MB and nearly all the rest is the simulated logs.

## What's proved
These hold for any identifiers, locations, capacity and seed, and any order of calls.

- **It answers as a map would.** `get` returns the location from the chunk's latest `put`, or none if there's been none or the chunk was removed since. `put` and `remove` return what `get` would have, and change no other chunk's answer. So every stored chunk is found, the newest record wins, including a deletion, and no collision of tags gives you another chunk's location.
- **A merge changes no answer.** No chunk is lost, no deleted one comes back, and the open table's log stays as it is.
- **The logs only grow, between merges.** `put` and `remove` add just their own record, after the open log's earlier ones or alone in a new log, and leave every other log exactly as it was. Removing a chunk that isn't there writes nothing. A log gives its records back as they were written, and in that order.
- **An insertion loses nothing.** One that succeeds keeps every entry that it displaces, and one that fails leaves its table exactly as it was. A table also keeps its entries when others join or leave its rows.
- **Adding a record to a table never reads a record from the log,** however many entries it displaces. (`put` and `remove` look the chunk up, which may. The simulation also repacks a log's memory when a number needs more bytes, and doesn't count that as reading.)

The claims on `Locator` and its methods state the first three, with `chunks` as the map. They rest on the claims below, whose lemmas are in proofs/ and index/proofs/.

| Module | What its claims say |
|-|-|
| index/rows.stet | A store changes one slot, a comparison marks just the lanes that match, and moving the rows keeps each table's slots. |
| index/cuckoo.stet | An entry is always in one of its two buckets, and a search offers every entry that was stored with its tag and buckets. |
| index/bank.stet | Each entry points at a record whose identifier leads to it, and a lookup checks the full identifier. |
| index/merge.stet | The only needed records that a merge drops are deletions, and it makes no other record needed. |

The proofs are about calls that return. They don't show that a call can't panic or run forever, and they take the claims of std and bitset as given. Indexes, sums and `require` lines that aren't proved safe are checked at run time, as is that a new table takes its first record.

## What's only tested
- That calls do return. The index is compared with a Map, and with the plain version in tests/plain.tests, on chunks that are made to collide. The Map tests include so many collisions that a merge leaves several shrunk tables.
- That replaying the logs from the oldest record on would give the same chunks. So it's only tested that a merge keeps each deletion that still hides a record. No answer depends on that, since a lookup ignores replaced records.
- Which tables a merge picks, that the others keep their logs, and that it keeps as many tables and records as the plain version.
- That a table fills up before it's sealed, unless its chunks can't all fit in their buckets, and the order in which a search tries the tables.
- The numbers in `stats`, and the memory and the reads for each chunk. test/scale.stet also checks every answer for two million chunks, and test/month.stet for a small month.
- That the memory which counts against a limit stays within about three times the size of the slots and the records, between calls, and that a merge gives back the memory of the tables that it drops.

Nothing checks the times, which are measured with bench/.
