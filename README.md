# Keyless Chunk Locator
This Stet package is for people who write a backup service, or any other store that keeps each chunk of data only once. Such a service asks of every chunk whether it's stored already, and where, and it has too many chunks to keep their identifiers in memory.

The package gives you an index that answers that question with 5 or 6 bytes of memory for each chunk. It maps a chunk's 32-byte identifier, such as its SHA-256 or BLAKE3 digest, to a container, an offset and a length. The full records are kept apart from the index, in append-only logs that stand for a disk.

**The logs are simulated.** They're held in memory, and count their reads. There a record takes 32 bytes for its identifier, and for each number of its location as many bytes as the largest in that log needs. You can also keep the logs in files, and reopen the index from those after a restart or a crash.

It's proved that the index answers as a map would, and that merging changes no answer. It's only tested that you get your chunks back from the files. [What's proved](#whats-proved) and [What's only tested](#whats-only-tested) have the rest.

## Using it
Make a program, and add the package to it.

```sh
stet new app tool empty
cd app
stet add PATH_TO_THIS_FOLDER backup/locator
```

Put this in src/main.stet. It stores a chunk's location, finds it, and removes it again.

```stet
import sha256
import backup/locator { Location, Locator }

fn main() {
  var index = Locator.new(table_capacity: 1_000_000, seed: Random.bytes(8).load_le64(0))
  id = sha256.sha256("a chunk's bytes")

  index.put(id, Location { container: 7, offset: 4096, length: 15 })
  if index.get(id) is some(at) { Console.print("container {at.container}, offset {at.offset}") }

  index.remove(id)
  index.merge_sparse_tables()
  Console.print("{index.stats().chunks} chunks")
}
```

`stet run src/main.stet` then prints this.

```text
container 7, offset 4096
0 chunks
```

For a longer example, run `stet run demo/main.stet` in this package's folder. It's three nights of a small backup service.

### How it works
Each write adds a *record* to a log. Each log has a *table*, which is a partial-key cuckoo table that holds just a 16-bit *tag* and a log position for each chunk. A lookup reads a record only where a tag matches, and then checks the full identifier. A full table takes 5.26 bytes a chunk at a capacity of up to 8 million records, and 6.32 up to 2 billion.

Only the newest table is *open* for writes. When it fills, it's *sealed*, and another begins. A *merge* packs the sealed tables that have become sparse into new ones, and happens only when you ask for it.

### The calls
| Call | What it does |
|-|-|
| `Locator.new(table_capacity, seed)` | Makes an empty index. A table is sealed when it has `table_capacity` records, or has no slot for one. |
| `get(id)` | Returns the chunk's location, or none. It counts its reads, so it needs an index that it can edit. |
| `put(id, location)` | Records a location, and returns the one that it replaces. |
| `remove(id)` | Records a deletion, and returns where the chunk was. |
| `prefetch(id)` | Starts loading the tags and positions for a chunk that you'll ask about soon. |
| `merge_sparse_tables()` | Rereads the sparse tables, and packs the records that they need into new ones. |
| `merge_stalest_tables(limit)` | Does the same for at most `limit` of the full-sized ones, beginning with the most useful. The limit is from 1 up. |
| `save(sizes, read)` | Returns the steps that bring your files up to date, or fails with a `SaveError`. You give it each file's size by its number, and a function that reads one. The package itself touches no file. |
| `Locator.reopen(table_capacity, seed, files)` | Rebuilds the index from those files, or fails with a `ReopenError`. |
| `stats()` | Counts the chunks, tables, bytes of index, log records and log reads. |

- **Capacity.** It's from 1 to 2^32, and counts records, so each overwrite and each deletion uses one. A lookup compares tags in every table, and is quickest with up to 16 of them. Each takes its memory when it's opened, and the write that opens it moves the other tables' entries, at about 40 ms for each 250 MB. About a quarter of the chunks that you expect is a good capacity.
- **Seed.** Keep it random and private if other people supply the chunks. Someone who knows it can seal a table with every eight chunks, and so run the program out of memory. That changes no answer. If it leaks, reopen with a new seed and merge, which wins the memory back. The seed is never saved.
- **Merging.** Replaced and deleted records take space until you merge, so merge after you expire a backup. Leave room for that, since a merge copies a table's records before it frees them. A merge with no limit leaves at most 4 records for each chunk, plus two tables' worth.
- **Sparse tables.** A sealed table is sparse if the records that it needs would fill at most half a table. It needs each chunk's newest record, except a deletion with nothing left to hide. If a merge begins with more records than that bound, a table is also sparse if its needless records outnumber its chunks plus a third of the deletions that it needs.
- **Releasing.** A program that imports the package, from its folder or its published archive, passes its own thorough proof and can be released. Your `stet prove` and `stet release` prove again the package's claims that your calls rest on. That takes about half a minute the first time, and you can commit the proofs/found that it writes.

## Merging a few tables at a time
To spread a large merge over several nights, do this each night. `save_index` is in the next section.

```stet
index.merge_stalest_tables(limit: 4)
save_index(edit index, folder)
```

It chooses among the full-sized tables that `merge_sparse_tables` would take. Those with the most *stale locations* go first, and the older on a tie. A stale location is a record that gives a location for a chunk that has since been put again or removed. Every table that isn't taken keeps its log and its file, and a limit that covers them all leaves the same tables and records as no limit.

**The limit bounds** how many full-sized tables are taken. So the merge copies, and adds to the next save, at most `limit` and a half tables' worth of records.

**It doesn't bound** any of these:
- **The shrunk tables,** which are that half. A merge shrinks a new table to fit if few records are left for it, and every later merge takes those too.
- **The reads.** To find which tables are sparse, it may check the deletions in any sealed table, at about two reads each. It can check one twice, and so read more than a merge with no limit.
- **All of the time.** The tables share their rows, so dropping or adding any moves the entries of the rest.
- **The rest of the next save,** which also has what you wrote since the last one.
- **The total over several nights.** A record may be copied more than once, and a deletion is copied while the limit keeps an older table that has its chunk. Each call packs only what it takes, so you may end up with more tables than after one merge.

If you keep calling it with no writes between, you come to a point where a merge with no limit would take no full-sized table, and the logs hold at most 4 records for each chunk, plus two tables' worth. There's one exception to their ending. If collisions seal a merge's own new table at most half full, that table is sparse at once, and every merge may make another like it, with a limit or without. That takes a leaked seed, or bad luck at a tiny capacity, and the cure is to reopen with a new seed. So make a set number of calls, and don't loop until a save has no steps.

## Keeping it in files
This program keeps an index in the folder chunk-index between runs, and adds a chunk for each of its arguments. It's also in demo/keep.stet.

```stet
import io
import backup/locator { Location, Locator, SavedFile }
import sha256

fn file_sizes(folder: Path) -> Map<Int, Int> {
  io.sync(folder)  // The last save may have stopped before it did this.
  var sizes = Map<Int, Int>()
  for name in io.list_names(folder) {
    number = name.to_int() else continue
    if name == "{number}" { sizes[number] = io.open("{folder}/{name}").size() }
  }

  sizes
}

fn open_index(folder: Path) -> Locator {
  numbers = file_sizes(folder).keys()
  files = numbers.map(number => SavedFile { number, bytes: io.read("{folder}/{number}") })
  Locator.reopen(table_capacity: 1_000_000, seed: Random.bytes(8).load_le64(0), files)
}

// If this fails, you can call it again. Each step is on the disk before the next begins, and a new
// file only appears once it's synced, so the next save can't rely on bytes that the disk has lost.
fn save_index(edit index: Locator, folder: Path) {
  for step in index.save(file_sizes(folder), number => io.read("{folder}/{number}")) {
    match step {
      :append(number, bytes) if not io.exists("{folder}/{number}") =>
        io.save("{folder}/{number}", bytes)
      :append(number, bytes) => {
        var file = io.open_appender("{folder}/{number}")
        file.add(bytes)
        file.sync()
      }
      :cut(number, size) => {
        file = io.open_to_write("{folder}/{number}")
        file.resize(size)
        file.sync()
      }
      :delete(number) => io.remove("{folder}/{number}")
    }
  }
}

fn main() {
  folder: Path = "chunk-index"
  io.make_folders(folder)
  _lock = io.lock("{folder}/lock")  // Only one run may use the files at a time.
  var index = open_index(folder)
  for chunk in Env.args() {
    id = sha256.sha256(chunk.text())
    if index.get(id) is none {
      index.put(id, Location { container: u64(index.stats().chunks), offset: 0, length: 1 })
    }
  }

  save_index(edit index, folder)
  Console.print("{index.stats().chunks} chunks")
}
```

A new program may not edit any file, so Stet refuses this one until you let it edit its folder. Put the program in src/main.stet, and run `stet needs --fix`, which adds the line `may edit chunk-index` to its limits in package.stet.

```sh
stet needs --fix
stet run src/main.stet -- a b c  # This prints "3 chunks".
stet run src/main.stet -- c d    # This prints "4 chunks".
```

- **Start with `reopen`,** which gives an empty index if there are no files.
- **Do the steps in order,** and have each on the disk before the next, as `save_index` does.
- **After a failed save,** just save again, with or without more writes and merges. `save` looks at what the files hold, clears away what the failed one left, and hands over again any records that weren't stored.
- **A save is refused,** before it changes any file, unless the files hold the save that this index last made or was reopened from. That's `:other_save`, which a new index gets among earlier files, and so does one that another has saved over. `:damaged` and `:missing` give a log that's too short or gone. A save doesn't read the logs that are in use, so only `reopen` notices a changed byte.
- **After a crash** you get the chunks of your last finished save, or of an interrupted one after it, and never a mixture. The next save clears away what was left.
- **The seed may change.** With the same one, the index goes on to the same answers, tables and records as if it had never stopped. With another, a table whose records no longer fit is split, and the next save copies its pieces to new files.
- **Errors in reopening.** `:wrong_capacity` gives the saved capacity. `:damaged` and `:missing` give the file's number, except that a missing manifest's isn't known.
- **Memory.** A save's steps hold 57 bytes for each new record, and `reopen` takes all of the files at once.

### Other files in the folder
The example passes on each file whose name is a plain number, such as `7` or `20270109`, and leaves the rest alone, including `007`. **A save only deletes what a save could have written.** If a file isn't in the manifest, and isn't laid out as a log or a manifest, the save is refused with `:foreign` and its number. Move the file away, and save again. If the folder has no index yet, reopening reports such a file as damaged.

The limit is that these can't be told from what a crash leaves, and so are deleted:
- A file with an odd number that's laid out as records, such as a copy of a log, or one with an even number that begins with `chunkix1` and that number. No text is laid out as records.
- Any file that has one of the next two numbers, since a crash may leave any bytes in the file that was being written. After manifest 4 those are 5 and 6, or 7 and 8 if a crash left log 5. In an empty folder, it's a file 0 of less than 32 bytes.

### The files
Each log has a file with an odd number, and a *manifest*, with an even number, lists the logs of one save. Numbers in a file are 8 bytes, little-endian, and checksums are CRC-64/XZ.

| Part | Bytes | Layout |
|-|-:|-|
| A log | 57 a record | Its records, from the oldest to the newest |
| A record | 57 | The identifier, a byte that's 1, and the container, offset and length. A deletion has the identifier and 25 zeros. |
| A manifest | 32, and 32 a log | `chunkix1`, its own number, the table capacity, an entry for each log from the oldest to the newest, and the checksum of all that |
| An entry | 32 | The log's number, how many of its records are saved, their checksum, and 1 if its table is shrunk or else 0 |

A save appends the new records to their logs, writes a new manifest with a higher number than any of them, and then deletes the old manifest and the logs that are no longer listed. Reopening goes by the whole manifest with the highest number. The first save begins with manifest 0, which lists no log, so that a lost manifest is never taken for a crash.

### Damage that isn't noticed
A changed byte, a shortened file or a missing one is refused. These look just like an interrupted save, and are treated as one:
- Every file is gone, or all that's left is less than 32 bytes of file 0. The index is then empty.
- There are bytes after the saved end of the newest log, or there's a log or a manifest that the newest manifest doesn't list. The next save removes them.
- A crash left two manifests, and the newer is damaged or lost. You get the older save if its logs are all there. Reopening ignores damage to files that only the older one needs, though a save may then take them for someone else's.

Nor can it tell if all the files are replaced by an earlier copy, or if someone changes them and works out the checksums again. So let nobody else write them. Each log that a manifest lists gets a table, and a small forged folder can use up your memory.

## Speed
The tables keep their buckets side by side in shared rows, with the tags and positions together. So a lookup waits for memory twice, once for two rows and once for the log, and that's nearly all of its time. A real disk would add its own for each read.

These are for 20 million chunks in tables of 5 million records, on one core of a virtual Xeon server with AVX-512. They vary by a quarter from run to run there.

| Operation, with 4 full tables (105 MB) | Time | Log reads |
|-|-:|-:|
| `put` of a new chunk | 240 ns | 0.0002 |
| `get` of a stored chunk | 230 ns | 1.0002 |
| `get` of an absent chunk | 90 ns, or 45 ns with `prefetch` | 0.0005 |
| `remove` | 400 ns | 1.0003 |
| A merge after removing 3 chunks in 4, for each record in the logs | 27 ns | 0.14 |

To measure those, run `stet build bench/main.stet -o tmp/bench && tmp/bench 20000000 5000000`.

Reopening those 20 million chunks takes about as long as putting them does with `prefetch`, and saving them takes less. bench/saving.stet measures both, and leaves out the disk's time.

bench/nightly.stet moves 3 chunks in 5 out of 16 tables of a million records, and merges with a limit of 4. Each of the four merges takes about 140 ms.

bench/month.stet is a backup service's month: that first backup, and then 30 nights of 4 million lookups, 900,000 writes and a merge. It takes 44 s, or 37 s with `prefetch`. Its memory peaks at 2.2 GB, of which the index is 263 MB and nearly all the rest is the simulated logs.

## What's proved
These hold for any identifiers, locations, capacity and seed, and any order of calls.

- **It answers as a map would.** `get` returns the location from the chunk's latest `put`, or none if there's been none or the chunk was removed since. `put` and `remove` return what `get` would have, and change no other chunk's answer. So every stored chunk is found, the newest record wins, including a deletion, and no collision of tags gives you another chunk's location.
- **A merge changes no answer, and keeps to its limit if it has one.** No chunk is lost, no deleted one comes back, and the open table's log stays as it is. All but at most `limit` of the full-sized tables' logs are still there, unchanged. It isn't proved that a merge takes any table, or frees any space.
- **A write only adds to the logs.** `put` and `remove` add just their own record, at the end of the open log or alone in a new one, and leave every other log exactly as it was. Removing a chunk that isn't there writes nothing. A log gives its records back as they were written, and in that order.
- **The logs alone give the right answers.** After any calls, replaying the logs in memory from the oldest record on gives just the chunks that `get` finds. No chunk is lost or back at an old location, and no deleted one returns.
- **Saving changes no answer, and records survive as bytes.** A save that's refused leaves the index exactly as it was. When a log's unsaved records are turned into bytes, those read back as the same records, in the same order.
- **Reopening replays the records that it finds in the files.** If it returns an index, that has just the chunks that those records leave, whatever the seed, and everything here holds for it.
- **An insertion loses nothing.** One that succeeds keeps every entry that it displaces, and one that fails leaves its table exactly as it was. A table also keeps its entries when others join or leave its rows.
- **Adding a record to a table never reads a record from the log,** however many entries it displaces. (`put` and `remove` look the chunk up, which may. The simulation also repacks a log's memory when a number needs more bytes, and doesn't count that as reading.)

**That you get your chunks back after a restart or a crash is only tested.** No proof covers which steps `save` returns, what its manifest lists, or how `reopen` picks a save's records from the files.

The claims on `Locator` and its methods state the first three rules, with `chunks` as the map, and `logs_give_the_chunks` states the fourth. They rest on the claims below, whose lemmas are in proofs/ and index/proofs/.

| Module | What its claims say |
|-|-|
| index/rows.stet | A store changes one slot, a comparison marks just the lanes that match, and moving the rows keeps each table's slots. |
| index/cuckoo.stet | An entry is always in one of its two buckets, and a search offers every entry that was stored with its tag and buckets. |
| index/bank.stet | Each entry points at a record whose identifier leads to it, and a lookup checks the full identifier. |
| index/merge.stet, with sparseness.stet, survey.stet and building.stet | The only needed records that a merge drops are deletions that hide no location, and it makes no other record needed. |
| index/history.stet | A needed record is its chunk's newest in any log, and a removed chunk's old locations stay hidden. |
| index/log_file.stet | A record's bytes read back as that record, and appending to a file keeps its earlier records. |

The proofs are about calls that return. They don't show that a call can't panic or run forever, and they take the claims of std and bitset as given. Indexes, sums and `require` lines that aren't proved safe are checked at run time, as is that a new table takes its first record.

## What's only tested
No proof covers the following, so each is checked only on the inputs that its tests try.

- **Calls return.** locator.tests compares the index with a Map, and tests/same_as_plain.tests with a slow, plain version, on chunks that are made to collide. The Map tests include so many collisions that a merge leaves several shrunk tables.
- **A crash leaves one save's chunks.** tests/crashes.tests stops a first save and a merge's save at every byte, and then stops the next save at every byte too. tests/restarts.tests mixes crashes, merges and new seeds at random. demo/keep.stet is run under simulated kills, power losses and disk failures.
- **A finished save is what you get back, and a failed or refused one costs no earlier one.** tests/failed_saves.tests stops saves at every byte and saves again, and tests/sharing_files.tests has two indexes take turns at one set of files. The example's `save_index` is also retried on a simulated failing disk.
- **A save spares other people's files,** within the limit above. tests/foreign_files.tests draws their numbers and text, and demo/keep.tests tries names in the example's folder.
- **Undamaged files are accepted, damaged ones are refused, and forged ones cause no panic.** tests/damage.tests changes each byte of a few saves, and cuts and removes each file.
- **With the same seed, a reopened index goes on as one that never stopped.** tests/restarts.tests runs the two side by side, and tests/saving.tests checks that the files don't depend on the seed.
- **A save keeps to the limits in NOTES.md on what it appends and leaves, and a second save has no steps.** The tests' disk checks both whenever it does a whole save, and test/saving.stet checks the limits for a million chunks.
- **A merge picks the right tables, with a limit or without, and the others keep their logs and files.** tests/unlimited_merging.tests and tests/limited_merging.tests check that. A merge also has to keep as many tables and records as the plain version.
- **Merges leave at most 4 records for each chunk, plus two tables' worth.** tests/turnover.tests draws a service's habits at random, and checks how much nightly expiry copies. test/turnover.stet replaces a third of 100,000 chunks for 30 nights.
- **Limited merges come to an end,** but for the exception above, and a limit that covers every sparse table leaves the same files as no limit. tests/limited_merging.tests checks both, and test/nightly.stet merges 800,000 chunks over four nights.
- **A table fills up before it's sealed,** unless its chunks can't all fit in their buckets. The plain version checks that, and the tests in index/ check the order in which a search tries the tables.
- **The numbers in `stats` are right,** and so are the memory and the reads that this page gives for each chunk. test/scale.stet also checks every answer for two million chunks, and test/month.stet for a small month.
- **Memory stays in proportion.** Between calls, the memory that counts against a limit is within about three times the size of the slots and the records, and a merge gives back the memory of the tables that it drops. tests/memory.tests checks both.
- **A program that imports the package can be proved and released.** test/importer.sh proves one that makes every call. slow/importers.sh releases both of this page's programs, from the folder and from the published archive.

Nothing checks the times, which are measured with bench/.

## Working on the package
NOTES.md has the rules that must always hold. Before a change lands, run `stet prove --thorough` and then `stet test --thorough --scripts`.

**Also run `sh slow/importers.sh`** after you change, move or prune a claim, a spec function or a proof, or edit one of this page's programs. An importer proves the claims for itself, so a proof that passes here can still stop its release. The script takes a few minutes, and those two commands don't run it.

| Where | What's there |
|-|-|
| locator.stet | It has the public types and calls, apart from those in its parts saving.stet and reopening.stet. |
| index/, for tables | `chunk_log` is the simulated disk, `rows` holds the slots, and `cuckoo` places entries in them. `bank` joins those into tables of one size, and `shrunk` holds the tables that a merge made smaller. |
| index/, for merging | `sparseness` judges a table, `survey` chooses tables, `merge` takes them out, and `building` makes the new ones. |
| index/, for files | `log_file` and `manifest` are the formats, and `numbering` numbers the files. `folder` finds the last save, and `save_plan` works out the next. |
| proofs/ and index/proofs/ | They have the lemmas, some of which use the terms in index/history.stet. Stet writes proofs/found. |
| tests/ | It has the tests of the whole index, with a file for each subject. Their helpers and the plain version are in tests/helpers, and their sample chunks in index/samples.tests. A module's own tests are beside it. |
| test/ | It has scripts, which are whole programs that try a large index or a real importer. Stet finds them by this folder's name, and runs them only with `--scripts`. |
| bench/ | It has the benchmarks, and bench/helpers has what they share. Each checks its answers, so test/ runs each at a smaller size. |
| demo/ | It has the two example programs. |
