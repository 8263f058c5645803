# Reviews

## 2027-01-09, of 7358083
I found one bug, which is in memory and disk use. I saw no wrong answer and no panic.

### Bug: with steady turnover, merges free nothing, and the index grows without end
**Input.** A backup service whose short-lived chunks are replaced each night, and which grows a little. The identifiers are all distinct and ordinary, and the seed is random.
1. At a capacity of 250,000, put chunks 0 to 999,999 in order. Every third one, from 0, is short-lived.
2. Each night, go through the short-lived chunks in order. For each, put a new short-lived chunk in its place, and then remove the old one. After every 1,000 of those, also put one new chunk that stays.
3. End each night with `merge_sparse_tables()`.

**The right answer.** There are always about a million chunks, so the index should stay near 10 bytes a chunk, with about 8 tables. It does if step 2 leaves out the 333 chunks a night that stay: night 100 then has 8 tables, 1,750,068 records and 9.6 bytes a chunk. SPEC.md says that the index "keeps a few bytes per chunk", and rule 7 in NOTES.md says that this always holds while the seed is private. README.md says that replaced and deleted records take space "until you merge".

**What it did.** No merge dropped a single record.

| Night | Chunks | Tables | Log records | `index_bytes` | Bytes a chunk |
|-:|-:|-:|-:|-:|-:|
| 1 | 1,000,333 | 7 | 1,667,001 | 9,211,160 | 9 |
| 30 | 1,009,990 | 85 | 21,010,030 | 111,849,800 | 111 |
| 100 | 1,033,300 | 271 | 67,700,100 | 356,603,480 | 345 |

That's ten times the size of the identifiers that the index exists to keep out of memory. On night 100, a `get` of an absent chunk took 560 ns, against 50 ns without the chunks that stay. On night 30 the saved files were 1.2 GB, for 58 MB of live records. Nothing that I tried won the space back: `merge_stalest_tables(4)` each night gave the same figures on night 30, and so did reopening with a new seed and merging.

It also happens, more slowly, when the new chunks all come at the end of the night. With every fifth chunk short-lived and 2,000 that stay each night, a year ended with 46 tables and 35 bytes a chunk, and three more merges changed nothing.

**A small case.** At a capacity of 1,000 and seed 1, put chunks 0 to 999. Then for each r from 1 to 100, remove the 499 chunks from 1,000 (r - 1) on, put the 501 chunks from 1,000 r on, and merge. That leaves 1,200 chunks, which would fit in 2 tables, with 101 tables, 101,000 records and 433,088 bytes of index.

NOTES.md's rules on when a table is sparse and when a deletion is kept allow each of those merges, so here they clash with rule 7.

### For the owner to decide
README.md or NOTES.md names each of these, so I don't count them as bugs. I saw each happen.
- **Saving an index from `new` among earlier files loses that save silently.** After three saves of one chunk each, I put 10 other chunks in a `new` index and did all of its save's steps on the same files. `reopen` gave the first 3 chunks, and no error.
- **A save can't be retried.** After the steps of one save were dropped, as on a full disk, a second `save()` had no steps, as if all were saved. After one more put and a finished save, `reopen` refused the whole index as damaged, with the chunks of its earlier saves.
- **The README's example deletes other files whose names are numbers.** A file of mine, chunk-index/20270109, was gone after a run of demo/keep.stet that added no chunk.
- **An older manifest in place of the newest rolls the index back for good.** I saved 40 chunks and then 43, and put the first manifest back in place of the second, as a partial restore might. The next run had 40 chunks, gave no warning, and cut the other 3 from the log.
- **Limited merges needn't end if the seed has leaked.** With 41 chunks of one hash at a capacity of 20, each of 1,000 merges with a limit of 1 left more to save. This is the first question in NOTES.md.
- **A limit doesn't bound a merge's reads.** At a capacity of a million, I put 10 million chunks, removed 2 in 5, put one more and reopened. A merge with a limit of 1 then read 16 million records, and took no table. On a real disk, that wouldn't fit a short maintenance window.

### What else I tried
- 20,324 random runs against a Map and, until a seed changed, an index that never stopped. They mixed bursts of puts and removes, both merges, limits up to the largest Int, torn saves and new seeds. The capacities were 1 to 130 and nine more up to 65,537, the identifiers were random or nearly all 0 or 255, and the locations had every width.
- Capacities on both sides of 2^15 and 2^23, where an entry grows, one full table of 30 million, a nearly empty one of 2^28, and 20,000 tables of 1. I didn't try capacities above 2^28.
- Counters as identifiers, and one chunk written 4 million times. No table was sealed early, and reopening took at most 1.4 times as long as writing.
- demo/keep.stet with 20 runs at once, odd arguments and a linked folder, which all worked. It refused a shortened log, a lost manifest, a log that links outside the folder, and another index's files mixed in.

## 2027-01-09, second review, of 1f134d0
I found one more bug, which is in using the package from another program. I saw no wrong answer. The code hasn't changed since the first review, so its bug is still open.

### Bug: a program that imports the package can't be released
**Input.** Use the package as README.md says, with stet 20270105-b000e3838.
1. Run `stet new app tool`, and in it remove the starter's src/main.tests, src/rules.stet and test/run.sh.
2. Run `stet add PATH_TO_THIS_FOLDER backup/locator`.
3. Put the README's first example in src/main.stet.
4. Run `stet release`.

**The right answer.** It builds the release. SPEC.md asks for "a package that other programs import", and `stet release` is how a program is built for shipping. The example has no claims of its own, and README.md calls the package's claims proved.

**What it did.** After about a minute it exited with 1, and built nothing:

```
release: FAILED: 2 claims aren't proved (deps/backup.locator/index/bank.stet:170, deps/backup.locator/index/proofs/cuckoo.stet:187).
```

For the first, it "couldn't prove that `deletion_turns.has(turn - 1)` fits its new type (chunk_log.stet:254)". For the second, "the search reached its limit". Another 58 claims were held up by them.

- It failed in every new project that I tried, and with the README's example that keeps files too. It also failed with `--thorough`, `--fresh` or both, after `stet prove deps`, and after I copied in the package's proofs/found.
- Adding the archive from `stet publish` fails in the same way. Publishing passes, but says that programs "will have to prove the claims that they rely on", and reports `malformed-claim` errors, from index/cuckoo.stet:66 on.
- The program's own `stet prove --thorough` fails too, so it couldn't pass a gate like this project's.
- A program that calls only `Locator.new` and `stats` fails as well, at bank.stet:48, on the same line of chunk_log.stet.
- The starter releases with the package added but not imported. The example gives the right answers with `stet run` and `stet build`.
- In this folder, `stet release` and `stet release demo/main.stet` both pass, and so does `stet prove deps` in the new project. So this project's gate doesn't see it, and the toolchain may share the blame.

### For the owner to decide
README.md names both of these, so I don't count them as bugs.
- **A small forged folder can use up the memory and the time.** I wrote 400 logs of one record each, with a manifest and the right checksums, which is 36 KB in all. The README's example that keeps files took 29 s and 2 GB to reopen them, at its capacity of a million. For 200 logs it took 7 s and 1 GB. Rule 10 in NOTES.md says that no bytes cause a panic, but at that rate a few hundred KB would run a server out of memory. I didn't go that far. It matters only if someone else can write the files.
- **A table takes its memory when it's opened, even if it stays empty.** `Locator.new` with the largest capacity, 2^32, stopped with "The program ran out of memory" on a machine with 24 GB.

### What else I tried
- Capacities of 2^29, 2^30, 2^31 and 2^31 + 1, with puts, removes and gets of 1,000 to 100,000 chunks. I didn't fill, seal or merge a table that large.
- A log file of over 2 GiB, with 38 million records, through the README's code for files. I saved it, reopened it, added to it and reopened it again, and every chunk was right.
- 1,500 runs of the README's example that keeps files, each sent a real SIGKILL at a random moment, which stopped 568 of them. The next run always had the count of one save or the other, and cleared away the 28 hidden files that were left.
- Eight shapes of identifier, such as padded SHA-1, decimal text, a repeated word and high bits alone, with 30 seeds at a capacity of a million and 1,000 seeds at 20,000. No table was sealed early.
- Expiring the oldest 30,000 of a million chunks each night for 400 nights, at a capacity of 100,000. The index settled at 11 tables with no limit or a limit of 4, and at 20 with a limit of 1. A hundred nights at that limit with a restart and a new seed after each came to 20 as well.
- bench/main.stet built with `--no-avx512`, with 4 to 3,500 tables. It gave the same answers and reads, and took at most about twice as long.
