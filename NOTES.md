# Notes

## Open questions
None.

## Rules that must always hold
1. I never get another chunk's location: a matching tag isn't trusted until the full identifier has been checked.
2. The newest record for a chunk wins, including a deletion.
3. Displacing entries never reads the log.
4. An insertion loses no earlier entry, and one that fails changes nothing.
5. A merge changes no answer, and the logs alone give the right ones. After any merges and restarts, no chunk is lost or back at an old location, and no deleted chunk returns.
6. A record's contents, position and order in its log never change, though the log may repack its memory, uncounted. A log only grows, until a merge drops all of it or reopening with a new seed splits it.
7. While the seed is private, the index takes a few bytes for each chunk. It holds no identifier.
8. I get back exactly the chunks of one save: my last finished one, or an interrupted one after it. That holds if a save fails or is refused, and wherever a crash comes, even while I save a merge or recover from another crash. Wherever a save stopped, I can save again without reopening.
9. Damage to what a finished save stored is refused, unless it can't be told from an interrupted save. No bytes cause a panic or a wrong location.
10. A save deletes no file that a save couldn't have written, and still clears away all that a crash leaves.
11. The seed is never saved, and the package touches no file.
12. A merge takes no more full-sized tables than my limit, and never touches the open one.
13. If I keep merging, with any limit and no writes between, I come to a point where a merge with no limit would take no full-sized table. The one exception is a table that those merges made and collisions sealed early, in which every record is needed.
14. Whatever I've put and removed, a merge with no limit leaves at most 4 records for each chunk, plus two tables' worth. So do enough merges with a limit and no writes between.

## Other rules
- SPEC.md's "failed insertion" is a table finding no slot for an entry. The caller never sees one, since the table is sealed and the record goes in the next.
- A table is sealed by the first record that it can't take, and so a full one stays open until the next write.
- Putting a chunk where it already is writes a record.
- The tables that a merge takes needn't be neighbors, and it takes a sparse one even if there's no other.
- A merge with a limit takes as many tables as it may.
- A merge keeps a deletion for as long as an older table that stays has any record of that chunk.
- A table that a merge makes is shrunk only if it's sparse. Any other has a full table's slots.
- Expiring 2% of the chunks each night, oldest first or at random, copies at most a tenth more records than if only tables that are at most half needed were sparse.
- `index_bytes` counts each table's slots, used or not. A slot is a 2-byte tag and an entry of 2 to 5 bytes, which is the fewest that hold a position and one more bit.
- A save appends at most 128 bytes for each record written or copied since the last one that took effect, and leaves at most 128 for each record in the logs. Both limits allow 256 more for each table.
- Saving changes no statistic, except that each record that it hands over counts as a read.
- A save with nothing to do has no steps, but the first save of an empty index stores its capacity.
- An index that has been reopened from a save can't be saved to an empty folder, which may be the wrong one. Nor can a new one, once it has found a save of its own in its files.
- Reopened with the same seed, an index has the statistics of its save, with no reads. Its later reads may differ from those of an index that never stopped, since its first merge checks the deletions again.
- Reopened with a new seed, an index keeps each table whose records still fit. All of a split table's records count as copied.
- Reopening takes at most about twice as long as writing the records did.
- Two files with one number are refused as damage.
