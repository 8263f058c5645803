# Notes

## Open questions
- **Must memory stay small even if the seed leaks?** It's taken that the seed stays private, so rule 7 holds only then. Chunks that share a tag and both buckets seal a table for every eight: 800 of them took 2.6 GB and 41 s at a capacity of 5 million. A merge usually wins that memory back, but among such chunks it can also make the index larger. The alternative is a small overflow list for each table, which would cost a check on every lookup that misses.
- **How long is an identifier, and what does a chunk map to?** SPEC.md doesn't say. An identifier is 32 bytes, as from SHA-256 or BLAKE3, and it maps to a container, an offset and a length.
- **Does "simulated" mean that nothing is saved?** It's taken that way. The logs are in memory and count their reads. They never fail, and no index is reopened from them. A log's bytes may be repacked in memory as it grows, which changes no record and isn't counted as reading.
- **What is "a failed insertion"?** It's taken as a table finding no slot for an entry. The caller never sees one, since the table is sealed and the record goes in the next.
- **When is a table sparse, and who merges it?** It's sparse when the records that are still needed would fill at most half a table. Merging happens only when the caller asks.

## Rules that must always hold
1. I never get another chunk's location: a matching tag isn't trusted until the full identifier has been checked.
2. The newest record for a chunk wins, including a deletion.
3. Displacing entries never reads the log.
4. An insertion loses no earlier entry, and one that fails changes nothing.
5. A merge changes no answer: no chunk is lost, and no deleted chunk comes back.
6. A record in a log is never changed. A log only grows, until a merge drops all of it.
7. The index takes a few bytes for each chunk, and holds no identifier.

## Other rules
- A table's capacity counts records, so each overwrite and each deletion uses one. It's from 1 to 2^32, since a position has at most 32 bits.
- A table is sealed by the first record that it can't take, and so a full one stays open until the next write.
- Removing a chunk that isn't there writes nothing. Putting a chunk where it already is writes a record.
- A merge never touches the open table. The sparse tables needn't be neighbors, and a lone one is shrunk to fit.
- A merge keeps a deletion for as long as an older table that stays has a record of that chunk.
- A table that a merge makes is shrunk only if it's sparse. Any other has a full table's slots.
- `index_bytes` counts each table's slots, used or not. A slot is a 2-byte tag and an entry of 2 to 5 bytes, which is the fewest that hold a position and one more bit.
