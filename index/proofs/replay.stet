// Why replaying the logs ends with each chunk's needed record.

part of history

pub proof fn replay_takes_last(records: [Record], id: ChunkId) {
  claim replay(records).get(id) == last_of(records, id)?.location

  if records.size > 0 { replay_takes_last(records[..records.size - 1], id) }
}

pub proof fn replay_in_two(chunks: SpecMap<ChunkId, Location>, older: [Record], newer: [Record]) {
  claim identical(
    replay_onto(chunks, older + newer),
    replay_onto(replay_onto(chunks, older), newer),
  )

  if newer.size > 0 { replay_in_two(chunks, older, newer[..newer.size - 1]) }
}

// The last of these tables that has a record of the chunk.
spec fn newest_with(tables: [Table], id: ChunkId) -> Int? {
  claim if result is some(at) {
    0 <= at < tables.size and tables[at].log.latest(id) is not none
  }

  claim every newer in (result else -1) + 1..tables.size { tables[newer].log.latest(id) is none }

  last = try tables.last()
  if last.log.latest(id) is none {
    newest_with(tables[..tables.size - 1], id)
  } else {
    tables.size - 1
  }
}

proof fn newest_table_has_last(tables: [Table], id: ChunkId) {
  claim last_of(records_of(tables), id)
    == if newest_with(tables, id) is some(at) { tables[at].log.latest(id) } else { none }

  if tables.last() is some(last) {
    newest_table_has_last(tables[..tables.size - 1], id)
    chunk_log.last_of_joined(records_of(tables[..tables.size - 1]), last.log.contents(), id)
  }
}

// The last record in all the logs is the latest of a table that no newer table follows.
proof fn last_is_newest(main: Bank, shrunk: Shrunk, id: ChunkId) {
  require are_lone_tables(shrunk.banks, main.hasher), 0 <= shrunk.older_count <= main.tables.size

  spec split = shrunk.older_count
  spec older = newest_with(main.tables[..split], id)
  spec lone = newest_with(tables_of(shrunk.banks), id)
  spec newer = newest_with(main.tables[split..], id)

  claim last_of(all_records(main, shrunk), id)
    == if newer is some(at) {
      main.latest_in(split + at, id)
    } else if lone is some(at) {
      latest_in(shrunk.banks, at, id)
    } else {
      main.latest_in(older else -1, id)
    }

  claim if older is some(at) { at < split and main.latest_in(at, id) is not none }
  claim if lone is some(at) { latest_in(shrunk.banks, at, id) is not none }
  claim if newer is some(at) { at >= 0 and main.latest_in(split + at, id) is not none }
  claim every table in (older else -1) + 1..split { main.latest_in(table, id) is none }
  claim every table: Int {
    table <= (lone else -1) or latest_in(shrunk.banks, table, id) is none
  }

  claim every table: Int {
    table <= split + (newer else -1) or main.latest_in(table, id) is none
  }

  newest_table_has_last(main.tables[..split], id)
  newest_table_has_last(tables_of(shrunk.banks), id)
  newest_table_has_last(main.tables[split..], id)

  // The three runs of tables are joined one at a time.
  spec first = records_of(main.tables[..split])
  spec second = records_of(tables_of(shrunk.banks))
  chunk_log.last_of_joined(first + second, records_of(main.tables[split..]), id)
}

pub proof fn needed_is_last(main: Bank, shrunk: Shrunk, record: Record) {
  require are_lone_tables(shrunk.banks, main.hasher), 0 <= shrunk.older_count <= main.tables.size
  require needs_only_newest(main, shrunk), copies(main, shrunk, record) > 0
  claim last_of(all_records(main, shrunk), record.id) == record

  last_is_newest(main, shrunk, record.id)
  counted_is_needed(main, shrunk, record)
  unfold are_interleaved(main, shrunk.banks, shrunk.older_count)
}

pub proof fn gone_is_not_last(main: Bank, shrunk: Shrunk, id: ChunkId) {
  require are_lone_tables(shrunk.banks, main.hasher), 0 <= shrunk.older_count <= main.tables.size
  require is_gone(main, shrunk, id)
  claim last_of(all_records(main, shrunk), id)?.location is none

  last_is_newest(main, shrunk, id)
}
