// Why the entry that a search finds has the map's answer.

part of locator

proof fn newest_is_counted(index: Locator, newest: Newest, id: ChunkId) {
  require index.is_newest(newest, id)

  spec record = Record { id, location: newest.hit.location }

  claim copies(index.main, index.shrunk, record) > 0
    or (index.is_in_open_table(newest)
      and index.main.retired_in_last(newest.hit.position) == record)
  claim if index.is_in_open_table(newest)
      and index.main.entry_in(newest.hit.slot)?.is_retired == true {
    index.main.retired_in_last(newest.hit.position) == record
  }

  if newest.shrunk_index is some(at) {
    bank.entry_is_counted(index.shrunk.banks[at], newest.hit.slot)
  } else {
    bank.entry_is_counted(index.main, newest.hit.slot)
  }
}

proof fn newest_has_the_answer(index: Locator, id: ChunkId) {
  claim every newest: Newest {
    if index.is_newest(newest, id) { newest.hit.location == index.chunks.get(id) }
  } by {
    newest_is_counted(index, newest, id)
    chunk_is_needed(index, id)
  }

  claim if index.is_newest(none, id) { not index.chunks.has(id) } by {
    absent_has_no_copies(index, id)
  }
}

proof fn chunk_is_needed(index: Locator, id: ChunkId) {
  claim if index.chunks.has(id) {
    copies(index.main, index.shrunk, Record { id, location: index.chunks.get(id) }) == 1
  }
}

proof fn absent_has_no_copies(index: Locator, id: ChunkId) {
  require index.is_newest(none, id)
  claim every record: Record {
    record.id != id or copies(index.main, index.shrunk, record) == 0
  }

  bank.no_entry_no_copies(index.main, id)
  prove every record: Record {
    record.id != id or bank.copies_in_banks(index.shrunk.banks, record) == 0
  } by {
    prove every each in index.shrunk.banks { each.copies(record) == 0 } by {
      bank.no_entry_no_copies(each, id)
    }
  }
}

proof fn merge_keeps_order(before: Locator, main: Bank, shrunk: Shrunk) {
  require history.is_merged(main),
    history.are_fresh(shrunk.banks),
    shrunk.older_count == main.tables.size - 1
  require main.hasher == before.hasher, are_lone_tables(shrunk.banks, main.hasher)
  require merge.keeps_open_table(main, before.main)
  require every record: Record {
    keeps_chunk(record, copies(before.main, before.shrunk, record), copies(main, shrunk, record))
  }

  claim needs_only_newest(main, shrunk)

  spec open = main.tables.size - 1
  spec was_open = before.main.tables.size - 1
  prove history.needs_one_each(main, shrunk)
  prove every record: Record {
    if copies(main, shrunk, record) > 0 and main.latest_in(open, record.id) is not none {
      main.latest_in(open, record.id) == record and main.needed_in(open, record) > 0
    }
  } by {
    history.open_table_is_newest(before.main, before.shrunk, record)
  }

  prove every record: Record {
    main.needed_in(open, record) == 0 or main.latest_in(open, record.id) == record
  } by {
    history.pair_is_in_order(before.main, record, was_open, was_open)
  }

  history.merging_keeps_order(main, shrunk)
}

proof fn merge_keeps_hiding(before: Locator, main: Bank, shrunk: Shrunk) {
  require history.are_fresh(shrunk.banks), are_lone_tables(shrunk.banks, main.hasher)
  require every record: Record {
    keeps_chunk(record, copies(before.main, before.shrunk, record), copies(main, shrunk, record))
  }

  require every id: ChunkId {
    every table in 0..main.tables.size {
      if history.locates(main, table, id) and not main.tables[table].is_fresh() {
        history.shows(before.main, [], id)
          and copies(main, shrunk, deletion_of(id))
            == copies(before.main, before.shrunk, deletion_of(id))
      }
    }
  }

  claim every id: ChunkId {
    if not before.chunks.has(id) and copies(main, shrunk, deletion_of(id)) == 0 {
      is_gone(main, shrunk, id)
    }
  } by {
    history.merging_leaves_gone(main, shrunk, id)
  }
}

proof fn last_record_has_the_answer(index: Locator, id: ChunkId) {
  claim chunk_log.last_of(history.all_records(index.main, index.shrunk), id)?.location
    == index.chunks.get(id)

  spec record = Record { id, location: index.chunks.get(id) }
  if copies(index.main, index.shrunk, record) > 0 {
    history.needed_is_last(index.main, index.shrunk, record)
  } else {
    history.gone_is_not_last(index.main, index.shrunk, id)
  }
}
