// Why the entry that a search finds has the map's answer.

part of locator

proof fn newest_is_counted(index: Locator, newest: Newest, id: ChunkId) {
  require index.is_newest(newest, id)

  spec record = Record { id, location: newest.hit.location }

  claim copies(index.main, index.shrunk, record) > 0
    or (index.is_in_open_table(newest)
      and index.main.retired_in_last(newest.hit.position) == record)
  claim if index.is_in_open_table(newest)
      and index.main.entry_in(newest.hit.slot)?.is_retired == true {
    index.main.retired_in_last(newest.hit.position) == record
  }

  if newest.shrunk_index is some(at) {
    bank.entry_is_counted(index.shrunk.banks[at], newest.hit.slot)
  } else {
    bank.entry_is_counted(index.main, newest.hit.slot)
  }
}

proof fn newest_has_the_answer(index: Locator, id: ChunkId) {
  claim every newest: Newest {
    if index.is_newest(newest, id) { newest.hit.location == index.chunks.get(id) }
  } by {
    newest_is_counted(index, newest, id)
    chunk_is_needed(index, id)
  }

  claim if index.is_newest(none, id) { not index.chunks.has(id) } by {
    absent_has_no_copies(index, id)
  }
}

proof fn chunk_is_needed(index: Locator, id: ChunkId) {
  claim if index.chunks.has(id) {
    copies(index.main, index.shrunk, Record { id, location: index.chunks.get(id) }) == 1
  }
}

proof fn absent_has_no_copies(index: Locator, id: ChunkId) {
  require index.is_newest(none, id)
  claim every record: Record {
    record.id != id or copies(index.main, index.shrunk, record) == 0
  }

  bank.no_entry_no_copies(index.main, id)
  prove every record: Record {
    record.id != id or bank.copies_in_banks(index.shrunk.banks, record) == 0
  } by {
    prove every each in index.shrunk.banks { each.copies(record) == 0 } by {
      bank.no_entry_no_copies(each, id)
    }
  }
}
