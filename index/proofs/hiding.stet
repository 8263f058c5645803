// Why no change lets the logs show a chunk that has been removed.

part of history

pub proof fn writing_keeps_gone(main: Bank, shrunk: Shrunk, old_main: Bank, added: Record) {
  require main.extends(added, old_main)
  claim main.latest_in(main.tables.size - 1, added.id) == added

  claim every id: ChunkId {
    if id != added.id and is_gone(old_main, shrunk, id) { is_gone(main, shrunk, id) }
  }
}

pub proof fn writing_shrunk_keeps_gone(
  main: Bank,
  shrunk: Shrunk,
  old_shrunk: Shrunk,
  added: Record,
) {
  require extends(shrunk.banks, added, old_shrunk.banks),
    shrunk.older_count == old_shrunk.older_count
  claim every id: ChunkId {
    if id != added.id and is_gone(main, old_shrunk, id) { is_gone(main, shrunk, id) }
  }
}

pub proof fn placing_keeps_gone(main: Bank, shrunk: Shrunk, old_shrunk: Shrunk) {
  require identical(shrunk.banks, old_shrunk.banks)
  require shrunk.banks.is_empty() or shrunk.older_count == old_shrunk.older_count
  claim every id: ChunkId {
    if is_gone(main, old_shrunk, id) { is_gone(main, shrunk, id) }
  }
}

// A deletion in the open table hides whatever the shrunk tables have.
pub proof fn lone_deletion_is_gone(main: Bank, shrunk: Shrunk, id: ChunkId) {
  spec open = main.tables.size - 1

  require shrunk.older_count <= open, main.latest_in(open, id) == deletion_of(id)
  require every table in 0..open { main.latest_in(table, id) is none }

  claim is_gone(main, shrunk, id)
}

// A table that shows a deleted chunk is older than its needed deletion, which so isn't dropped.
pub proof fn shown_deletions_stay(main: Bank, stays: [Bool], needed: BitSet) {
  require is_in_order(main), stays.size < main.tables.size

  spec judged = main.tables[stays.size]

  require judged.is_thinned_to(needed)
  require every position: u32 {
    needed.has(position) == judged.needs(position)
      or hides_nothing(judged.log, position, main, stays)
  }

  claim every id: ChunkId {
    if shows(main, stays, id) {
      picked_copies(judged.log, needed, deletion_of(id)) == judged.copies(deletion_of(id))
    }
  } by {
    bank.thinning_keeps_chunks(judged, needed)
    if judged.copies(deletion_of(id)) > 0 {
      bank.untouched_is_picked(judged, needed, deletion_of(id))
    }
  }
}

// The same, for a shrunk table. All of the sealed tables were searched, and the open one is newer.
pub proof fn shown_shrunk_deletions_stay(
  main: Bank,
  sealed: [Bool],
  judged: Table,
  needed: BitSet,
) {
  require sealed.size == main.tables.size - 1, every each in sealed { each }
  require judged.is_thinned_to(needed)
  require every record: Record {
    judged.copies(record) == 0 or main.latest_in(sealed.size, record.id) is none
  }

  require every position: u32 {
    needed.has(position) == judged.needs(position)
      or hides_nothing(judged.log, position, main, sealed)
  }

  claim every id: ChunkId {
    if shows(main, [], id) {
      picked_copies(judged.log, needed, deletion_of(id)) == judged.copies(deletion_of(id))
    }
  } by {
    if judged.copies(deletion_of(id)) > 0 {
      bank.untouched_is_picked(judged, needed, deletion_of(id))
    }
  }
}

pub proof fn kept_tables_show(main: Bank, earlier: Bank, stays: [Bool]) {
  require stays.size == earlier.tables.size, main.tables.size == staying(stays).size
  require every now, was in staying(stays) { identical(main.tables[now], earlier.tables[was]) }
  claim every id: ChunkId {
    if shows(main, [], id) { shows(earlier, stays, id) }
  }
}

// After a merge, a chunk is gone if no table needs it, and no table that was kept shows it.
pub proof fn merging_leaves_gone(main: Bank, shrunk: Shrunk, id: ChunkId) {
  require are_lone_tables(shrunk.banks, main.hasher), are_fresh(shrunk.banks)
  require needs_no_record_of(main, shrunk, id)
  require every table in 0..main.tables.size {
    main.tables[table].is_fresh() or not locates(main, table, id)
  }

  claim is_gone(main, shrunk, id)

  needed_is_counted(main, shrunk)

  prove every lone: Int { latest_in(shrunk.banks, lone, id) is none }
}
