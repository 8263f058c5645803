// How a change to a table affects each chunk's latest record there.

part of bank

proof fn append_is_marked(before: Table, after: Table, added: Record) {
  require not before.log.is_full(), marks_each_latest(before.log, before.marks)

  spec at = before.log.position_for(added)

  require every id: ChunkId {
    after.log.latest_position(id)
      == if id == added.id { some(at) } else { before.log.latest_position(id) }
  }

  require after.marks.has(at)
  require every position: u32 {
    after.marks.has(position)
      or not before.marks.has(position)
      or before.log.record_at(position)?.id == added.id
  }

  claim marks_each_latest(after.log, after.marks)
}

proof fn append_stays_fresh(before: Table, after: Table, added: Record) {
  require every id: ChunkId {
    after.log.latest(id) == if id == added.id { some(added) } else { before.log.latest(id) }
  }

  require every record: Record {
    after.copies(record) == before.copies(record) + Int(record == added)
  }

  claim if before.is_fresh() { after.is_fresh() }
}

pub proof fn fresh_needs_latest(table: Table, record: Record) {
  claim if table.is_fresh() {
    if table.log.latest(record.id) is some(latest) {
      table.copies(latest) > 0
    } else {
      table.copies(record) == 0
    }
  }
}

// A log has no record of a chunk that has no entry.
pub proof fn no_entry_no_record(bank: Bank, id: ChunkId) {
  claim every table in bank.tables {
    if table.lacks(id, is_retired: false) and table.lacks(id, is_retired: true) {
      table.log.latest(id) is none
    }
  }
}
