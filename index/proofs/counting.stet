// How a change to a table changes the number of times that it needs each record.

part of bank

proof fn one_mark_changes(
  log: ChunkLog,
  before: SpecMap<u32, Bool>,
  after: SpecMap<u32, Bool>,
  changed: u32,
) {
  require every position: u32 {
    position == changed or (before.get(position) == false) == (after.get(position) == false)
  }

  claim every record: Record {
    needed_copies(log, after, record) - needed_copies(log, before, record)
      == if log.record_at(changed) == record {
        Int(after.get(changed) == false) - Int(before.get(changed) == false)
      } else {
        0
      }
  } by {
    chunk_log.each_position_once(log, changed)
    counts_differ_at(
      log.positions(),
      changed,
      position => before.get(position) == false and log.record_at(position) == record,
      position => after.get(position) == false and log.record_at(position) == record,
    )
  }
}

proof fn counts_differ_at(positions: [u32], changed: u32, f: fn(u32) -> Bool, g: fn(u32) -> Bool) {
  require every position in positions { position == changed or f(position) == g(position) }
  claim positions.count(f) - (if f(changed) { positions.count_of(changed) } else { 0 })
    == positions.count(g) - (if g(changed) { positions.count_of(changed) } else { 0 })
}

proof fn append_is_counted(before: Table, after: Table, added: Record) {
  require not before.log.is_full()

  spec at = before.log.position_for(added)

  require after.log.positions() == before.log.positions() + [at]
  require after.log.keeps_all_of(before.log), after.log.record_at(at) == added, after.needs(at)
  require every position: u32 {
    position == at or after.needs(position) == before.needs(position)
  }

  claim every record: Record {
    after.copies(record) == before.copies(record) + Int(record == added)
  } by {
    count_same(
      before.log.positions(),
      position => before.needs(position) and before.log.record_at(position) == record,
      position => after.needs(position) and after.log.record_at(position) == record,
    )
    unfold needed_copies(before.log, before.marks, record)
    unfold needed_copies(after.log, after.marks, record)
  }
}

pub proof fn thinning_keeps_chunks(table: Table, needed: BitSet) {
  require table.is_thinned_to(needed)
  claim every record: Record {
    keeps_chunk(record, table.copies(record), picked_copies(table.log, needed, record))
  } by {
    unfold needed_copies(table.log, table.marks, record)
    if record.location is none {
      prove picked_copies(table.log, needed, record) <= table.copies(record)
    } else {
      prove picked_copies(table.log, needed, record) == table.copies(record)
    }
  }
}

proof fn picks_are_needs(table: Table, needed: BitSet) {
  require every position: u32 { needed.has(position) == table.needs(position) }
  claim every record: Record {
    table.copies(record) == picked_copies(table.log, needed, record)
  }
}

// An entry that isn't retired counts for its record, and a retired one in the last table is listed.
pub proof fn entry_is_counted(bank: Bank, slot: Slot) {
  claim if bank.entry_in(slot) is some(entry) and bank.record_in(slot) is some(record) {
    if entry.is_retired {
      slot.table() != bank.last_table() or bank.retired_in_last(entry.position) == record
    } else {
      bank.copies(record) > 0
    }
  }

  slot_is_marked(bank, slot)
  if bank.entry_in(slot) is some(entry)
      and bank.record_in(slot) is some(record)
      and not entry.is_retired {
    spec table = bank.tables[slot.table()]
    chunk_log.each_position_once(table.log, entry.position)
    unfold needed_copies(table.log, table.marks, record)
    prove table.copies(record) > 0
  }
}

pub proof fn no_entry_no_copies(bank: Bank, id: ChunkId) {
  require bank.needs_none_of(id)
  claim every record: Record { record.id != id or bank.copies(record) == 0 } by {
    prove every table in bank.tables { table.copies(record) == 0 } by {
      unfold needed_copies(table.log, table.marks, record)
    }
  }
}

pub proof fn untouched_is_picked(table: Table, needed: BitSet, record: Record) {
  require every position: u32 {
    table.log.record_at(position) != record or needed.has(position) == table.needs(position)
  }

  claim picked_copies(table.log, needed, record) == table.copies(record)

  unfold needed_copies(table.log, table.marks, record)
}
