// Why each change to a table leaves its cells agreeing with its log.

part of bank

proof fn empty_table_is_indexed(
  table: Table,
  cells: [Cell],
  row_count: RowCount,
  hasher: IdHasher,
) {
  require table.is_empty(), every cell in cells { cell.tag == 0 }
  claim table.is_indexed_by(cells, row_count, hasher)
}

proof fn cell_is_marked(
  table: Table,
  cells: [Cell],
  row_count: RowCount,
  hasher: IdHasher,
  index: Int,
) {
  require table.is_indexed_by(cells, row_count, hasher), 0 <= index < cells.size
  claim if cuckoo.item_of(cells[index], index / 4, row_count) is some(item) {
    table.marks.get(item.entry.position) == item.entry.is_retired
      and table.log.record_at(item.entry.position) is some(record)
      and item == probe_for(hasher.hash(record.id), row_count).item(item.entry)
  }

  cuckoo.cell_is_counted(cells, row_count, index)
}

pub proof fn slot_is_marked(bank: Bank, slot: Slot) {
  claim if item_in(bank.rows, slot) is some(item) {
    bank.tables[slot.table()].marks.get(item.entry.position) == item.entry.is_retired
      and bank.record_in(slot) is some(record)
      and item == bank.probe_of(record.id).item(item.entry)
  }

  if bank.rows.owns(slot) {
    cell_is_marked(
      bank.tables[slot.table()],
      bank.rows.cells(slot.table()),
      bank.rows.count,
      bank.hasher,
      bank.rows.index_of(slot),
    )
  }
}

proof fn append_is_indexed(
  bank: Bank,
  after: Table,
  cells: [Cell],
  record: Record,
  existing: Slot?,
) {
  require bank.tables.size > 0

  spec last = bank.tables.size - 1
  spec before = bank.tables[last]
  spec replaced = if existing is some(slot) { item_in(bank.rows, slot) } else { none }

  require not before.log.is_full()
  require if existing is some(slot) { slot.table() == last }

  spec entry = Entry { position: before.log.position_for(record), is_retired: false }

  require after.log.keeps_all_of(before.log), after.log.record_at(entry.position) == record
  require after.marks
    == (if replaced is some(item) {
      before.marks.without(item.entry.position)
    } else {
      before.marks
    }).with_entry(entry.position, false)

  require every item: Item {
    copies_in(cells, bank.rows.count, item)
      == cuckoo.copies(bank.rows, last, item)
        - Int(replaced == item)
        + Int(item == bank.probe_of(record.id).item(entry))
  }

  claim after.is_indexed_by(cells, bank.rows.count, bank.hasher)

  if existing is some(slot) { slot_is_marked(bank, slot) }
  prove before.is_indexed_by(bank.rows.cells(last), bank.rows.count, bank.hasher)
  unfold indexes(bank.rows.cells(last), bank.rows.count, bank.hasher, before.log, before.marks)
  prove every position: u32 {
    if before.marks.has(position) {
      after.log.record_at(position) == before.log.record_at(position)
    }
  }

  unfold indexes(cells, bank.rows.count, bank.hasher, after.log, after.marks)
}

proof fn retiring_is_indexed(bank: Bank, after: Table, cells: [Cell], slot: Slot) {
  require item_in(bank.rows, slot) is not none

  spec before = bank.tables[slot.table()]
  spec was = item_in(bank.rows, slot) else never
  spec now = Item { ..was, entry: Entry { ..was.entry, is_retired: true } }

  require identical(after.log, before.log),
    after.marks == before.marks.with_entry(was.entry.position, true)
  require every item: Item {
    copies_in(cells, bank.rows.count, item)
      == cuckoo.copies(bank.rows, slot.table(), item) - Int(item == was) + Int(item == now)
  }

  claim after.is_indexed_by(cells, bank.rows.count, bank.hasher)

  slot_is_marked(bank, slot)
  prove before.is_indexed_by(bank.rows.cells(slot.table()), bank.rows.count, bank.hasher)
  unfold indexes(cells, bank.rows.count, bank.hasher, after.log, after.marks)
}

// The same positions are marked, and those that aren't `needed` are retired.
spec fn marks_of(marks: SpecMap<u32, Bool>, needed: BitSet) -> SpecMap<u32, Bool> {
  opaque

  claim every position: u32 {
    result.get(position) == if marks.has(position) { some(not needed.has(position)) } else { none }
  }

  var settled = SpecMap<u32, Bool>()
  for at, key in marks.keys() {
    invariant every position: u32 {
      settled.get(position)
        == if marks.keys()[..at].has(position) { some(not needed.has(position)) } else { none }
    }

    settled = settled.with_entry(key, not needed.has(key))
  }

  settled
}

proof fn settling_is_indexed(
  before: Table,
  earlier: [Cell],
  after: Table,
  cells: [Cell],
  row_count: RowCount,
  hasher: IdHasher,
  needed: BitSet,
) {
  require before.is_indexed_by(earlier, row_count, hasher), identical(after.log, before.log)
  require after.marks == marks_of(before.marks, needed)
  require cells.size == earlier.size,
    every index, cell in earlier { cells[index] == cell.retired_unless(needed) }
  claim after.is_indexed_by(cells, row_count, hasher)

  prove every item: Item {
    copies_in(cells, row_count, item)
      == if item.entry.is_retired == needed.has(item.entry.position) {
        0
      } else {
        copies_in(earlier, row_count, item.flagged(false))
          + copies_in(earlier, row_count, item.flagged(true))
      }
  }
}

// Each of a chunk's marked records has an entry where the chunk's probe leads.
proof fn marks_have_entries(bank: Bank, id: ChunkId) {
  claim every at, table in bank.tables {
    every position: u32 {
      if table.marks.get(position) is some(is_retired) and table.log.record_at(position)?.id == id {
        cuckoo.copies(bank.rows, at, bank.probe_of(id).item(Entry { position, is_retired })) == 1
      }
    }
  } by {
    unfold indexes(bank.rows.cells(at), bank.rows.count, bank.hasher, table.log, table.marks)
  }
}

proof fn needs_are_in_cells(table: Table, cells: [Cell], row_count: RowCount, hasher: IdHasher) {
  require table.is_indexed_by(cells, row_count, hasher), cells.size == 4 * row_count
  claim every position: u32 {
    rows.needs_among(cells, cells.size, position) == table.needs(position)
  } by {
    if table.needs(position) {
      unfold indexes(cells, row_count, hasher, table.log, table.marks)
      spec record = table.log.record_at(position) else never
      spec item =
        probe_for(hasher.hash(record.id), row_count).item(Entry { position, is_retired: false })
      prove cells[cuckoo.index_with(cells, row_count, item)].entry == item.entry
    } else {
      prove every index, cell in cells {
        cell.tag == 0 or cell.entry != Entry { position, is_retired: false }
      } by {
        cell_is_marked(table, cells, row_count, hasher, index)
      }
    }
  }
}
