// Why each change leaves every needed record as its chunk's newest.

part of history

pub proof fn same_records_thin(main: Bank, earlier: Bank) {
  require main.has_records_of(earlier)
  claim main.thins(earlier)
}

pub proof fn each_thins(banks: [Bank], earlier: [Bank]) {
  require each_is_thinned(banks, earlier)
  claim thins(banks, earlier)

  prove every table: Int {
    (every id: ChunkId { latest_in(banks, table, id) == latest_in(earlier, table, id) })
      and every record: Record {
        needed_in(banks, table, record) <= needed_in(earlier, table, record)
      }
  } by {
    if 0 <= table < earlier.size { unfold banks[table].thins(earlier[table]) }
  }
}

// `padded` is `earlier`, with any empty tables that were added before the record was.
pub proof fn last_extends(banks: [Bank], added: Record, padded: [Bank], earlier: [Bank]) {
  spec last = banks.size - 1

  require banks.size == padded.size, last >= 0, earlier.is_prefix_of(padded)
  require every at in earlier.size..padded.size { padded[at].tables.first()?.log.size() == 0 }
  require every at in 0..last { identical(banks[at], padded[at]) }
  require banks[last].tables.size == 1, banks[last].extends(added, padded[last])

  claim extends(banks, added, earlier)
}

pub proof fn thinning_keeps_bank_in_order(main: Bank, earlier: Bank) {
  require main.thins(earlier), is_in_order(earlier)
  claim is_in_order(main)
}

pub proof fn thinning_keeps_order(main: Bank, shrunk: Shrunk, old_main: Bank, old_shrunk: Shrunk) {
  require needs_only_newest(old_main, old_shrunk), shrunk.older_count == old_shrunk.older_count
  require main.has_records_of(old_main) or main.thins(old_main)
  require each_is_thinned(shrunk.banks, old_shrunk.banks)
  claim needs_only_newest(main, shrunk)
  claim every id: ChunkId {
    if is_gone(old_main, old_shrunk, id) { is_gone(main, shrunk, id) }
  }

  each_thins(shrunk.banks, old_shrunk.banks)
  thinning_keeps_bank_in_order(main, old_main)
  unfold thins(shrunk.banks, old_shrunk.banks)
  prove are_in_order(shrunk.banks)
}

// No table needs a record more often than the whole index does.
pub proof fn needed_is_counted(main: Bank, shrunk: Shrunk) {
  claim every record: Record {
    every table: Int { main.needed_in(table, record) <= main.copies(record) }
  }

  claim every record: Record {
    every table: Int {
      needed_in(shrunk.banks, table, record) <= bank.copies_in_banks(shrunk.banks, record)
    }
  }
}

pub proof fn writing_keeps_order(main: Bank, shrunk: Shrunk, old_main: Bank, added: Record) {
  require needs_only_newest(old_main, shrunk), needs_no_record_of(old_main, shrunk, added.id)
  require main.extends(added, old_main), shrunk.older_count < main.tables.size
  claim needs_only_newest(main, shrunk)

  needed_is_counted(old_main, shrunk)
  prove every record: Record {
    every table: Int {
      record.id != added.id
        or (old_main.needed_in(table, record) == 0 and needed_in(shrunk.banks, table, record) == 0)
    }
  }

  prove is_in_order(main)

  unfold are_interleaved(main, shrunk.banks, shrunk.older_count)
}

pub proof fn writing_shrunk_keeps_order(
  main: Bank,
  shrunk: Shrunk,
  old_shrunk: Shrunk,
  added: Record,
) {
  require needs_only_newest(main, old_shrunk), needs_no_record_of(main, old_shrunk, added.id)
  require extends(shrunk.banks, added, old_shrunk.banks),
    shrunk.older_count == old_shrunk.older_count
  require every table: Int {
    table < shrunk.older_count or main.latest_in(table, added.id) is none
  }

  claim needs_only_newest(main, shrunk)

  needed_is_counted(main, old_shrunk)
  prove every record: Record {
    every table: Int {
      record.id != added.id
        or (main.needed_in(table, record) == 0 and needed_in(old_shrunk.banks, table, record) == 0)
    }
  }

  unfold extends(shrunk.banks, added, old_shrunk.banks)
  prove are_in_order(shrunk.banks)

  unfold are_interleaved(main, shrunk.banks, shrunk.older_count)
}

// Some table needs each record that the index does.
pub proof fn counted_is_needed(main: Bank, shrunk: Shrunk, record: Record) {
  require are_lone_tables(shrunk.banks, main.hasher)
  claim if main.copies(record) > 0 {
    any table in 0..main.tables.size { main.needed_in(table, record) > 0 }
  }

  claim if bank.copies_in_banks(shrunk.banks, record) > 0 {
    any table in 0..shrunk.banks.size { needed_in(shrunk.banks, table, record) > 0 }
  }
}

// If the open table has a chunk that's needed, the needed record is there.
pub proof fn open_table_is_newest(main: Bank, shrunk: Shrunk, record: Record) {
  require are_lone_tables(shrunk.banks, main.hasher)
  require needs_only_newest(main, shrunk), shrunk.older_count < main.tables.size

  spec open = main.tables.size - 1

  claim if main.latest_in(open, record.id) is not none {
    bank.copies_in_banks(shrunk.banks, record) == 0
      and (main.copies(record) == 0
        or (main.latest_in(open, record.id) == record and main.needed_in(open, record) > 0))
  }

  counted_is_needed(main, shrunk, record)
}

proof fn two_are_counted(main: Bank, shrunk: Shrunk, record: Record, one: Int, other: Int) {
  require one != other
  claim main.needed_in(one, record) + main.needed_in(other, record) <= main.copies(record)
  claim needed_in(shrunk.banks, one, record) + needed_in(shrunk.banks, other, record)
    <= bank.copies_in_banks(shrunk.banks, record)
}

// No two tables need the same chunk, and no table needs two of its records.
proof fn only_one_needs(
  main: Bank,
  shrunk: Shrunk,
  record: Record,
  other: Record,
  one: Int,
  two: Int,
) {
  require needs_one_each(main, shrunk), record.id == other.id
  claim if main.needed_in(one, record) > 0 and main.needed_in(two, other) > 0 {
    one == two and record == other
  }

  claim if needed_in(shrunk.banks, one, record) > 0 and needed_in(shrunk.banks, two, other) > 0 {
    one == two and record == other
  }

  claim main.needed_in(one, record) == 0 or needed_in(shrunk.banks, two, other) == 0

  needed_is_counted(main, shrunk)
  if one != two { two_are_counted(main, shrunk, record, one, two) }
  unfold needs_one_each(main, shrunk)
}

pub proof fn merging_keeps_order(main: Bank, shrunk: Shrunk) {
  spec open = main.tables.size - 1

  require is_merged(main), needs_one_each(main, shrunk), shrunk.older_count == open
  require are_lone_tables(shrunk.banks, main.hasher), are_fresh(shrunk.banks)
  require every record: Record {
    if copies(main, shrunk, record) > 0 and main.latest_in(open, record.id) is not none {
      main.latest_in(open, record.id) == record and main.needed_in(open, record) > 0
    }
  }

  require every record: Record {
    main.needed_in(open, record) == 0 or main.latest_in(open, record.id) == record
  }

  claim needs_only_newest(main, shrunk)

  needed_is_counted(main, shrunk)
  prove is_in_order(main) by {
    prove every record: Record {
      every table: Int {
        every newer: Int {
          if table <= newer and main.needed_in(table, record) > 0 {
            main.latest_in(newer, record.id) == if newer == table { some(record) } else { none }
          }
        }
      }
    } by {
      if main.latest_in(newer, record.id) is some(other) {
        only_one_needs(main, shrunk, record, other, table, newer)
      }

      if 0 <= newer < open { bank.fresh_needs_latest(main.tables[newer], record) }
    }
  }

  prove are_in_order(shrunk.banks) by {
    prove every record: Record {
      every table: Int {
        every newer: Int {
          if needed_in(shrunk.banks, table, record) > 0 {
            latest_in(shrunk.banks, newer, record.id)
              == if newer == table { some(record) } else { none }
          }
        }
      }
    } by {
      if latest_in(shrunk.banks, newer, record.id) is some(other) {
        only_one_needs(main, shrunk, record, other, table, newer)
      }
    }
  }

  prove every record: Record {
    every table: Int {
      every lone: Int {
        main.needed_in(table, record) == 0 or latest_in(shrunk.banks, lone, record.id) is none
      }
    }
  } by {
    if latest_in(shrunk.banks, lone, record.id) is some(other) {
      only_one_needs(main, shrunk, record, other, table, lone)
    }
  }

  prove every record: Record {
    every lone: Int {
      needed_in(shrunk.banks, lone, record) == 0 or main.latest_in(open, record.id) is none
    }
  }
}

pub proof fn removing_keeps_order(main: Bank, earlier: Bank, stays: [Bool]) {
  require is_in_order(earlier),
    stays.size == earlier.tables.size,
    main.tables.size == staying(stays).size
  require every now, was in staying(stays) { identical(main.tables[now], earlier.tables[was]) }
  claim is_in_order(main)

  staying_is_sorted(stays)
  prove every record: Record {
    every table: Int {
      every newer: Int {
        if table <= newer and main.needed_in(table, record) > 0 {
          main.latest_in(newer, record.id) == if newer == table { some(record) } else { none }
        }
      }
    }
  } by {
    if 0 <= table <= newer < main.tables.size {
      pair_is_in_order(earlier, record, staying(stays)[table], staying(stays)[newer])
    }
  }
}

pub proof fn removing_keeps_logs(main: Bank, earlier: Bank, stays: [Bool]) {
  require stays.size == earlier.tables.size, main.tables.size == staying(stays).size
  require every now, was in staying(stays) { identical(main.tables[now], earlier.tables[was]) }
  claim every at, table in earlier.tables { not stays[at] or main.has_log(table.log) }

  staying_misses_none(stays)
}

proof fn staying_misses_none(stays: [Bool]) {
  claim every table in 0..stays.size { not stays[table] or staying(stays).has(table) }
}

pub proof fn pair_is_in_order(main: Bank, record: Record, table: Int, newer: Int) {
  require is_in_order(main)
  claim if table <= newer and main.needed_in(table, record) > 0 {
    main.latest_in(newer, record.id) == if newer == table { some(record) } else { none }
  }
}

proof fn staying_is_sorted(stays: [Bool]) {
  claim every newer in 0..staying(stays).size {
    every older in 0..newer { staying(stays)[older] < staying(stays)[newer] }
  }
}

// `kept` has the tables that stay, and any others have come just before the open one.
pub proof fn adopting_merges(main: Bank, kept: Bank) {
  require is_in_order(kept), main.tables.size >= kept.tables.size > 0
  require every at in 0..kept.tables.size - 1 { identical(main.tables[at], kept.tables[at]) }
  require every at in kept.tables.size - 1..main.tables.size - 1 { main.tables[at].is_fresh() }
  claim is_merged(main)

  prove every record: Record {
    every table: Int {
      every newer in 0..main.tables.size - 1 {
        if table <= newer
            and main.needed_in(table, record) > 0
            and not main.tables[newer].is_fresh() {
          main.latest_in(newer, record.id) == if newer == table { some(record) } else { none }
        }
      }
    }
  }
}
