// The order of the tables by age, and what it takes for their logs alone to give the right answers.
// It's all for proofs.
//
// The shrunk tables come after the first `older_count` of the full-sized ones, and before the rest.

part proofs/order, proofs/hiding, proofs/replay

import bitset { BitSet }
import ./bank { Bank, Table, picked_copies }
import ./chunk_log { ChunkId, ChunkLog, Location, Record, last_of }
import ./rows { staying }
import ./shrunk { Shrunk, are_lone_tables, copies }

// The chunks that are left after going through these records in order.
pub spec fn replay(records: [Record]) -> SpecMap<ChunkId, Location> {
  replay_onto(SpecMap<ChunkId, Location>(), records)
}

pub spec fn replay_onto(
  chunks: SpecMap<ChunkId, Location>,
  records: [Record],
) -> SpecMap<ChunkId, Location> {
  last = records.last() else return chunks
  replayed(replay_onto(chunks, records[..records.size - 1]), last)
}

pub spec fn replayed(
  chunks: SpecMap<ChunkId, Location>,
  record: Record,
) -> SpecMap<ChunkId, Location> {
  if record.location is some(location) {
    chunks.with_entry(record.id, location)
  } else {
    chunks.without(record.id)
  }
}

// Every record in every log, from the oldest to the newest.
pub spec fn all_records(main: Bank, shrunk: Shrunk) -> [Record] {
  require 0 <= shrunk.older_count <= main.tables.size

  records_of(main.tables[..shrunk.older_count])
    + records_of(tables_of(shrunk.banks))
    + records_of(main.tables[shrunk.older_count..])
}

spec fn records_of(tables: [Table]) -> [Record] {
  last = tables.last() else return []
  records_of(tables[..tables.size - 1]) + last.log.contents()
}

spec fn tables_of(banks: [Bank]) -> [Table] {
  claim if every lone in banks { lone.tables.size == 1 } {
    result.size == banks.size and every at, lone in banks { identical(result[at], lone.tables[0]) }
  }

  last = banks.last() else return []
  tables_of(banks[..banks.size - 1]) + last.tables
}

pub spec fn latest_in(banks: [Bank], table: Int, id: ChunkId) -> Record? {
  (try banks.get(table)).latest_in(0, id)
}

pub spec fn needed_in(banks: [Bank], table: Int, record: Record) -> Int {
  claim result >= 0

  if banks.get(table) is some(lone) { lone.needed_in(0, record) } else { 0 }
}

// A record that's needed is its chunk's newest in any log.
pub spec fn needs_only_newest(main: Bank, shrunk: Shrunk) -> Bool {
  is_in_order(main)
    and are_in_order(shrunk.banks)
    and are_interleaved(main, shrunk.banks, shrunk.older_count)
}

pub spec fn is_in_order(main: Bank) -> Bool {
  opaque

  every record: Record {
    every table: Int {
      if main.needed_in(table, record) > 0 {
        main.latest_in(table, record.id) == record
          and every newer: Int { newer <= table or main.latest_in(newer, record.id) is none }
      }
    }
  }
}

spec fn are_in_order(banks: [Bank]) -> Bool {
  opaque

  every record: Record {
    every table: Int {
      if needed_in(banks, table, record) > 0 {
        latest_in(banks, table, record.id) == record
          and every newer: Int { newer <= table or latest_in(banks, newer, record.id) is none }
      }
    }
  }
}

spec fn are_interleaved(main: Bank, banks: [Bank], older_count: Int) -> Bool {
  opaque

  (every record: Record {
    every table: Int {
      if table < older_count and main.needed_in(table, record) > 0 {
        every lone: Int { latest_in(banks, lone, record.id) is none }
      }
    }
  })
    and every record: Record {
      every lone: Int {
        if needed_in(banks, lone, record) > 0 {
          every table: Int {
            table < older_count or main.latest_in(table, record.id) is none
          }
        }
      }
    }
}

pub spec fn deletion_of(id: ChunkId) -> Record { Record { id, location: none } }

pub spec fn locates(main: Bank, table: Int, id: ChunkId) -> Bool {
  main.latest_in(table, id)?.location is not none
}

// The chunk needs no deletion. No full-sized table gives it a location, and if a shrunk table does,
// a newer table has a deletion that no merge will drop before that one.
pub spec fn is_gone(main: Bank, shrunk: Shrunk, id: ChunkId) -> Bool {
  opaque

  (every table: Int { not locates(main, table, id) })
    and ((every lone: Int { latest_in(shrunk.banks, lone, id)?.location is none })
      or any table: Int {
        table >= shrunk.older_count and main.latest_in(table, id) is not none
      })
}

// A table that a merge may keep gives the chunk a location. `stays` covers those judged so far.
pub spec fn shows(main: Bank, stays: [Bool], id: ChunkId) -> Bool {
  any table in 0..main.tables.size { stays.get(table) != false and locates(main, table, id) }
}

// No table that stays has the chunk whose record is at this position.
pub spec fn hides_nothing(log: ChunkLog, position: u32, main: Bank, stays: [Bool]) -> Bool {
  log.record_at(position) is some(record) and every table in 0..stays.size {
    not stays[table] or main.latest_in(table, record.id) is none
  }
}

// These two say of a list of lone tables what `Bank.thins` and `Bank.extends` say of a bank.
pub spec fn thins(banks: [Bank], earlier: [Bank]) -> Bool {
  opaque

  (every table: Int {
    every id: ChunkId { latest_in(banks, table, id) == latest_in(earlier, table, id) }
  })
    and every table: Int {
      every record: Record {
        needed_in(banks, table, record) <= needed_in(earlier, table, record)
      }
    }
}

pub spec fn extends(banks: [Bank], added: Record, earlier: [Bank]) -> Bool {
  opaque

  last = banks.size - 1
  (every table: Int {
    every id: ChunkId {
      latest_in(banks, table, id)
        == if table == last and id == added.id {
          some(added)
        } else {
          latest_in(earlier, table, id)
        }
    }
  })
    and every table: Int {
      every record: Record {
        needed_in(banks, table, record)
          == needed_in(earlier, table, record) + Int(table == last and record == added)
      }
    }
}

pub spec fn needs_no_record_of(main: Bank, shrunk: Shrunk, id: ChunkId) -> Bool {
  every record: Record { record.id != id or copies(main, shrunk, record) == 0 }
}

// What a merge leaves, apart from its open table: tables that kept their order, and fresh ones.
pub spec fn is_merged(main: Bank) -> Bool {
  opaque

  every record: Record {
    every table: Int {
      every newer in 0..main.tables.size - 1 {
        if table <= newer
            and main.needed_in(table, record) > 0
            and not main.tables[newer].is_fresh() {
          main.latest_in(newer, record.id) == if newer == table { some(record) } else { none }
        }
      }
    }
  }
}

pub spec fn are_fresh(banks: [Bank]) -> Bool {
  every lone in banks { lone.tables.first()?.needless_count() == 0 }
}

// No chunk has two records that are needed.
pub spec fn needs_one_each(main: Bank, shrunk: Shrunk) -> Bool {
  opaque

  every record: Record {
    copies(main, shrunk, record) <= 1 and every other: Record {
      other.id != record.id
        or other == record
        or copies(main, shrunk, record) == 0
        or copies(main, shrunk, other) == 0
    }
  }
}

// Each bank has its records, and needs no more of them. Any that's new is empty.
pub spec fn each_is_thinned(banks: [Bank], earlier: [Bank]) -> Bool {
  banks.size >= earlier.size and every at, lone in banks {
    if earlier.get(at) is some(was) {
      lone.has_records_of(was) or lone.thins(was)
    } else {
      lone.tables.first()?.log.size() == 0
    }
  }
}
