// The tables that are kept apart from the full-sized ones, each in a bank of its own.

import ./bank { Bank, copies_in_banks }
import ./chunk_log { Record }
import ./id_hash { IdHasher }

// The tables that the last merge made smaller than the rest, and which so can't share their rows.
// They're all sparse. There's at most one, unless an insertion failed.
pub data Shrunk {
  banks: List<Bank> = [],

  // How many of the full-sized tables are older than these.
  older_count: Int = 0,
}

pub fn Shrunk.has_needless_records(self) -> Bool {
  @banks.any(bank => bank.tables[0].has_needless_records())
}

// How many times the whole index needs this record.
pub spec fn copies(main: Bank, shrunk: Shrunk, record: Record) -> Int {
  main.copies(record) + copies_in_banks(shrunk.banks, record)
}

pub spec fn are_lone_tables(banks: [Bank], hasher: IdHasher) -> Bool {
  every bank in banks {
    bank.tables.size == 1 and bank.hasher == hasher and bank.counts_its_needs()
  }
}

// The open table has no chunk that one of these needs.
pub spec fn are_older_than_open(banks: [Bank], main: Bank) -> Bool {
  every record: Record {
    copies_in_banks(banks, record) == 0 or main.latest_in(main.tables.size - 1, record.id) is none
  }
}
