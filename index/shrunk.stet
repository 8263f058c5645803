// The tables that are kept apart from the full-sized ones, each in a bank of its own.

import ./bank { Bank, copies_in_banks }
import ./chunk_log { Record }
import ./id_hash { IdHasher }

// The tables that the last merge made smaller than the rest, and which so can't share their rows.
// They're all sparse. There's at most one, unless an insertion failed.
pub data Shrunk {
  banks: List<Bank> = [],

  // How many of the full-sized tables are older than these.
  older_count: Int = 0,
}

pub fn Shrunk.has_needless_records(self) -> Bool {
  @banks.any(bank => bank.tables[0].has_needless_records())
}

// Joins an item for each full-sized table to one for each shrunk table, from the oldest table to
// the newest. `is_left_out` says which of the sealed full-sized tables have no item, if any.
pub fn Shrunk.join_by_age<T: Owned>(
  self,
  take full_sized: List<T>,
  take shrunk: List<T>,
  is_left_out: [Bool] = [],
) -> List<T> {
  var items = full_sized
  left_out_count = is_left_out.first_items(@older_count).count(each => each)
  newer = items.split_off(@older_count - left_out_count)
  items.append(shrunk)
  items.append(newer)
  items
}

// How many times the whole index needs this record.
pub spec fn copies(main: Bank, shrunk: Shrunk, record: Record) -> Int {
  main.copies(record) + copies_in_banks(shrunk.banks, record)
}

pub spec fn are_lone_tables(banks: [Bank], hasher: IdHasher) -> Bool {
  every bank in banks {
    bank.tables.size == 1 and bank.hasher == hasher and bank.counts_its_needs()
  }
}

// The open table has no chunk that one of these needs.
pub spec fn are_older_than_open(banks: [Bank], main: Bank) -> Bool {
  every record: Record {
    copies_in_banks(banks, record) == 0 or main.latest_in(main.tables.size - 1, record.id) is none
  }
}
