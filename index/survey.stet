// Decides which of the full-sized tables a merge takes.

import bitset { BitSet }
import ./bank { Bank, keeps_chunk, leaving, picked_copies }
import ./chunk_log { ChunkId, ReadMeter, Record }
import ./history { deletion_of, is_in_order, shows }
import ./id_hash { IdHasher }
import ./merge { keeps_open_table }
import ./shrunk { Shrunk }
import ./sparseness { are_crowded, is_sparse, still_needed }

// Which of the full-sized tables stay, and the needed positions of each that doesn't.
pub data Survey { stays: List<Bool> = [], needed: List<BitSet> = [], drops_records: Bool = false }

// Which of the sealed full-sized tables a merge takes.
pub type Choice = all_sparse | only(List<Int>)

// Returns up to `limit` of the tables that `:all_sparse` would take, from the most stale locations
// down. It mustn't retire any deletion, since the table whose record that hides may not be chosen.
pub fn choose_stalest(
  main: Bank,
  shrunk: Shrunk,
  limit: Int,
  hasher: IdHasher,
  edit meter: ReadMeter,
) -> List<Int> {
  proved require is_in_order(main) and main.hasher == hasher

  var ranked = List.filled_by(main.last_table(), table => table)
  ranked.sort_by(table => (-main.tables[table].stale_count(), table))

  is_crowded = are_crowded(main, shrunk)
  var chosen = List<Int>(), would_stay = List<Bool>()
  for table in ranked {
    if chosen.size >= limit { break }

    // Whether a table is sparse depends on which of the older ones stay.
    while would_stay.size <= table {
      would_stay.push(not would_be_sparse(main, shrunk, would_stay, is_crowded, hasher, edit meter))
    }

    if not would_stay[table] { chosen.push(table) }
  }

  chosen
}

// Judges the table that comes after those in `stays`, and reads its deletions only if they decide.
fn would_be_sparse(
  main: Bank,
  shrunk: Shrunk,
  stays: [Bool],
  is_crowded: Bool,
  hasher: IdHasher,
  edit meter: ReadMeter,
) -> Bool {
  proved require is_in_order(main) and main.hasher == hasher

  at = stays.size
  table = main.tables[at]
  if is_sparse(table, table.needed_count(), is_crowded) { return true }
  if not is_sparse(table, table.chunk_count, is_crowded) { return false }

  is_in_doubt = table.may_have_needless_deletions
    or stays.has(false)
    or (at >= shrunk.older_count and shrunk.has_needless_records())
  is_in_doubt
    and is_sparse(table, still_needed(main, stays, true, hasher, edit meter).count(), is_crowded)
}

// Goes from the oldest table on, since dropping one's records can free a newer one's deletions.
pub fn survey_tables(
  edit main: Bank,
  shrunk: Shrunk,
  choice: Choice,
  hasher: IdHasher,
  edit meter: ReadMeter,
) -> Survey {
  proved require main.tables.size > 0 and is_in_order(main) and main.hasher == hasher
  claim is_in_order(main) and main.has_same_logs(old main)
  claim every id: ChunkId {
    if shows(old main, result.stays, id) {
      main.copies(deletion_of(id)) == (old main).copies(deletion_of(id))
        and result.keeps(deletion_of(id), main)
    }
  }

  claim keeps_open_table(main, old main) and result.is_of(main)
  claim result.stays.size == main.tables.size and result.stays.last() == true
  claim result.follows(choice)
  claim every record: Record {
    keeps_chunk(record, (old main).copies(record), main.copies(record))
  }

  is_crowded = are_crowded(main, shrunk)
  var survey = Survey {}
  for table in 0..main.tables.size {
    invariant keeps_open_table(main, old main) and main.tables.size == (old main).tables.size
    invariant is_in_order(main) and main.has_same_logs(old main)
    invariant every id: ChunkId {
      if shows(old main, survey.stays, id) {
        main.copies(deletion_of(id)) == (old main).copies(deletion_of(id))
          and survey.keeps(deletion_of(id), main)
      }
    }

    invariant survey.is_of(main) and survey.stays.size == table and survey.follows(choice)
    invariant table < main.tables.size or survey.stays.last() == true
    invariant every record: Record {
      keeps_chunk(record, (old main).copies(record), main.copies(record))
    }

    if table == shrunk.older_count and shrunk.has_needless_records() { survey.drops_records = true }

    spec before = main
    if survey.drops_records { main.doubt_deletions(table) }
    proof history.same_records_thin(main, before)
    proof history.thinning_keeps_bank_in_order(main, before)
    prove every id: ChunkId {
      shows(main, survey.stays, id) == shows(old main, survey.stays, id)
    }

    if table < main.last_table()
        and needed_if_taken(edit main, survey.stays, choice, is_crowded, hasher, edit meter)
          is some(needed) {
      if needed.count() < main.tables[table].log.size() { survey.drops_records = true }
      survey.needed.push(needed)
      survey.stays.push(false)
    } else {
      survey.stays.push(true)
    }
  }

  survey
}

// Returns the needed positions of the table that comes after those in `stays`, if it goes.
fn needed_if_taken(
  edit main: Bank,
  stays: [Bool],
  choice: Choice,
  is_crowded: Bool,
  hasher: IdHasher,
  edit meter: ReadMeter,
) -> BitSet? {
  proved require is_in_order(main) and main.hasher == hasher

  :only(chosen) =
    choice else return needed_if_sparse(edit main, stays, is_crowded, hasher, edit meter)

  // It goes even if it isn't sparse after all, as when the limit keeps what its deletions hide.
  if chosen.has(stays.size) {
    is_in_doubt = main.tables[stays.size].may_have_needless_deletions
    return still_needed(main, stays, is_in_doubt, hasher, edit meter)
  }

  // Once every table is dense, their deletions are settled, so that later merges needn't read them.
  if chosen.is_empty() {
    _ = needed_if_sparse(edit main, stays, is_crowded, hasher, edit meter)
  }

  none
}

// Judges the table that comes after those in `stays`, and returns its needed positions if it's
// sparse.
fn needed_if_sparse(
  edit main: Bank,
  stays: [Bool],
  is_crowded: Bool,
  hasher: IdHasher,
  edit meter: ReadMeter,
) -> BitSet? {
  proved require is_in_order(main) and main.hasher == hasher
  claim main.has_same_logs(old main) and is_in_order(main)
  claim every id: ChunkId {
    if shows(old main, stays, id) {
      main.copies(deletion_of(id)) == (old main).copies(deletion_of(id))
        and if result is some(needed) {
          picked_copies(main.tables[stays.size].log, needed, deletion_of(id))
            == main.tables[stays.size].copies(deletion_of(id))
        }
    }
  }

  claim every at, table in old main.tables { at == stays.size or identical(main.tables[at], table) }
  claim if result is some(needed) { main.tables[stays.size].is_thinned_to(needed) }
  claim every record: Record {
    keeps_chunk(record, (old main).copies(record), main.copies(record))
  }

  at = stays.size
  table = main.tables[at]

  // Its deletions are only worth a read if dropping enough of them would make it sparse.
  is_in_doubt = table.may_have_needless_deletions
  least_needed = if is_in_doubt { table.chunk_count } else { table.needed_count() }
  if not is_sparse(table, least_needed, is_crowded) { return none }

  needed = still_needed(main, stays, is_in_doubt, hasher, edit meter)
  if is_sparse(table, needed.count(), is_crowded) { return needed }
  main.settle_deletions(at, needed)
  none
}

pub spec fn Survey.follows(self, choice: Choice) -> Bool {
  :only(chosen) = choice else return true
  every table, stays in @stays { stays or chosen.has(table) }
}

// It has each leaving table's needed positions, but for some deletions.
pub spec fn Survey.is_of(self, main: Bank) -> Bool {
  @needed.size == leaving(@stays).size and every at, table in leaving(@stays) {
    table < main.tables.size and main.tables[table].is_thinned_to(@needed[at])
  }
}

// The tables that leave take with them every copy of this record that they need.
pub spec fn Survey.keeps(self, record: Record, main: Bank) -> Bool {
  every at, table in leaving(@stays) {
    if @needed.get(at) is some(needed) and main.tables.get(table) is some(leaver) {
      picked_copies(leaver.log, needed, record) == leaver.copies(record)
    }
  }
}
