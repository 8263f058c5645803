// Decides which of the full-sized tables a merge takes.

import bitset { BitSet }
import ./bank { Bank, keeps_chunk, leaving, picked_copies }
import ./chunk_log { ChunkId, ReadMeter, Record }
import ./history { deletion_of, is_in_order, shows }
import ./id_hash { IdHasher }
import ./merge { keeps_open_table }
import ./shrunk { Shrunk }
import ./sparseness { Verdict, are_crowded, are_deletions_in_doubt, is_enough, judge, still_needed }

// Which of the full-sized tables stay, and the needed positions of each that doesn't.
// `drops_records` says whether one of those has a record that it doesn't need.
pub data Survey { stays: List<Bool> = [], needed: List<BitSet> = [], drops_records: Bool = false }

// Which of the sealed full-sized tables a merge takes.
pub type Choice = all_sparse | only(List<Int>)

// What a merge does with one table, along with the positions that the table still needs. A settled
// one stays, but its needless deletions are retired, so that later merges needn't read them again.
type Fate = taken(BitSet) | settled(BitSet) | untouched

// Returns up to `limit` of the tables that `:all_sparse` would take, from the most stale locations
// down. It mustn't retire any deletion, since the table whose record that hides may not be chosen.
pub fn choose_stalest(
  main: Bank,
  shrunk: Shrunk,
  limit: Int,
  hasher: IdHasher,
  edit meter: ReadMeter,
) -> List<Int> {
  proved require is_in_order(main) and main.hasher == hasher

  var ranked = List.filled_by(main.last_table(), table => table)
  ranked.sort_by(table => (-main.tables[table].stale_count(), table))

  is_crowded = are_crowded(main, shrunk)
  var chosen = List<Int>(), would_stay = List<Bool>(), is_any_sparse = false
  for table in ranked {
    if chosen.size >= limit { break }

    // Whether a table is sparse depends on which of the older ones stay.
    while would_stay.size <= table {
      // This doesn't work out what each sparse table needs, so it supposes that they all drop
      // records. If none does, that costs some reads, and changes no verdict.
      is_in_doubt = are_deletions_in_doubt(main, shrunk, would_stay.size, is_any_sparse)
      verdict = judge(main, would_stay, is_in_doubt, is_crowded, hasher, edit meter)
      would_stay.push(not verdict.is_sparse)
      if verdict.is_sparse { is_any_sparse = true }
    }

    if not would_stay[table] { chosen.push(table) }
  }

  chosen
}

// Goes from the oldest table on, since dropping one's records can free a newer one's deletions.
pub fn survey_tables(
  edit main: Bank,
  shrunk: Shrunk,
  choice: Choice,
  hasher: IdHasher,
  edit meter: ReadMeter,
) -> Survey {
  proved require main.tables.size > 0 and is_in_order(main) and main.hasher == hasher
  claim is_in_order(main) and main.has_same_logs(old main)
  claim every id: ChunkId {
    if shows(old main, result.stays, id) {
      main.copies(deletion_of(id)) == (old main).copies(deletion_of(id))
        and result.keeps(deletion_of(id), main)
    }
  }

  claim keeps_open_table(main, old main) and result.is_of(main)
  claim result.stays.size == main.tables.size and result.stays.last() == true
  claim result.follows(choice)
  claim every record: Record {
    keeps_chunk(record, (old main).copies(record), main.copies(record))
  }

  is_crowded = are_crowded(main, shrunk)
  var survey = Survey {}
  for table in 0..main.tables.size {
    invariant keeps_open_table(main, old main) and main.tables.size == (old main).tables.size
    invariant is_in_order(main) and main.has_same_logs(old main)
    invariant every id: ChunkId {
      if shows(old main, survey.stays, id) {
        main.copies(deletion_of(id)) == (old main).copies(deletion_of(id))
          and survey.keeps(deletion_of(id), main)
      }
    }

    invariant survey.is_of(main) and survey.stays.size == table and survey.follows(choice)
    invariant table < main.tables.size or survey.stays.last() == true
    invariant every record: Record {
      keeps_chunk(record, (old main).copies(record), main.copies(record))
    }

    spec before = main
    if are_deletions_in_doubt(main, shrunk, table, survey.drops_records) {
      main.doubt_deletions(table)
    }

    proof history.same_records_thin(main, before)
    proof history.thinning_keeps_bank_in_order(main, before)
    prove every id: ChunkId {
      shows(main, survey.stays, id) == shows(old main, survey.stays, id)
    }

    fate = fate_of_next(main, survey.stays, choice, is_crowded, hasher, edit meter)
    if fate is :settled(needed) { settle_next(edit main, survey.stays, needed) }
    survey.stays.push(fate is not :taken(_))
    if take fate is :taken(needed) {
      if needed.count() < main.tables[table].log.size() { survey.drops_records = true }
      survey.needed.push(needed)
    }
  }

  survey
}

// Decides about the table that comes after those in `stays`.
fn fate_of_next(
  main: Bank,
  stays: [Bool],
  choice: Choice,
  is_crowded: Bool,
  hasher: IdHasher,
  edit meter: ReadMeter,
) -> Fate {
  proved require is_in_order(main) and main.hasher == hasher
  claim if result is :taken(needed) | :settled(needed) { is_enough(needed, main, stays) }

  table = stays.size
  if table == main.last_table() { return :untouched }
  is_in_doubt = main.tables[table].may_have_needless_deletions

  // A chosen table goes even if it isn't sparse after all, as when the limit keeps what its
  // deletions hide.
  if choice is :only(chosen) and not chosen.is_empty() {
    if not chosen.has(table) { return :untouched }
    return :taken(still_needed(main, stays, is_in_doubt, hasher, edit meter))
  }

  // A limited merge that found every table dense comes here too, just to settle their deletions.
  Verdict { is_sparse, checked } = judge(main, stays, is_in_doubt, is_crowded, hasher, edit meter)
  if is_sparse and choice is :all_sparse {
    return :taken(checked else still_needed(main, stays, is_in_doubt, hasher, edit meter))
  }

  :settled(checked else return :untouched)
}

// Retires the needless deletions of the table that comes after those in `stays`.
fn settle_next(edit main: Bank, stays: [Bool], needed: BitSet) {
  proved require is_in_order(main) and is_enough(needed, main, stays)
  claim main.has_same_logs(old main) and is_in_order(main)
  claim every id: ChunkId {
    if shows(old main, stays, id) {
      main.copies(deletion_of(id)) == (old main).copies(deletion_of(id))
    }
  }

  claim every at, table in old main.tables { at == stays.size or identical(main.tables[at], table) }
  claim every record: Record {
    keeps_chunk(record, (old main).copies(record), main.copies(record))
  }

  main.settle_deletions(stays.size, needed)
}

pub spec fn Survey.follows(self, choice: Choice) -> Bool {
  :only(chosen) = choice else return true
  every table, stays in @stays { stays or chosen.has(table) }
}

// It has each leaving table's needed positions, but for some deletions.
pub spec fn Survey.is_of(self, main: Bank) -> Bool {
  @needed.size == leaving(@stays).size and every at, table in leaving(@stays) {
    table < main.tables.size and main.tables[table].is_thinned_to(@needed[at])
  }
}

// The tables that leave take with them every copy of this record that they need.
pub spec fn Survey.keeps(self, record: Record, main: Bank) -> Bool {
  every at, table in leaving(@stays) {
    if @needed.get(at) is some(needed) and main.tables.get(table) is some(leaver) {
      picked_copies(leaver.log, needed, record) == leaver.copies(record)
    }
  }
}
