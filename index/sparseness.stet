// Judges one sealed table: which of its records are still needed, and whether that makes it sparse.

import bitset { BitSet }
import ./bank { Bank, Table, picked_copies }
import ./chunk_log { Capacity, ChunkId, ChunkLog, ReadMeter }
import ./history { deletion_of, hides_nothing, is_in_order, shows }
import ./id_hash { IdHasher }
import ./shrunk { Shrunk }

// If the table's deletions had to be read, `checked` has the positions that it still needs.
pub data Verdict { is_sparse: Bool, checked: BitSet? = none }

// Judges the table that comes after those in `stays`, and reads its deletions only if they decide.
pub fn judge(
  main: Bank,
  stays: [Bool],
  is_in_doubt: Bool,
  is_crowded: Bool,
  hasher: IdHasher,
  edit meter: ReadMeter,
) -> Verdict {
  proved require is_in_order(main) and main.hasher == hasher
  claim if result.checked is some(needed) { is_enough(needed, main, stays) }

  table = main.tables[stays.size]
  if is_sparse(table, table.needed_count(), is_crowded) { return Verdict { is_sparse: true } }
  deletions_decide = is_in_doubt and is_sparse(table, table.chunk_count, is_crowded)
  if not deletions_decide { return Verdict { is_sparse: false } }

  needed = still_needed(main, stays, is_in_doubt, hasher, edit meter)
  Verdict { is_sparse: is_sparse(table, needed.count(), is_crowded), checked: needed }
}

// Whether a full-sized table may have deletions with nothing left to hide. That takes an older
// record that's dropped, either by an earlier merge or by this one. `older_tables_drop` says
// whether this one drops any from a full-sized table, and it always drops the shrunk tables'
// needless ones.
pub fn are_deletions_in_doubt(
  main: Bank,
  shrunk: Shrunk,
  table: Int,
  older_tables_drop: Bool,
) -> Bool {
  main.tables[table].may_have_needless_deletions
    or older_tables_drop
    or (table >= shrunk.older_count and shrunk.has_needless_records())
}

pub fn fits_in_half(record_count: Int, capacity: Capacity) -> Bool { record_count <= capacity / 2 }

// Whether the logs hold more records than a merge with no limit may leave.
pub fn are_crowded(main: Bank, shrunk: Shrunk) -> Bool {
  excess_records(main) + shrunk.banks.sum(excess_records) > 2 * main.capacity
}

fn excess_records(bank: Bank) -> Int {
  bank.tables.sum(table => table.log.size() - 4 * table.chunk_count)
}

// The rule for a sealed table that needs its chunks, and enough deletions to make `needed_count`.
//
// A deletion is only needed to hide a needless record, so tables that are over half needed can keep
// each other for ever, with hardly a chunk among them. In crowded logs, then, a table stays only if
// its needless records are at most its chunks and a third of its deletions. All told, there are no
// more deletions than needless records, so that leaves at most 1.5 of each for a chunk. It copies
// up to 70% more under random expiry, which is why it waits until the logs are crowded.
fn is_sparse(table: Table, needed_count: Int, is_crowded: Bool) -> Bool {
  (needless, deletions) = (table.log.size() - needed_count, needed_count - table.chunk_count)
  fits_in_half(needed_count, table.log.capacity)
    or (is_crowded and needless > table.chunk_count + deletions / 3)
}

// The needed positions of the table that comes after those in `stays`.
pub fn still_needed(
  main: Bank,
  stays: [Bool],
  is_in_doubt: Bool,
  hasher: IdHasher,
  edit meter: ReadMeter,
) -> BitSet {
  proved require is_in_order(main) and main.hasher == hasher
  claim is_enough(result, main, stays)

  at = stays.size
  var needed = main.needed_positions(at)
  if is_in_doubt {
    drop_needless_deletions(edit needed, main.tables[at].log, main, stays, hasher, edit meter)
  }

  proof history.shown_deletions_stay(main, stays, needed)
  needed
}

// A deletion is needed while an older table that stays has any record of its chunk. Without it, a
// lookup would reach that record, and the chunk could come back. `stays` covers the older tables.
pub fn drop_needless_deletions(
  edit needed: BitSet,
  log: ChunkLog,
  main: Bank,
  stays: [Bool],
  hasher: IdHasher,
  edit meter: ReadMeter,
) {
  proved require main.hasher == hasher
  claim drops_only_deletions(log, old needed, needed)
  claim every position: u32 {
    needed.has(position) == (old needed).has(position) or hides_nothing(log, position, main, stays)
  }

  has_older = stays.has(true)
  log.each_deletion(position => {
    invariant every each: u32 {
      needed.has(each) == (old needed).has(each) or hides_nothing(log, each, main, stays)
    }

    if has_older and needed.has(position) {
      id = log.read(position, edit meter).id
      probe = main.probe(hasher.hash(id))
      hidden = main.find(id, probe, edit meter, (table, _) => stays.get(table) == true)
      if hidden is not none { return }
      proof bank.no_entry_no_record(main, id)
    }

    needed.remove(position)
  })
}

// `needed` has all that the table after those in `stays` needs, but for deletions that hide no
// location in a table that may stay.
pub spec fn is_enough(needed: BitSet, main: Bank, stays: [Bool]) -> Bool {
  table = main.tables.get(stays.size) else return false
  table.is_thinned_to(needed) and every id: ChunkId {
    if shows(main, stays, id) {
      picked_copies(table.log, needed, deletion_of(id)) == table.copies(deletion_of(id))
    }
  }
}

spec fn drops_only_deletions(log: ChunkLog, before: BitSet, after: BitSet) -> Bool {
  every position: u32 {
    after.has(position) == before.has(position)
      or (before.has(position) and log.is_deletion_at(position))
  }
}
