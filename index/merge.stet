// Merges sparse tables by rereading their logs, since an entry's tag and bucket aren't enough to
// place it in a table of another size.
//
// Only a chunk's newest record is ever needed. So a needed record can move to a newer table without
// hiding anything, and the tables that are merged don't have to be neighbors.

import ./chunk_log { Capacity, ReadMeter }
import ./chunk_table { Table }
import ./id_hash { IdHasher }

// Takes every sealed table, oldest first. Returns the dense ones, and then those that replace the
// sparse ones. It only notes in the open table that older records have gone.
pub fn merge_sparse(
  take sealed: List<Table>,
  edit open: Table,
  capacity: Capacity,
  hasher: IdHasher,
  edit meter: ReadMeter,
) -> List<Table> {
  var dense = List<Table>(), sparse = List<Table>(), drops_records = false
  for each in take sealed {
    var table = take each
    if drops_records { table.may_have_needless_deletions = true }

    // Its deletions are only worth a read if dropping them all would make it sparse.
    if table.may_have_needless_deletions and is_sparse(table.chunk_count, capacity) {
      retire_needless_deletions(edit table, dense, hasher, edit meter)
    }

    if is_sparse(table.needed_count(), capacity) {
      if table.needed_count() < table.log.size() { drops_records = true }
      sparse.push(table)
    } else {
      dense.push(table)
    }
  }

  if drops_records { open.may_have_needless_deletions = true }

  // A lone table that needs all of its room would only be copied.
  is_compact = sparse is [only] and only.needed_count() == only.log.capacity
  dense.append(if is_compact { sparse } else { rebuild(sparse, capacity, hasher, edit meter) })
  dense
}

fn is_sparse(record_count: Int, capacity: Capacity) -> Bool { record_count <= capacity / 2 }

// A deletion is needed while an older table that stays has any record of its chunk. Without it, a
// lookup would reach that record, and the chunk could come back.
fn retire_needless_deletions(
  edit table: Table,
  older: [Table],
  hasher: IdHasher,
  edit meter: ReadMeter,
) {
  table.may_have_needless_deletions = false
  var needed = table.needed_positions()
  table.log.each_deletion(position => {
    if not needed.has(position) { return }
    id = table.log.read(position, edit meter).id
    hash = hasher.hash(id)
    if older.all(other => other.find(id, hash, edit meter) is none) { needed.remove(position) }
  })

  table.retire_deletions(needed)
}

// Copies the needed records to new tables. The last is only as large as it has to be, and each old
// table is freed as soon as it has been read.
fn rebuild(
  take sparse: List<Table>,
  capacity: Capacity,
  hasher: IdHasher,
  edit meter: ReadMeter,
) -> List<Table> {
  var merged = List<Table>(), remaining = sparse.sum(table => table.needed_count())
  for table in take sparse {
    needed = table.needed_positions()
    table.log.each_position(position => {
      if not needed.has(position) { return }
      record = table.log.read(position, edit meter)
      hash = hasher.hash(record.id)
      if merged.is_empty() or not merged[merged.size - 1].append(record, hash, none) {
        merged.push(Table.starting_with(min(remaining, capacity), record, hash))
      }

      remaining -= 1
    })
  }

  merged
}
