// A Bank has no `==`, since some of its fields are only for proofs. This compares all the others.
pub fn is_same_bank(a: Bank, b: Bank) -> Bool {
  a.capacity == b.capacity and a.rows == b.rows and a.tables.map(fields) == b.tables.map(fields)
}

fn fields(table: Table) -> (ChunkLog, Int, Int, Bool, LogFile?) {
  (
    table.log,
    table.chunk_count,
    table.deletion_count,
    table.may_have_needless_deletions,
    table.handed_over,
  )
}
