// Merges sparse tables by rereading their logs, since an entry's tag and bucket aren't enough to
// place it in a table of another size.
//
// Only a chunk's newest record is ever needed. So a needed record can move to a newer table without
// hiding anything, and the tables that are merged don't have to be neighbors.

import bitset { BitSet }
import ./bank { Bank }
import ./chunk_log { Capacity, ChunkLog, ReadMeter, Record }
import ./id_hash { IdHasher }

// How many records are copied at a time.
const batch_size = 64

// The tables that the last merge made smaller than the rest, and which so can't share their rows.
// They're all sparse. There's at most one, unless an insertion failed.
pub data Shrunk {
  banks: List<Bank> = [],

  // How many of the full-sized tables are older than these.
  older_count: Int = 0,
}

// A log that's being merged, and the positions of its records that are still needed.
type Source { log: ChunkLog, needed: BitSet }

// Which of the full-sized tables stay, and the needed positions of each that doesn't.
type Survey { stays: List<Bool> = [], needed: List<BitSet> = [], drops_records: Bool = false }

// The new tables come after the dense ones, and before the open one, which is the last in `main`.
pub fn merge_sparse(edit main: Bank, edit shrunk: Shrunk, hasher: IdHasher, edit meter: ReadMeter) {
  proved require main.hasher == hasher

  survey = survey_tables(edit main, shrunk, hasher, edit meter)

  // A lone table that needs all of its room would only be copied.
  is_compact = shrunk.banks is [only] and only.tables[0].needed_count() == only.capacity
  if survey.stays.has(false) or not (shrunk.banks.is_empty() or is_compact) {
    sources = take_sparse_logs(edit main, edit shrunk, survey, hasher, edit meter)
    var merged = rebuild(sources, main.capacity, hasher, edit meter)
    shrunk.banks = merged.split_off(merged.partition_point(bank => bank.capacity == main.capacity))
    main.adopt(merged)
    if main.tables.size < survey.stays.size { main.free_spare_memory() }
  }

  shrunk.older_count = main.last_table()
}

// Goes from the oldest table on, since dropping one's records can free a newer one's deletions.
fn survey_tables(
  edit main: Bank,
  shrunk: Shrunk,
  hasher: IdHasher,
  edit meter: ReadMeter,
) -> Survey {
  var survey = Survey {}
  for table in 0..=main.last_table() {
    if table == shrunk.older_count
        and shrunk.banks.any(bank => bank.tables[0].has_needless_records()) {
      survey.drops_records = true
    }

    if survey.drops_records { main.doubt_deletions(table) }
    if table < main.last_table()
        and needed_if_sparse(edit main, survey.stays, hasher, edit meter) is some(needed) {
      if needed.count() < main.tables[table].log.size() { survey.drops_records = true }
      survey.needed.push(needed)
      survey.stays.push(false)
    } else {
      survey.stays.push(true)
    }
  }

  survey
}

// Removes the sparse tables, shrunk or not, and returns their logs from oldest to newest.
fn take_sparse_logs(
  edit main: Bank,
  edit shrunk: Shrunk,
  survey: Survey,
  hasher: IdHasher,
  edit meter: ReadMeter,
) -> List<Source> {
  var sources = List<Source>()
  for at, table in take main.remove_tables(survey.stays) {
    sources.push(Source { log: table.into_log(), needed: survey.needed[at] })
  }

  // No table that's newer than a needed deletion has its chunk, so all may count as older.
  sealed = List.filled(main.last_table(), true)
  var at = survey.stays[..shrunk.older_count].count(stays => not stays)
  for bank in take shrunk.banks.take() {
    var needed = bank.needed_positions(0)
    log = bank.into_only_table().into_log()
    if survey.drops_records {
      drop_needless_deletions(edit needed, log, main, sealed, hasher, edit meter)
    }

    sources.insert(at, Source { log, needed })
    at += 1
  }

  sources
}

fn is_sparse(record_count: Int, capacity: Capacity) -> Bool { record_count <= capacity / 2 }

// Judges the table that comes after those in `stays`, and returns its needed positions if it's
// sparse.
fn needed_if_sparse(
  edit main: Bank,
  stays: [Bool],
  hasher: IdHasher,
  edit meter: ReadMeter,
) -> BitSet? {
  at = stays.size
  table = main.tables[at]

  // Its deletions are only worth a read if dropping enough of them would make it sparse.
  is_in_doubt = table.may_have_needless_deletions
  if not is_sparse(
    if is_in_doubt { table.chunk_count } else { table.needed_count() },
    main.capacity,
  ) {
    return none
  }

  var needed = main.needed_positions(at)
  if is_in_doubt {
    drop_needless_deletions(edit needed, table.log, main, stays, hasher, edit meter)
  }

  if is_sparse(needed.count(), main.capacity) { return needed }
  main.settle_deletions(at, needed)
  none
}

// A deletion is needed while an older table that stays has any record of its chunk. Without it, a
// lookup would reach that record, and the chunk could come back. `stays` covers the older tables.
fn drop_needless_deletions(
  edit needed: BitSet,
  log: ChunkLog,
  main: Bank,
  stays: [Bool],
  hasher: IdHasher,
  edit meter: ReadMeter,
) {
  has_older = stays.has(true)
  log.each_deletion(position => {
    if has_older and needed.has(position) {
      id = log.read(position, edit meter).id
      probe = main.probe(hasher.hash(id))
      hidden = main.find(id, probe, edit meter, (table, _) => stays.get(table) == true)
      if hidden is not none { return }
    }

    needed.remove(position)
  })
}

// Copies the needed records to new tables, each in a bank of its own. One that will be sparse is
// only as large as it has to be, and each old log is freed as soon as it has been read.
fn rebuild(
  take sources: List<Source>,
  capacity: Capacity,
  hasher: IdHasher,
  edit meter: ReadMeter,
) -> List<Bank> {
  claim every bank in result { bank.hasher == hasher }

  var builder = Builder { capacity, remaining: sources.sum(source => source.needed.count()) }
  for source in take sources {
    var batch = [u32(0); batch_size], count = 0
    for position in source.log.in_order() {
      // About half are needed, so a branch on that would often go wrong.
      batch[count] = position
      count += Int(source.needed.has(position))
      if count < batch_size { continue }
      builder.copy_records(source.log, batch, hasher, edit meter)
      count = 0
    }

    builder.copy_records(source.log, batch[..count], hasher, edit meter)
  }

  builder.banks
}

// `remaining` is how many records are still to be copied.
type Builder {
  capacity: Capacity,
  remaining: Int,
  banks: List<Bank> = [],
  batch: List<(Record, u64)> = [],
}

// Starts loading every record's rows before it inserts any, so that their cache misses overlap.
fn Builder.copy_records(
  edit self,
  log: ChunkLog,
  positions: [u32],
  hasher: IdHasher,
  edit meter: ReadMeter,
) {
  proved require every bank in @banks { bank.hasher == hasher }
  claim every bank in @banks { bank.hasher == hasher }

  @batch.clear()
  for position in positions {
    invariant every copied in @batch { copied.1 == hasher.hash(copied.0.id) }

    record = log.read(position, edit meter)
    hash = hasher.hash(record.id)
    if @banks.last() is some(bank) { bank.probe(hash) }
    @batch.push((record, hash))
  }

  for (record, hash) in @batch {
    while not (edit @banks.last() is some(bank) and bank.append(record, bank.probe(hash), none)) {
      @banks.push(
        Bank.new(if is_sparse(@remaining, @capacity) { @remaining } else { @capacity }, hasher)
      )
    }

    @remaining -= 1
  }
}
