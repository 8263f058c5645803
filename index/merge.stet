// Merges sparse tables by rereading their logs, since an entry's tag and bucket aren't enough to
// place it in a table of another size.
//
// Only a chunk's newest record is ever needed. So a needed record can move to a newer table without
// hiding anything, and the tables that are merged don't have to be neighbors.

import bitset { BitSet }
import ./bank {
  Bank, Table, copies_in_banks, copies_in_tables, keeps_chunk, leaving, picked_copies,
  thinning_keeps_chunks,
}
import ./chunk_log { Capacity, ChunkId, ChunkLog, ReadMeter, Record }
import ./history { are_fresh, deletion_of, hides_nothing, is_in_order, is_merged, locates, shows }
import ./id_hash { IdHasher }

// How many records are copied at a time.
const batch_size = 64

// The tables that the last merge made smaller than the rest, and which so can't share their rows.
// They're all sparse. There's at most one, unless an insertion failed.
pub data Shrunk {
  banks: List<Bank> = [],

  // How many of the full-sized tables are older than these.
  older_count: Int = 0,
}

fn Shrunk.has_needless_records(self) -> Bool {
  @banks.any(bank => bank.tables[0].has_needless_records())
}

// A log that's being merged, and the positions of its records that are still needed.
type Source { log: ChunkLog, needed: BitSet }

// Which of the full-sized tables stay, and the needed positions of each that doesn't.
type Survey { stays: List<Bool> = [], needed: List<BitSet> = [], drops_records: Bool = false }

// Which of the sealed full-sized tables a merge takes.
pub type Choice = all_sparse | only(List<Int>)

// Returns up to `limit` of the tables that `:all_sparse` would take, from the most stale locations
// down. It mustn't retire any deletion, since the table whose record that hides may not be chosen.
pub fn choose_stalest(
  main: Bank,
  shrunk: Shrunk,
  limit: Int,
  hasher: IdHasher,
  edit meter: ReadMeter,
) -> List<Int> {
  proved require is_in_order(main) and main.hasher == hasher

  var ranked = List.filled_by(main.last_table(), table => table)
  ranked.sort_by(table => (-main.tables[table].stale_count(), table))

  is_crowded = are_crowded(main, shrunk)
  var chosen = List<Int>(), would_stay = List<Bool>()
  for table in ranked {
    if chosen.size >= limit { break }

    // Whether a table is sparse depends on which of the older ones stay.
    while would_stay.size <= table {
      would_stay.push(not would_be_sparse(main, shrunk, would_stay, is_crowded, hasher, edit meter))
    }

    if not would_stay[table] { chosen.push(table) }
  }

  chosen
}

// Judges the table that comes after those in `stays`, and reads its deletions only if they decide.
fn would_be_sparse(
  main: Bank,
  shrunk: Shrunk,
  stays: [Bool],
  is_crowded: Bool,
  hasher: IdHasher,
  edit meter: ReadMeter,
) -> Bool {
  proved require is_in_order(main) and main.hasher == hasher

  at = stays.size
  table = main.tables[at]
  if is_sparse(table, table.needed_count(), is_crowded) { return true }
  if not is_sparse(table, table.chunk_count, is_crowded) { return false }

  is_in_doubt = table.may_have_needless_deletions
    or stays.has(false)
    or (at >= shrunk.older_count and shrunk.has_needless_records())
  is_in_doubt
    and is_sparse(table, still_needed(main, stays, true, hasher, edit meter).count(), is_crowded)
}

// Merges the shrunk tables along with the chosen ones. The new tables come after those that stay,
// and before the open one, which is the last in `main`.
pub fn merge_sparse(
  edit main: Bank,
  edit shrunk: Shrunk,
  choice: Choice,
  hasher: IdHasher,
  edit meter: ReadMeter,
) {
  proved require main.hasher == hasher
    and main.tables.size > 0
    and are_lone_tables(shrunk.banks, hasher)
    and is_in_order(main)
    and are_older_than_open(shrunk.banks, main)
  claim is_merged(main) and are_fresh(shrunk.banks) and shrunk.older_count == main.tables.size - 1
  claim main.hasher == hasher
    and keeps_open_table(main, old main)
    and are_lone_tables(shrunk.banks, hasher)

  claim if choice is :only(chosen) { keeps_logs_except(chosen, main, old main) }

  // Each needed record that has a location is still needed, and no other record becomes so.
  claim every record: Record {
    keeps_chunk(record, copies(old main, old shrunk, record), copies(main, shrunk, record))
  }

  // A deletion stays while a table that was kept gives its chunk a location.
  claim every id: ChunkId {
    every table in 0..main.tables.size {
      if locates(main, table, id) and not main.tables[table].is_fresh() {
        shows(old main, [], id)
          and copies(main, shrunk, deletion_of(id)) == copies(old main, old shrunk, deletion_of(id))
      }
    }
  }

  survey = survey_tables(edit main, shrunk, choice, hasher, edit meter)
  spec surveyed = main
  prove every id: ChunkId {
    shows(main, survey.stays, id) == shows(old main, survey.stays, id)
  }

  // A lone table that needs all of its room would only be copied.
  is_compact = shrunk.banks is [only] and only.tables[0].needed_count() == only.capacity
  if survey.stays.has(false) or not (shrunk.banks.is_empty() or is_compact) {
    sources = take_sparse_logs(edit main, edit shrunk, survey, hasher, edit meter)
    spec kept = main
    var merged = rebuild(sources, main.capacity, hasher, edit meter)
    shrunk.banks = merged.split_off(merged.partition_point(bank => bank.capacity == main.capacity))
    main.adopt(merged)
    if main.tables.size < survey.stays.size { main.free_spare_memory() }
    proof history.adopting_merges(main, kept)
    prove every at, table in kept.tables { main.has_log(table.log) } by {
      spec now = if at == kept.tables.size - 1 { main.tables.size - 1 } else { at }
      prove identical(main.tables[now].log, table.log)
    }

    prove every id: ChunkId {
      every table in 0..main.tables.size {
        if locates(main, table, id) and not main.tables[table].is_fresh() { shows(kept, [], id) }
      }
    } by {
      prove locates(kept, min(table, kept.tables.size - 1), id)
    }
  } else {
    proof history.adopting_merges(main, main)
  }

  shrunk.older_count = main.last_table()
}

// Goes from the oldest table on, since dropping one's records can free a newer one's deletions.
fn survey_tables(
  edit main: Bank,
  shrunk: Shrunk,
  choice: Choice,
  hasher: IdHasher,
  edit meter: ReadMeter,
) -> Survey {
  proved require main.tables.size > 0 and is_in_order(main) and main.hasher == hasher
  claim is_in_order(main) and main.has_same_logs(old main)
  claim every id: ChunkId {
    if shows(old main, result.stays, id) {
      main.copies(deletion_of(id)) == (old main).copies(deletion_of(id))
        and result.keeps(deletion_of(id), main)
    }
  }

  claim keeps_open_table(main, old main) and result.is_of(main)
  claim result.stays.size == main.tables.size and result.stays.last() == true
  claim result.follows(choice)
  claim every record: Record {
    keeps_chunk(record, (old main).copies(record), main.copies(record))
  }

  is_crowded = are_crowded(main, shrunk)
  var survey = Survey {}
  for table in 0..main.tables.size {
    invariant keeps_open_table(main, old main) and main.tables.size == (old main).tables.size
    invariant is_in_order(main) and main.has_same_logs(old main)
    invariant every id: ChunkId {
      if shows(old main, survey.stays, id) {
        main.copies(deletion_of(id)) == (old main).copies(deletion_of(id))
          and survey.keeps(deletion_of(id), main)
      }
    }

    invariant survey.is_of(main) and survey.stays.size == table and survey.follows(choice)
    invariant table < main.tables.size or survey.stays.last() == true
    invariant every record: Record {
      keeps_chunk(record, (old main).copies(record), main.copies(record))
    }

    if table == shrunk.older_count and shrunk.has_needless_records() { survey.drops_records = true }

    spec before = main
    if survey.drops_records { main.doubt_deletions(table) }
    proof history.same_records_thin(main, before)
    proof history.thinning_keeps_bank_in_order(main, before)
    prove every id: ChunkId {
      shows(main, survey.stays, id) == shows(old main, survey.stays, id)
    }

    if table < main.last_table()
        and needed_if_taken(edit main, survey.stays, choice, is_crowded, hasher, edit meter)
          is some(needed) {
      if needed.count() < main.tables[table].log.size() { survey.drops_records = true }
      survey.needed.push(needed)
      survey.stays.push(false)
    } else {
      survey.stays.push(true)
    }
  }

  survey
}

// Removes the sparse tables, shrunk or not, and returns their logs from oldest to newest.
fn take_sparse_logs(
  edit main: Bank,
  edit shrunk: Shrunk,
  survey: Survey,
  hasher: IdHasher,
  edit meter: ReadMeter,
) -> List<Source> {
  proved require survey.is_of(main)
    and survey.stays.last() == true
    and are_lone_tables(shrunk.banks, hasher)
    and is_in_order(main)
    and survey.stays.size == main.tables.size
    and main.hasher == hasher
    and are_older_than_open(shrunk.banks, main)
  proved require every id: ChunkId {
    if shows(main, survey.stays, id) { survey.keeps(deletion_of(id), main) }
  }

  claim keeps_open_table(main, old main) and is_in_order(main)
  claim every at, table in old main.tables { not survey.stays[at] or main.has_log(table.log) }
  claim every id: ChunkId {
    if shows(main, [], id) {
      shows(old main, survey.stays, id)
        and main.copies(deletion_of(id)) + copies_in_sources(result, deletion_of(id))
          == copies(old main, old shrunk, deletion_of(id))
    }
  }

  claim every record: Record {
    keeps_chunk(
      record,
      copies(old main, old shrunk, record),
      main.copies(record) + copies_in_sources(result, record),
    )
  }

  var sources = List<Source>()
  removed = main.remove_tables(survey.stays)
  proof history.removing_keeps_order(main, old main, survey.stays)
  proof history.kept_tables_show(main, old main, survey.stays)
  proof history.removing_keeps_logs(main, old main, survey.stays)
  spec tables = removed
  for at, table in take removed {
    invariant every id: ChunkId {
      if shows(main, [], id) {
        copies_in_sources(sources, deletion_of(id))
          == copies_in_tables(tables[..at], deletion_of(id))
      }
    }

    invariant every record: Record {
      keeps_chunk(
        record,
        copies_in_tables(tables[..at], record),
        copies_in_sources(sources, record),
      )
    }

    proof thinning_keeps_chunks(table, survey.needed[at])
    sources.push(Source { log: table.into_log(), needed: survey.needed[at] })
  }

  // No table that's newer than a needed deletion has its chunk, so all may count as older.
  sealed = List.filled(main.last_table(), true)
  var at = survey.stays[..shrunk.older_count].count(stays => not stays)
  for done, bank in take shrunk.banks.take() {
    invariant every record: Record {
      keeps_chunk(
        record,
        copies_in_tables(tables, record) + copies_in_banks((old shrunk.banks)[..done], record),
        copies_in_sources(sources, record),
      )
    }

    invariant every id: ChunkId {
      if shows(main, [], id) {
        copies_in_sources(sources, deletion_of(id))
          == copies_in_tables(tables, deletion_of(id))
            + copies_in_banks((old shrunk.banks)[..done], deletion_of(id))
      }
    }

    spec only = bank.tables[0]
    prove every record: Record { bank.copies(record) == only.copies(record) }
    var needed = bank.needed_positions(0)
    log = bank.into_only_table().into_log()
    if survey.drops_records {
      drop_needless_deletions(edit needed, log, main, sealed, hasher, edit meter)
    }

    proof thinning_keeps_chunks(only, needed)
    proof history.shown_shrunk_deletions_stay(main, sealed, only, needed)
    sources.insert(at, Source { log, needed })
    at += 1
  }

  sources
}

fn fits_in_half(record_count: Int, capacity: Capacity) -> Bool { record_count <= capacity / 2 }

// Whether the logs hold more records than a merge with no limit may leave.
fn are_crowded(main: Bank, shrunk: Shrunk) -> Bool {
  excess_records(main) + shrunk.banks.sum(excess_records) > 2 * main.capacity
}

fn excess_records(bank: Bank) -> Int {
  bank.tables.sum(table => table.log.size() - 4 * table.chunk_count)
}

// Judges a sealed table that needs its chunks, and enough deletions to make `needed_count`.
//
// A deletion is only needed to hide a needless record, so tables that are over half needed can keep
// each other for ever, with hardly a chunk among them. In crowded logs, then, a table stays only if
// its needless records are at most its chunks and a third of its deletions. All told, there are no
// more deletions than needless records, so that leaves at most 1.5 of each for a chunk. It copies
// up to 70% more under random expiry, which is why it waits until the logs are crowded.
fn is_sparse(table: Table, needed_count: Int, is_crowded: Bool) -> Bool {
  (needless, deletions) = (table.log.size() - needed_count, needed_count - table.chunk_count)
  fits_in_half(needed_count, table.log.capacity)
    or (is_crowded and needless > table.chunk_count + deletions / 3)
}

// Returns the needed positions of the table that comes after those in `stays`, if it goes.
fn needed_if_taken(
  edit main: Bank,
  stays: [Bool],
  choice: Choice,
  is_crowded: Bool,
  hasher: IdHasher,
  edit meter: ReadMeter,
) -> BitSet? {
  proved require is_in_order(main) and main.hasher == hasher

  :only(chosen) =
    choice else return needed_if_sparse(edit main, stays, is_crowded, hasher, edit meter)

  // It goes even if it isn't sparse after all, as when the limit keeps what its deletions hide.
  if chosen.has(stays.size) {
    is_in_doubt = main.tables[stays.size].may_have_needless_deletions
    return still_needed(main, stays, is_in_doubt, hasher, edit meter)
  }

  // Once every table is dense, their deletions are settled, so that later merges needn't read them.
  if chosen.is_empty() {
    _ = needed_if_sparse(edit main, stays, is_crowded, hasher, edit meter)
  }

  none
}

// Judges the table that comes after those in `stays`, and returns its needed positions if it's
// sparse.
fn needed_if_sparse(
  edit main: Bank,
  stays: [Bool],
  is_crowded: Bool,
  hasher: IdHasher,
  edit meter: ReadMeter,
) -> BitSet? {
  proved require is_in_order(main) and main.hasher == hasher
  claim main.has_same_logs(old main) and is_in_order(main)
  claim every id: ChunkId {
    if shows(old main, stays, id) {
      main.copies(deletion_of(id)) == (old main).copies(deletion_of(id))
        and if result is some(needed) {
          picked_copies(main.tables[stays.size].log, needed, deletion_of(id))
            == main.tables[stays.size].copies(deletion_of(id))
        }
    }
  }

  claim every at, table in old main.tables { at == stays.size or identical(main.tables[at], table) }
  claim if result is some(needed) { main.tables[stays.size].is_thinned_to(needed) }
  claim every record: Record {
    keeps_chunk(record, (old main).copies(record), main.copies(record))
  }

  at = stays.size
  table = main.tables[at]

  // Its deletions are only worth a read if dropping enough of them would make it sparse.
  is_in_doubt = table.may_have_needless_deletions
  least_needed = if is_in_doubt { table.chunk_count } else { table.needed_count() }
  if not is_sparse(table, least_needed, is_crowded) { return none }

  needed = still_needed(main, stays, is_in_doubt, hasher, edit meter)
  if is_sparse(table, needed.count(), is_crowded) { return needed }
  main.settle_deletions(at, needed)
  none
}

// The needed positions of the table that comes after those in `stays`.
fn still_needed(
  main: Bank,
  stays: [Bool],
  is_in_doubt: Bool,
  hasher: IdHasher,
  edit meter: ReadMeter,
) -> BitSet {
  proved require is_in_order(main) and main.hasher == hasher
  claim stays.size < main.tables.size and main.tables[stays.size].is_thinned_to(result)
  claim every id: ChunkId {
    if shows(main, stays, id) {
      picked_copies(main.tables[stays.size].log, result, deletion_of(id))
        == main.tables[stays.size].copies(deletion_of(id))
    }
  }

  at = stays.size
  var needed = main.needed_positions(at)
  if is_in_doubt {
    drop_needless_deletions(edit needed, main.tables[at].log, main, stays, hasher, edit meter)
  }

  proof history.shown_deletions_stay(main, stays, needed)
  needed
}

// A deletion is needed while an older table that stays has any record of its chunk. Without it, a
// lookup would reach that record, and the chunk could come back. `stays` covers the older tables.
fn drop_needless_deletions(
  edit needed: BitSet,
  log: ChunkLog,
  main: Bank,
  stays: [Bool],
  hasher: IdHasher,
  edit meter: ReadMeter,
) {
  proved require main.hasher == hasher
  claim drops_only_deletions(log, old needed, needed)
  claim every position: u32 {
    needed.has(position) == (old needed).has(position) or hides_nothing(log, position, main, stays)
  }

  has_older = stays.has(true)
  log.each_deletion(position => {
    invariant every each: u32 {
      needed.has(each) == (old needed).has(each) or hides_nothing(log, each, main, stays)
    }

    if has_older and needed.has(position) {
      id = log.read(position, edit meter).id
      probe = main.probe(hasher.hash(id))
      hidden = main.find(id, probe, edit meter, (table, _) => stays.get(table) == true)
      if hidden is not none { return }
      proof bank.no_entry_no_record(main, id)
    }

    needed.remove(position)
  })
}

// Copies the needed records to new tables, each in a bank of its own. One that will be sparse is
// only as large as it has to be, and each old log is freed as soon as it has been read.
fn rebuild(
  take sources: List<Source>,
  capacity: Capacity,
  hasher: IdHasher,
  edit meter: ReadMeter,
) -> List<Bank> {
  claim are_lone_tables(result, hasher) and are_fresh(result)
  claim every record: Record {
    copies_in_banks(result, record) == copies_in_sources(sources, record)
  }

  var builder = Builder { capacity, remaining: sources.sum(source => source.needed.count()) }
  for source in take sources { builder.copy_source(source, hasher, edit meter) }

  builder.banks
}

// `remaining` is how many records are still to be copied.
type Builder {
  capacity: Capacity,
  remaining: Int,
  banks: List<Bank> = [],
  batch: List<(Record, u64)> = [],
}

fn Builder.copy_source(edit self, source: Source, hasher: IdHasher, edit meter: ReadMeter) {
  proved require are_lone_tables(@banks, hasher) and are_fresh(@banks)
  claim are_lone_tables(@banks, hasher) and are_fresh(@banks)
  claim every record: Record {
    copies_in_banks(@banks, record)
      == copies_in_banks(old @banks, record) + picked_copies(source.log, source.needed, record)
  }

  var batch = [u32(0); batch_size], count = 0
  for position in source.log.in_order() {
    spec passed = source.log.positions()[.._rest.turn]

    invariant identical(_rest.log, source.log)
      and 0 <= count < batch_size
      and are_lone_tables(@banks, hasher)
      and are_fresh(@banks)
    invariant every record: Record {
      copies_in_banks(@banks, record) + copies_at(source.log, batch[..count], record)
        == copies_in_banks(old @banks, record)
          + passed.count(each => source.needed.has(each) and source.log.record_at(each) == record)
    }

    // About half are needed, so a branch on that would often go wrong.
    spec waiting = batch[..count]
    batch[count] = position
    count += Int(source.needed.has(position))
    prove batch[..count] == if source.needed.has(position) { waiting + [position] } else { waiting }
    if count < batch_size { continue }
    @copy_records(source.log, batch, hasher, edit meter)
    count = 0
  }

  @copy_records(source.log, batch[..count], hasher, edit meter)
}

// Starts loading every record's rows before it inserts any, so that their cache misses overlap.
fn Builder.copy_records(
  edit self,
  log: ChunkLog,
  positions: [u32],
  hasher: IdHasher,
  edit meter: ReadMeter,
) {
  proved require are_lone_tables(@banks, hasher) and are_fresh(@banks)
  claim are_lone_tables(@banks, hasher) and are_fresh(@banks)
  claim every record: Record {
    copies_in_banks(@banks, record)
      == copies_in_banks(old @banks, record) + copies_at(log, positions, record)
  }

  @batch.clear()
  for done, position in positions {
    invariant @batch.size == done and every at, (record, hash) in @batch {
      log.record_at(positions[at]) == record and hash == hasher.hash(record.id)
    }

    record = log.read(position, edit meter)
    hash = hasher.hash(record.id)
    if @banks.last() is some(bank) { bank.probe(hash) }
    @batch.push((record, hash))
  }

  for done, (record, hash) in @batch {
    invariant every each: Record {
      copies_in_banks(@banks, each)
        == copies_in_banks(old @banks, each) + copies_at(log, positions[..done], each)
    }

    add_to_last(edit @banks, record, hash, @remaining, @capacity, hasher)
    @remaining -= 1
  }
}

// Appends a record to the last of these tables, or else to a new one. `remaining` counts it and the
// records that will follow it.
pub inline fn add_to_last(
  edit banks: List<Bank>,
  record: Record,
  hash: u64,
  remaining: Int,
  capacity: Capacity,
  hasher: IdHasher,
) {
  proved require are_lone_tables(banks, hasher) and hash == hasher.hash(record.id)
  claim are_lone_tables(banks, hasher) and history.extends(banks, record, old banks)
  claim if are_fresh(old banks) { are_fresh(banks) }
  claim every each: Record {
    copies_in_banks(banks, each) == copies_in_banks(old banks, each) + Int(each == record)
  }

  spec var padded = banks
  while not (edit banks.last() is some(bank) and bank.append(record, bank.probe(hash), none)) {
    invariant are_lone_tables(banks, hasher) and identical(banks, padded)
    invariant (old banks).is_prefix_of(banks)
    invariant every at in (old banks).size..banks.size {
      banks[at].tables[0].log.size() == 0 and banks[at].tables[0].needless_count() == 0
    }

    invariant every each: Record {
      copies_in_banks(banks, each) == copies_in_banks(old banks, each)
    }

    room = if fits_in_half(remaining, capacity) { remaining } else { capacity }
    banks.push(Bank.new(room, hasher))
    spec padded = banks
  }

  proof history.last_extends(banks, record, padded, old banks)
}

// How many times the whole index needs this record.
pub spec fn copies(main: Bank, shrunk: Shrunk, record: Record) -> Int {
  main.copies(record) + copies_in_banks(shrunk.banks, record)
}

pub spec fn are_lone_tables(banks: [Bank], hasher: IdHasher) -> Bool {
  every bank in banks {
    bank.tables.size == 1 and bank.hasher == hasher and bank.counts_its_needs()
  }
}

pub spec fn keeps_open_table(main: Bank, earlier: Bank) -> Bool {
  main.tables.last() is some(open)
    and earlier.tables.last() is some(was)
    and open.has_records_of(was)
}

pub spec fn keeps_logs_except(taken: [Int], main: Bank, earlier: Bank) -> Bool {
  every at, table in earlier.tables { taken.has(at) or main.has_log(table.log) }
}

spec fn Survey.follows(self, choice: Choice) -> Bool {
  :only(chosen) = choice else return true
  every table, stays in @stays { stays or chosen.has(table) }
}

// It has each leaving table's needed positions, but for some deletions.
spec fn Survey.is_of(self, main: Bank) -> Bool {
  @needed.size == leaving(@stays).size and every at, table in leaving(@stays) {
    table < main.tables.size and main.tables[table].is_thinned_to(@needed[at])
  }
}

// The tables that leave take with them every copy of this record that they need.
spec fn Survey.keeps(self, record: Record, main: Bank) -> Bool {
  every at, table in leaving(@stays) {
    if @needed.get(at) is some(needed) and main.tables.get(table) is some(leaver) {
      picked_copies(leaver.log, needed, record) == leaver.copies(record)
    }
  }
}

// The open table has no chunk that one of these needs.
pub spec fn are_older_than_open(banks: [Bank], main: Bank) -> Bool {
  every record: Record {
    copies_in_banks(banks, record) == 0 or main.latest_in(main.tables.size - 1, record.id) is none
  }
}

spec fn drops_only_deletions(log: ChunkLog, before: BitSet, after: BitSet) -> Bool {
  every position: u32 {
    after.has(position) == before.has(position)
      or (before.has(position) and log.is_deletion_at(position))
  }
}

spec fn copies_in_sources(sources: [Source], record: Record) -> Int {
  sources.sum(source => picked_copies(source.log, source.needed, record))
}

spec fn copies_at(log: ChunkLog, positions: [u32], record: Record) -> Int {
  positions.count(position => log.record_at(position) == record)
}
