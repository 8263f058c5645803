// Tables of one capacity, which share their rows. A table is a log, and a cuckoo table that says
// where each chunk's last record in that log is. Only the last table takes new records.

part proofs/bank, proofs/counting, proofs/latest

import bitset { BitSet }
import ./chunk_log { Capacity, ChunkId, ChunkLog, Location, ReadMeter, Record }
import ./cuckoo { Item, Probe, copies_in, item_in, probe_for }
import ./id_hash { IdHasher }
import ./log_file { LogFile }
import ./rows { Cell, Entry, RowCount, Rows, Slot, staying }
import ./save_plan { SavePlan }

pub type Table {
  pub readonly log: ChunkLog,

  // How many of the records that are still needed have a location, and how many are deletions.
  pub readonly chunk_count: Int = 0,
  pub readonly deletion_count: Int = 0,

  // Whether a merge has dropped an older record since the deletions were last checked. Until then,
  // each one that isn't retired still hides a record.
  pub readonly may_have_needless_deletions: Bool = false,

  // Its log's file, as the last save's steps would leave it or as reopening found it. The caller
  // may not have done those steps, so the next save asks the manifest how much was stored.
  pub readonly handed_over: LogFile? = none,

  // For the proofs: the position of each record that has an entry, and whether that's retired.
  pub readonly marks: ProofOnly<SpecMap<u32, Bool>> = proof_only(SpecMap<u32, Bool>()),
}

pub fn Table.needed_count(self) -> Int { @chunk_count + @deletion_count }

pub fn Table.has_needless_records(self) -> Bool { @needed_count() < @log.size() }

// How many of its records give a location for a chunk that has since been put again or removed.
pub fn Table.stale_count(self) -> Int { @log.location_count() - @chunk_count }

pub fn Table.into_log(take self) -> ChunkLog { take @log }

// The tables go from oldest to newest.
pub type Bank {
  pub readonly capacity: Capacity,
  rows: Rows,
  pub readonly tables: List<Table>,
  pub readonly hasher: ProofOnly<IdHasher>,
}
  claim @tables.size == @rows.table_count and @capacity <= @rows.position_limit()
  claim every at, table in @tables {
    table.log.capacity <= @rows.position_limit()
      and table.is_indexed_by(@rows.cells(at), @rows.count, @hasher)
  }

  claim every table in @tables { marks_each_latest(table.log, table.marks) }

// A chunk's last record in a table. It has no location if it's a deletion.
pub data Hit { slot: Slot, position: u32, location: Location? }

// `unsure` has the first entry's slot if its record was read, and so is known to be another
// chunk's.
pub type Glance = found(Slot, u32, Location) | absent | unsure(Slot?)

// Returns a bank of one empty table.
pub fn Bank.new(capacity: Capacity, hasher: IdHasher) -> Bank {
  claim result.hasher == hasher and result.tables.size == 1 and result.tables[0].is_empty()
  claim every record: Record { result.copies(record) == 0 }
  claim result.counts_its_needs() and result.tables[0].needed_count() == 0

  rows = Rows.new(capacity)
  table = Table { log: ChunkLog.new(capacity) }
  proof empty_table_is_indexed(table, rows.cells(0), rows.count, hasher)
  Bank { capacity, rows, tables: [table], hasher: proof_only(hasher) }
}

pub inline fn Bank.last_table(self) -> Int { @tables.size - 1 }

// Works out where a hash belongs, and starts loading the entries there. In a bank of one table,
// that's the whole of both rows.
pub inline fn Bank.probe(self, hash: u64) -> ignorable Probe {
  claim result == probe_for(hash, @rows.count)

  probe = Probe.new(hash, @rows)
  cuckoo.prefetch_entries(@rows, probe)
  probe
}

pub inline fn Bank.prefetch(self, hash: u64) { cuckoo.prefetch_tags(@rows, @probe(hash)) }

// Returns a chunk's newest record among the entries that `is_wanted`, which gets each one's table
// and whether it's retired. `rejected` is a slot whose record is known to be another chunk's.
pub inline fn Bank.find(
  self,
  id: ChunkId,
  probe: Probe,
  edit meter: ReadMeter,
  is_wanted: fn(Int, Bool) -> Bool,
  rejected: Slot? = none,
) -> Hit? {
  // A matching tag is never trusted: a hit is a record with the full identifier.
  claim if result is some(hit) {
    @holds(hit, id)
      and @entry_in(hit.slot) is some(entry)
      and is_wanted(hit.slot.table(), entry.is_retired)
  }

  // It misses no entry that's wanted.
  claim if result is none and probe == @probe_of(id) and @is_other_chunk(rejected, id) {
    every at, table in @tables {
      every position: u32 {
        if table.marks.get(position) is some(is_retired)
            and table.log.record_at(position)?.id == id {
          not is_wanted(at, is_retired)
        }
      }
    }
  }

  proof marks_have_entries(self, id)
  for slot in cuckoo.candidates(@rows, probe) {
    invariant if probe == @probe_of(id) and @is_other_chunk(rejected, id) {
      every at, table in @tables {
        every position: u32 {
          if table.marks.get(position) is some(is_retired)
              and table.log.record_at(position)?.id == id
              and is_wanted(at, is_retired) {
            _rest.will_offer(at, Entry { position, is_retired })
          }
        }
      }
    }

    entry = @rows.entry(slot)
    if slot == rejected or not is_wanted(slot.table(), entry.is_retired) { continue }
    record = @tables[slot.table()].log.read(entry.position, edit meter)
    if record.id == id {
      return Hit { slot, position: entry.position, location: record.location }
    }
  }

  none
}

// Tries just the first entry that `find` would. That settles nearly every lookup in few enough
// instructions that the processor can wait for several lookups' memory at once.
pub inline fn Bank.glance(self, id: ChunkId, probe: Probe, edit meter: ReadMeter) -> Glance {
  claim if result is :found(slot, position, location) {
    @holds(Hit { slot, position, location }, id) and @entry_in(slot)?.is_retired == false
  }

  claim if result is :unsure(rejected) { @is_other_chunk(rejected, id) }
  claim if result is :absent and probe == @probe_of(id) {
    every table in @tables {
      table.lacks(id, is_retired: false) and table.lacks(id, is_retired: true)
    }
  }

  proof marks_have_entries(self, id)
  if not @rows.fits_one_window() { return :unsure(none) }
  slot = cuckoo.first_candidate(@rows, probe) else return :absent
  log = @tables[slot.table()].log
  position = @rows.needed_position(slot)
  if not log.has_chunk_at(position) { return :unsure(none) }
  location = log.read_if(u32(position), id, edit meter) else return :unsure(slot)
  :found(slot, u32(position), location)
}

// Appends a record to the last table, and returns false if that table is full. If it
// has the chunk already, `existing` is its slot, which is reused.
pub inline fn Bank.append(edit self, record: Record, probe: Probe, existing: Slot?) -> Bool {
  proved require probe == @probe_of(record.id)
  proved require if existing is some(slot) {
    slot.table() == @last_table() and @record_in(slot) is some(earlier) and earlier.id == record.id
  }

  proved require if existing is some(slot) { @entry_in(slot)?.is_retired == true }

  // However many entries it displaces, it doesn't read the log.
  claim ChunkLog.read never called and ChunkLog.read_if never called
  claim if not result { identical(self, old self) }
  claim if result {
    @adds_only(record, old self) and @tables.size == (old @tables).size
  }

  claim if result and existing is some(slot) {
    @record_in(slot) == record and @entry_in(slot)?.is_retired == false
  }

  // The record is needed. The last table's retired entries stay, apart from one that's reused.
  claim every each: Record {
    @copies(each) == (old self).copies(each) + Int(result and each == record)
  }

  claim if result {
    reused = if existing is some(slot) { (old self).entry_in(slot)?.position } else { none }
    every position: u32 {
      @retired_in_last(position)
        == if position == reused { none } else { (old self).retired_in_last(position) }
    }
  }

  claim if result { @extends(record, old self) }
  claim if result and (old self).counts_its_needs() {
    @counts_its_needs() and @tables[0].needless_count() == (old @tables)[0].needless_count()
  }

  last = @last_table()
  edit table = @tables[last]
  if table.log.is_full() { return false }
  entry = Entry { position: table.log.position_for(record), is_retired: false }
  if existing is some(slot) {
    proof slot_is_marked(old self, slot)
    table.marks = proof_only(table.marks.without(@rows.cell_in(slot).entry.position))
    @rows.set_entry(slot, entry)
    proof cuckoo.one_item_changes(
      @rows,
      slot,
      Cell { ..(old @rows).cell_in(slot), entry },
      old @rows,
    )
  } else if not cuckoo.insert(edit @rows, last, probe, entry) {
    return false
  }

  table.log.append(record)
  proof chunk_log.appended_is_latest((old @tables)[last].log, table.log, record, entry.position)
  table.marks = proof_only(table.marks.with_entry(entry.position, false))
  if record.location is none { table.deletion_count += 1 } else { table.chunk_count += 1 }
  proof append_is_counted((old @tables)[last], table, record)
  proof append_is_indexed(old self, table, @rows.cells(last), record, existing)
  proof append_is_marked((old @tables)[last], table, record)
  proof append_stays_fresh((old @tables)[last], table, record)
  true
}

// Seals the last table, and begins a new one with this record.
pub fn Bank.start_table(edit self, record: Record, probe: Probe) {
  proved require probe == @probe_of(record.id)
  claim @adds_only(record, old self) and @tables.size == (old @tables).size + 1
  claim every each: Record {
    @copies(each) == (old self).copies(each) + Int(each == record)
  }

  claim every position: u32 { @retired_in_last(position) is none }
  claim @extends(record, old self)

  @open_table()
  if not @append(record, probe, none) { panic("an empty table has room for a record") }
}

// Seals the last table, and begins an empty one.
pub fn Bank.open_table(edit self) {
  claim @tables.size == (old @tables).size + 1 and @tables[@tables.size - 1].is_empty()
  claim every at, was in old @tables { identical(@tables[at], was) }
  claim @rows.count == (old @rows).count and @thins(old self)
  claim every record: Record { @copies(record) == (old self).copies(record) }

  @rows.insert_tables(@tables.size, 1)
  @tables.push(Table { log: ChunkLog.new(@capacity) })
  proof empty_table_is_indexed(
    @tables[@tables.size - 1],
    @rows.cells(@tables.size - 1),
    @rows.count,
    @hasher,
  )
}

// Notes that a record is no longer needed, if that wasn't known. Its log stays as it is.
pub inline fn Bank.retire(edit self, slot: Slot, is_deletion: Bool) {
  proved require @record_in(slot) is not none

  spec retired = (old self).record_in(slot)
  spec was = (old self).entry_in(slot)

  claim @has_same_logs(old self) and @record_in(slot) == retired
  claim was is some(entry) and @entry_in(slot) == Entry { ..entry, is_retired: true }
  claim every each: Record {
    @copies(each) == (old self).copies(each) - Int(each == retired and was?.is_retired == false)
  }

  claim every position: u32 {
    is_this = slot.table() == @last_table() and position == was?.position
    @retired_in_last(position)
      == if is_this { retired } else { (old self).retired_in_last(position) }
  }

  claim @thins(old self)
  claim if (old self).counts_its_needs() { @counts_its_needs() }

  proof slot_is_marked(self, slot)
  spec cell = @rows.cell_in(slot)
  if not @rows.retire(slot) { return }

  edit table = @tables[slot.table()]
  table.marks = proof_only(table.marks.with_entry(cell.entry.position, true))
  if is_deletion { table.deletion_count -= 1 } else { table.chunk_count -= 1 }
  proof cuckoo.one_item_changes(@rows, slot, cell.retired(), old @rows)
  proof one_mark_changes(
    table.log,
    (old @tables)[slot.table()].marks,
    table.marks,
    cell.entry.position,
  )
  proof retiring_is_indexed(old self, table, @rows.cells(slot.table()), slot)
}

pub fn Bank.needed_positions(self, table: Int) -> BitSet {
  claim 0 <= table < @tables.size
    and every position: u32 { result.has(position) == @tables[table].needs(position) }

  proof if 0 <= table < @tables.size {
    needs_are_in_cells(@tables[table], @rows.cells(table), @rows.count, @hasher)
  }

  @rows.needed_positions(table, @capacity)
}

pub fn Bank.doubt_deletions(edit self, table: Int) {
  claim @has_records_of(old self)
  claim every record: Record { @copies(record) == (old self).copies(record) }

  @tables[table].may_have_needless_deletions = true
}

// `needed` has all of a table's needed positions but those of some deletions, which are retired.
pub fn Bank.settle_deletions(edit self, table: Int, needed: BitSet) {
  proved require @tables.get(table) is some(before) and before.is_thinned_to(needed)
  claim @tables.size == (old @tables).size
    and every at, was in old @tables { at == table or identical(@tables[at], was) }
  claim every record: Record {
    keeps_chunk(record, (old self).copies(record), @copies(record))
  }

  claim @thins(old self) and @has_same_logs(old self)
  claim every record: Record {
    was = (old @tables)[table]
    if picked_copies(was.log, needed, record) == was.copies(record) {
      @copies(record) == (old self).copies(record)
    }
  }

  edit settled = @tables[table]
  settled.may_have_needless_deletions = false
  if needed.count() == settled.needed_count() { return }
  settled.deletion_count = needed.count() - settled.chunk_count
  settled.marks = proof_only(marks_of(settled.marks, needed))
  @rows.retire_all_but(table, needed)
  proof thinning_keeps_chunks((old @tables)[table], needed)
  proof picks_are_needs(settled, needed)
  proof settling_is_indexed(
    (old @tables)[table],
    (old @rows).cells(table),
    settled,
    @rows.cells(table),
    @rows.count,
    @hasher,
    needed,
  )
}

// Removes each table that doesn't stay, and returns those.
pub fn Bank.remove_tables(edit self, stays: [Bool]) -> List<Table> {
  claim @tables.size == staying(stays).size and result.size == leaving(stays).size
  claim every now, was in staying(stays) { identical(@tables[now], (old @tables)[was]) }
  claim every now, was in leaving(stays) { identical(result[now], (old @tables)[was]) }
  claim every record: Record {
    @copies(record) + copies_in_tables(result, record) == (old self).copies(record)
  }

  @rows.retain_tables(stays)
  var removed = List<Table>()
  for at, table in take @tables.take() {
    invariant @tables.size == staying(stays[..at]).size
      and removed.size == leaving(stays[..at]).size
    invariant every now, was in staying(stays[..at]) { identical(@tables[now], (old @tables)[was]) }
    invariant every now, was in leaving(stays[..at]) { identical(removed[now], (old @tables)[was]) }
    invariant every record: Record {
      copies_in_tables(@tables, record) + copies_in_tables(removed, record)
        == copies_in_tables((old @tables)[..at], record)
    }

    if stays[at] { @tables.push(table) } else { removed.push(table) }
  }

  removed
}

pub fn Bank.into_only_table(take self) -> Table {
  claim identical(result, @tables[0])

  var tables = take @tables
  tables.remove(0)
}

// Moves the tables of `others`, which have one each, to just before the last table.
pub fn Bank.adopt(edit self, take others: List<Bank>) {
  proved require every other in others { other.hasher == @hasher }
  claim @tables.size > 0 and identical(@tables.last(), (old @tables).last())
  claim every record: Record {
    @copies(record) == (old self).copies(record) + copies_in_banks(others, record)
  }

  claim @tables.size == (old @tables).size + others.size
  claim every at in 0..(old @tables).size - 1 { identical(@tables[at], (old @tables)[at]) }
  claim if every other in others { other.tables.first()?.is_fresh() == true } {
    every at in (old @tables).size - 1..@tables.size - 1 { @tables[at].is_fresh() }
  }

  first = @last_table()
  @rows.insert_tables(first, others.size)
  for at, other in take others {
    invariant every record: Record {
      copies_in_tables(@tables, record)
        == (old self).copies(record) + copies_in_banks((old others)[..at], record)
    }

    invariant identical(@tables[first + at], (old @tables)[first])
    invariant @tables.size == (old @tables).size + at
    invariant every table in @tables { marks_each_latest(table.log, table.marks) }
    invariant every kept in 0..first { identical(@tables[kept], (old @tables)[kept]) }
    invariant if every each in old others { each.tables.first()?.is_fresh() == true } {
      every done in first..first + at { @tables[done].is_fresh() }
    }

    invariant @rows.cells(first + (old others).size) == (old @rows).cells(first)
    invariant every done in 0..first + at {
      @tables[done].log.capacity <= @rows.position_limit()
        and @tables[done].is_indexed_by(@rows.cells(done), @rows.count, @hasher)
    }

    @rows.copy_table(other.rows, first + at)
    @tables.insert(first + at, other.into_only_table())
  }
}

// Frees the rows' room for the tables that were removed.
pub fn Bank.free_spare_memory(edit self) {
  claim identical(self, old self)

  @rows.free_spare_memory()
}

// Adds the records that aren't saved yet to `plan`.
pub fn Bank.save_logs(edit self, edit plan: SavePlan, edit meter: ReadMeter) {
  claim @has_records_of(old self)
  claim every record: Record { @copies(record) == (old self).copies(record) }

  for at in 0..@tables.size {
    edit table = @tables[at]
    table.handed_over = plan.add_log(table.log, table.handed_over, edit meter)
  }
}

// Notes the file that the last table was just filled from, unless it took only some of the records.
// Then the next save copies each piece to a file of its own.
pub fn Bank.note_file(edit self, file: LogFile) {
  claim @has_records_of(old self)
  claim every record: Record { @copies(record) == (old self).copies(record) }

  edit table = @tables[@last_table()]
  if table.log.size() == file.record_count { table.handed_over = file }
}

// The memory that it takes apart from its logs.
pub fn Bank.byte_count(self) -> Int { @rows.byte_count() }

pub spec fn Table.is_empty(self) -> Bool {
  @log.size() == 0 and every position: u32 { not @marks.has(position) }
}

// The cells have an entry for each marked position, and no others. It's in one of the two buckets
// that the record's identifier leads to, and under that identifier's tag.
spec fn Table.is_indexed_by(self, cells: [Cell], row_count: RowCount, hasher: IdHasher) -> Bool {
  indexes(cells, row_count, hasher, @log, @marks)
}

spec fn indexes(
  cells: [Cell],
  row_count: RowCount,
  hasher: IdHasher,
  log: ChunkLog,
  marks: SpecMap<u32, Bool>,
) -> Bool {
  opaque

  (every position: u32 {
    not marks.has(position) or log.record_at(position) is not none
  })
    and every item: Item {
      copies_in(cells, row_count, item) == Int(
        marks.get(item.entry.position) == item.entry.is_retired
          and log.record_at(item.entry.position) is some(record)
          and item == probe_for(hasher.hash(record.id), row_count).item(item.entry)
      )
    }
}

// Whether the record at this position has an entry that isn't retired.
pub spec fn Table.needs(self, position: u32) -> Bool { @marks.get(position) == false }

// Whether the chunk has no entry here that's retired, or else none that isn't.
pub spec fn Table.lacks(self, id: ChunkId, is_retired: Bool) -> Bool {
  every position: u32 {
    @marks.get(position) != is_retired or @log.record_at(position)?.id != id
  }
}

pub spec fn Table.has_records_of(self, other: Table) -> Bool {
  identical(@log, other.log)
    and identical(@marks, other.marks)
    and @needless_count() == other.needless_count()
}

pub spec fn Table.needless_count(self) -> Int { @log.size() - @chunk_count - @deletion_count }

// Each chunk's latest record has an entry, so a chunk with no entry isn't in the log.
spec fn marks_each_latest(log: ChunkLog, marks: SpecMap<u32, Bool>) -> Bool {
  opaque

  every id: ChunkId {
    if log.latest_position(id) is some(position) { marks.has(position) }
  }
}

// It needs a record of each chunk that it has, as a table does when a merge has just made it.
pub spec fn Table.is_fresh(self) -> Bool { needs_each_latest(@log, @marks) }

spec fn needs_each_latest(log: ChunkLog, marks: SpecMap<u32, Bool>) -> Bool {
  opaque

  every record: Record {
    if needed_copies(log, marks, record) > 0 {
      log.latest(record.id) is not none
    } else {
      log.latest(record.id) != record
    }
  }
}

// It has one table, whose counts only say that every record is needed while the table is fresh.
pub spec fn Bank.counts_its_needs(self) -> Bool {
  @tables is [only]
    and only.log.capacity == @capacity
    and (only.needless_count() > 0 or (only.needless_count() == 0 and only.is_fresh()))
}

// A chunk's newest record in one table. A table that isn't there counts as an empty one.
pub spec fn Bank.latest_in(self, table: Int, id: ChunkId) -> Record? {
  (try @tables.get(table)).log.latest(id)
}

pub spec fn Bank.needed_in(self, table: Int, record: Record) -> Int {
  claim result >= 0

  if @tables.get(table) is some(found) { found.copies(record) } else { 0 }
}

// Each table has the records that it had, and needs no more of them.
pub spec fn Bank.thins(self, earlier: Bank) -> Bool {
  opaque

  (every table: Int {
    every id: ChunkId { @latest_in(table, id) == earlier.latest_in(table, id) }
  })
    and every table: Int {
      every record: Record {
        @needed_in(table, record) <= earlier.needed_in(table, record)
      }
    }
}

// The last table has one more record, which it needs.
pub spec fn Bank.extends(self, added: Record, earlier: Bank) -> Bool {
  opaque

  last = @tables.size - 1
  (every table: Int {
    every id: ChunkId {
      @latest_in(table, id)
        == if table == last and id == added.id { some(added) } else { earlier.latest_in(table, id) }
    }
  })
    and every table: Int {
      every record: Record {
        @needed_in(table, record)
          == earlier.needed_in(table, record) + Int(table == last and record == added)
      }
    }
}

// `needed` has the positions that the table needs, but for some deletions.
pub spec fn Table.is_thinned_to(self, needed: BitSet) -> Bool {
  every position: u32 {
    needed.has(position) == @needs(position) or (@needs(position) and @log.is_deletion_at(position))
  }
}

// How many times the table needs this record.
pub spec fn Table.copies(self, record: Record) -> Int { needed_copies(@log, @marks, record) }

spec fn needed_copies(log: ChunkLog, marks: SpecMap<u32, Bool>, record: Record) -> Int {
  opaque

  claim 0 <= result <= log.size()

  log.positions()
    .count(position => marks.get(position) == false and log.record_at(position) == record)
}

// How many times a log has this record at one of these positions.
pub spec fn picked_copies(log: ChunkLog, picks: BitSet, record: Record) -> Int {
  log.positions().count(position => picks.has(position) and log.record_at(position) == record)
}

pub spec fn copies_in_tables(tables: [Table], record: Record) -> Int {
  claim result >= 0

  tables.sum(table => table.copies(record))
}

pub spec fn Bank.copies(self, record: Record) -> Int { copies_in_tables(@tables, record) }

pub spec fn copies_in_banks(banks: [Bank], record: Record) -> Int {
  claim result >= 0

  banks.sum(bank => bank.copies(record))
}

// What a merge may do to a record's number of copies. It can only drop a deletion.
pub spec fn keeps_chunk(record: Record, before: Int, after: Int) -> Bool {
  after == before or (after < before and record.location is none)
}

// The numbers of the tables that don't stay, in order.
pub spec fn leaving(stays: [Bool]) -> [Int] {
  claim every table in result { 0 <= table < stays.size and not stays[table] }

  last = stays.last() else return []
  leaving(stays[..stays.size - 1]) + if last { [] } else { [stays.size - 1] }
}

pub spec fn Bank.needs_none_of(self, id: ChunkId) -> Bool {
  every table in @tables { table.lacks(id, is_retired: false) }
}

// The last table's record at this position, if its entry is retired.
pub spec fn Bank.retired_in_last(self, position: u32) -> Record? {
  table = try @tables.last()
  if table.marks.get(position) == true { table.log.record_at(position) } else { none }
}

pub spec fn Bank.is_other_chunk(self, slot: Slot?, id: ChunkId) -> Bool {
  if slot is some(at) { @record_in(at)?.id != id } else { true }
}

pub spec fn Bank.probe_of(self, id: ChunkId) -> Probe { probe_for(@hasher.hash(id), @rows.count) }

// A slot's entry, if it has one.
pub spec fn Bank.entry_in(self, slot: Slot) -> Entry? { item_in(@rows, slot)?.entry }

// The record that a slot's entry points at.
pub spec fn Bank.record_in(self, slot: Slot) -> Record? {
  (try @tables.get(slot.table())).log.record_at((try @entry_in(slot)).position)
}

pub spec fn Bank.holds(self, hit: Hit, id: ChunkId) -> Bool {
  @entry_in(hit.slot)?.position == hit.position
    and @record_in(hit.slot) == Record { id, location: hit.location }
}

pub spec fn Bank.has(self, record: Record) -> Bool {
  any table in @tables { table.log.has(record) }
}

pub spec fn Bank.has_log(self, log: ChunkLog) -> Bool {
  any table in @tables { identical(table.log, log) }
}

pub spec fn Bank.has_records_of(self, earlier: Bank) -> Bool {
  @capacity == earlier.capacity
    and @tables.size == earlier.tables.size
    and every at, table in earlier.tables { @tables[at].has_records_of(table) }
}

pub spec fn Bank.has_same_logs(self, earlier: Bank) -> Bool {
  @tables.size == earlier.tables.size
    and every at, table in earlier.tables { identical(@tables[at].log, table.log) }
}

// The record comes after the last log's earlier ones, or alone in a new log. Every other log is
// exactly as it was.
pub spec fn Bank.adds_only(self, record: Record, earlier: Bank) -> Bool {
  last = @tables.size - 1
  if last < 0 or not (last <= earlier.tables.size <= last + 1) { return false }
  before = if last < earlier.tables.size { earlier.tables[last].log.contents() } else { [] }
  @tables[last].log.contents() == before + [record]
    and (last == earlier.tables.size or @tables[last].log.keeps_all_of(earlier.tables[last].log))
    and every at in 0..last { identical(@tables[at].log, earlier.tables[at].log) }
}
