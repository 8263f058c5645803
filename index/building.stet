// Builds new tables from records, each in a bank of its own. A merge builds its tables this way,
// and reopening builds the shrunk ones again.

import bitset { BitSet }
import ./bank { Bank, copies_in_banks, picked_copies }
import ./chunk_log { Capacity, ChunkLog, ReadMeter, Record }
import ./history { are_fresh }
import ./id_hash { IdHasher }
import ./shrunk { are_lone_tables }
import ./sparseness { fits_in_half }

// How many records are copied at a time.
const batch_size = 64

// A log that's being merged, and the positions of its records that are still needed.
pub data Source { log: ChunkLog, needed: BitSet }

// Copies the needed records to new tables, each in a bank of its own. One that will be sparse is
// only as large as it has to be, and each old log is freed as soon as it has been read.
pub fn rebuild(
  take sources: List<Source>,
  capacity: Capacity,
  hasher: IdHasher,
  edit meter: ReadMeter,
) -> List<Bank> {
  claim are_lone_tables(result, hasher) and are_fresh(result)
  claim every record: Record {
    copies_in_banks(result, record) == copies_in_sources(sources, record)
  }

  var builder = Builder { capacity, remaining: sources.sum(source => source.needed.count()) }
  for source in take sources { builder.copy_source(source, hasher, edit meter) }

  builder.banks
}

// `remaining` is how many records are still to be copied.
type Builder {
  capacity: Capacity,
  remaining: Int,
  banks: List<Bank> = [],
  batch: List<(Record, u64)> = [],
}

fn Builder.copy_source(edit self, source: Source, hasher: IdHasher, edit meter: ReadMeter) {
  proved require are_lone_tables(@banks, hasher) and are_fresh(@banks)
  claim are_lone_tables(@banks, hasher) and are_fresh(@banks)
  claim every record: Record {
    copies_in_banks(@banks, record)
      == copies_in_banks(old @banks, record) + picked_copies(source.log, source.needed, record)
  }

  var batch = [u32(0); batch_size], count = 0
  for position in source.log.in_order() {
    spec passed = source.log.positions()[.._rest.turn]

    invariant identical(_rest.log, source.log)
      and 0 <= count < batch_size
      and are_lone_tables(@banks, hasher)
      and are_fresh(@banks)
    invariant every record: Record {
      copies_in_banks(@banks, record) + copies_at(source.log, batch[..count], record)
        == copies_in_banks(old @banks, record)
          + passed.count(each => source.needed.has(each) and source.log.record_at(each) == record)
    }

    // About half are needed, so a branch on that would often go wrong.
    spec waiting = batch[..count]
    batch[count] = position
    count += Int(source.needed.has(position))
    prove batch[..count] == if source.needed.has(position) { waiting + [position] } else { waiting }
    if count < batch_size { continue }
    @copy_records(source.log, batch, hasher, edit meter)
    count = 0
  }

  @copy_records(source.log, batch[..count], hasher, edit meter)
}

// Starts loading every record's rows before it inserts any, so that their cache misses overlap.
fn Builder.copy_records(
  edit self,
  log: ChunkLog,
  positions: [u32],
  hasher: IdHasher,
  edit meter: ReadMeter,
) {
  proved require are_lone_tables(@banks, hasher) and are_fresh(@banks)
  claim are_lone_tables(@banks, hasher) and are_fresh(@banks)
  claim every record: Record {
    copies_in_banks(@banks, record)
      == copies_in_banks(old @banks, record) + copies_at(log, positions, record)
  }

  @batch.clear()
  for done, position in positions {
    invariant @batch.size == done and every at, (record, hash) in @batch {
      log.record_at(positions[at]) == record and hash == hasher.hash(record.id)
    }

    record = log.read(position, edit meter)
    hash = hasher.hash(record.id)
    if @banks.last() is some(bank) { bank.probe(hash) }
    @batch.push((record, hash))
  }

  for done, (record, hash) in @batch {
    invariant every each: Record {
      copies_in_banks(@banks, each)
        == copies_in_banks(old @banks, each) + copies_at(log, positions[..done], each)
    }

    add_to_last(edit @banks, record, hash, @remaining, @capacity, hasher)
    @remaining -= 1
  }
}

// Appends a record to the last of these tables, or else to a new one. `remaining` counts it and the
// records that will follow it.
pub inline fn add_to_last(
  edit banks: List<Bank>,
  record: Record,
  hash: u64,
  remaining: Int,
  capacity: Capacity,
  hasher: IdHasher,
) {
  proved require are_lone_tables(banks, hasher) and hash == hasher.hash(record.id)
  claim are_lone_tables(banks, hasher) and history.extends(banks, record, old banks)
  claim if are_fresh(old banks) { are_fresh(banks) }
  claim every each: Record {
    copies_in_banks(banks, each) == copies_in_banks(old banks, each) + Int(each == record)
  }

  spec var padded = banks
  while not (edit banks.last() is some(bank) and bank.append(record, bank.probe(hash), none)) {
    invariant are_lone_tables(banks, hasher) and identical(banks, padded)
    invariant (old banks).is_prefix_of(banks)
    invariant every at in (old banks).size..banks.size {
      banks[at].tables[0].log.size() == 0 and banks[at].tables[0].needless_count() == 0
    }

    invariant every each: Record {
      copies_in_banks(banks, each) == copies_in_banks(old banks, each)
    }

    room = if fits_in_half(remaining, capacity) { remaining } else { capacity }
    banks.push(Bank.new(room, hasher))
    spec padded = banks
  }

  proof history.last_extends(banks, record, padded, old banks)
}

pub spec fn copies_in_sources(sources: [Source], record: Record) -> Int {
  sources.sum(source => picked_copies(source.log, source.needed, record))
}

spec fn copies_at(log: ChunkLog, positions: [u32], record: Record) -> Int {
  positions.count(position => log.record_at(position) == record)
}
