// The simulated disk: an append-only log, which is the only place where identifiers are kept.

// A chunk's full identifier, such as its SHA-256 or BLAKE3 digest.
pub type ChunkId = [u8; 32]

// Where the backup service keeps a chunk's bytes. The index only stores it and hands it back.
pub data Location { container: u64, offset: u64, length: u64 }

// A record with no location is a deletion.
pub data Record { id: ChunkId, location: Location? }

// Counts what would be a disk's work. No record can be read without one.
pub type ReadMeter { pub readonly count: Int }

pub fn ReadMeter.new() -> ReadMeter { ReadMeter { count: 0 } }

pub type ChunkLog { records: List<Record> }
  // Records are only ever added at the end.
  claim every method {
    @records.size >= (old @records).size and @records[..(old @records).size] == old @records
  }

pub fn ChunkLog.new() -> ChunkLog { ChunkLog { records: [] } }

pub fn ChunkLog.size(self) -> Size { @records.size }

pub fn ChunkLog.append(edit self, record: Record) {
  claim @records == old @records + [record]

  @records.push(record)
}

pub fn ChunkLog.read(self, position: Int, edit meter: ReadMeter) -> Record {
  require 0 <= position < @size()

  meter.count += 1
  @records[position]
}

// What the log holds, for claims, which aren't charged for reading it.
pub spec fn ChunkLog.contents(self) -> [Record] { @records }
