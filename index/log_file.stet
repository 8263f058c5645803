// A log's file, which is just its records from the oldest to the newest. README.md has the layout.

import crc
import ./chunk_log { ChunkLog, Location, ReadMeter, Record }

pub const record_size = 57

// How much of a log is saved, and where. The checksum is the CRC-64 of those records' bytes.
pub data LogFile { number: Int, record_count: Size = 0, checksum: u64 = 0 }

pub fn LogFile.byte_count(self) -> Int { @record_count * record_size }

// Returns the bytes to append to the file, and counts them as saved.
pub fn LogFile.catch_up(edit self, log: ChunkLog, edit meter: ReadMeter) -> List<u8> {
  spec first = old @record_count

  // The bytes read back as just the records that weren't saved, in their order.
  claim records_in(result) == log.contents()[first..] and result.size % record_size == 0
  claim @record_count == log.size() and @number == old @number

  var bytes = List.filled((log.size() - @record_count) * record_size, u8(0)), done = 0
  for position in log.in_order_from(@record_count) {
    invariant identical(_rest.log, log) and _rest.turn == first + done and done >= 0
    invariant bytes.size == (log.size() - first) * record_size
    invariant every turn in 0..done { record_in(bytes, turn) == log.contents()[first + turn] }

    store(edit bytes, done, log.read(position, edit meter))
    done += 1
  }

  @record_count = log.size()
  @checksum = crc.crc64(@checksum, bytes)
  bytes
}

// Returns the saved records' bytes, or none if the file doesn't begin with them.
pub fn LogFile.saved_part(self, file: [u8]) -> [u8]? {
  saved = try file.slice(0, @byte_count())
  if crc.crc64(0, saved) == @checksum { saved } else { none }
}

pub inline fn record_count(bytes: [u8]) -> Size { bytes.size / record_size }

// Whether a save could have written these bytes. Text never passes, since it has no byte 0 or 1.
pub fn looks_like_log(bytes: [u8]) -> Bool {
  whole = bytes[..record_count(bytes) * record_size]
  not whole.is_empty()
    and whole.chunks(record_size).all(item => item[32] == 1 or item[32..].all(byte => byte == 0))
}

// Returns the record that comes after `turn` others.
pub inline fn record_in(bytes: [u8], turn: Size) -> Record {
  decode(bytes.chunk(turn, record_size))
}

inline fn store(edit bytes: [u8], turn: Size, record: Record) {
  claim record_in(bytes, turn) == record
  claim every earlier in 0..turn { record_in(bytes, earlier) == record_in(old bytes, earlier) }

  encode(edit bytes.chunk(turn, record_size), record)
}

inline fn encode(edit item: [u8], record: Record) {
  proved require item.size == record_size
  claim decode(item) == record

  item[..32].copy_from(record.id)
  if record.location is some(location) {
    item[32] = 1
    item.store_le64(33, location.container)
    item.store_le64(41, location.offset)
    item.store_le64(49, location.length)
  } else {
    item[32..].fill(0)
  }
}

inline fn decode(item: [u8]) -> Record {
  var id = [u8(0); 32]
  id.copy_from(item[..32])
  if item[32] == 0 { return Record { id, location: none } }
  Record {
    id,
    location: Location {
      container: item.load_le64(33),
      offset: item.load_le64(41),
      length: item.load_le64(49),
    },
  }
}

// This slices each record itself, since `record_in` is ordinary code. That limits the size of the
// bytes, and `stet publish` can't show for every importer that calling it here wouldn't panic.
pub spec fn records_in(bytes: [u8]) -> [Record] {
  range_list(0, bytes.size / record_size)
    .map(turn => decode(bytes[turn * record_size..(turn + 1) * record_size]))
}

// A file that's been appended to has its earlier records, and then the new ones.
pub proof fn appending_keeps_records(file: List<u8>, size_before: Size) {
  require size_before <= file.size, size_before % record_size == 0
  claim records_in(file) == records_in(file[..size_before]) + records_in(file[size_before..])
}
