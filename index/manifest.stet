// A manifest is a small file that says which logs one save has, and how much of each. A save takes
// effect with its manifest's last byte. README.md has the layout.

import crc
import ./chunk_log { Capacity }
import ./log_file { LogFile }
import ./numbering { is_manifest }

const magic = "chunkix1"
const header_size = 24
const entry_size = 32
const checksum_size = 8

// The size of a manifest that lists no log.
pub const least_size = header_size + checksum_size

pub data SavedLog { file: LogFile, is_shrunk: Bool }

// The logs go from oldest to newest.
pub data Manifest { number: Int, capacity: Capacity, logs: List<SavedLog> = [] }

pub fn Manifest.encode(self) -> List<u8> {
  var bytes = copy magic.bytes
  bytes.put_le64(u64(@number))
  bytes.put_le64(u64(@capacity))
  for log in @logs {
    bytes.put_le64(u64(log.file.number))
    bytes.put_le64(u64(log.file.record_count))
    bytes.put_le64(log.file.checksum)
    bytes.put_le64(u64(log.is_shrunk))
  }

  bytes.put_le64(crc.crc64(0, bytes))
  bytes
}

// Whether the bytes begin as a manifest with this number does, even if they're cut short.
pub fn looks_like_manifest(number: Int, bytes: [u8]) -> Bool {
  bytes.starts_with(magic) and bytes.le64(8) is some(saved) and Size.of(saved) == number
}

// Returns none unless the bytes are a whole manifest that was saved under this number.
pub fn Manifest.decode(number: Int, bytes: [u8]) -> Manifest? {
  if not is_manifest(number) { return none }
  end = bytes.size - checksum_size
  if bytes.size < least_size or (end - header_size) % entry_size != 0 { return none }
  if not looks_like_manifest(number, bytes) { return none }
  if bytes.load_le64(end) != crc.crc64(0, bytes[..end]) { return none }

  var manifest = Manifest { number, capacity: try Capacity.of(bytes.load_le64(16)) }
  for entry in bytes[header_size..end].chunks(entry_size) {
    file = LogFile {
      number: try Size.of(entry.load_le64(0)),
      record_count: try Size.of(entry.load_le64(8)),
      checksum: entry.load_le64(16),
    }

    manifest.logs.push(SavedLog { file, is_shrunk: entry.load_le64(24) != 0 })
  }

  if manifest.is_possible() { manifest } else { none }
}

// Whether a save could have written it. A checksum is easy to forge, and reopening and later saves
// rely on all of these.
fn Manifest.is_possible(self) -> Bool {
  numbers = Set.of(@logs.map(log => log.file.number))
  numbers.size == @logs.size
    and numbers.all(number => number < @number and not is_manifest(number))
    and @logs.all(log => 1 <= log.file.record_count <= @capacity)
    and @logs.chunks_by(log => log.is_shrunk).count(run => run[0].is_shrunk) <= 1
    and @logs.last()?.is_shrunk != true
    and @logs.sum(log => i128(if log.is_shrunk { log.file.record_count } else { 0 }))
      <= @capacity / 2
}
