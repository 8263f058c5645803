// Finds the last save that took effect, among the caller's numbered files.

import ./chunk_log { Capacity }
import ./log_file { LogFile, looks_like_log }
import ./manifest { Manifest }
import ./numbering { first_manifest_number, is_manifest }

pub data File { number: Int, bytes: List<u8> }

pub type ReopenError = wrong_capacity(Capacity) | damaged(Int) | missing(Int?)

pub ReopenError is Shown {
  fn text(self) -> Text {
    match self {
      :wrong_capacity(saved) => "the index was saved with a table capacity of {saved}"
      :damaged(number) => "the index's file {number} is damaged"
      :missing(some(number)) => "the index's file {number} is missing"
      :missing(none) => "the index's manifest is missing"
    }
  }
}

// Whether there's nothing but what a crash can leave of the first manifest.
pub fn is_before_first_save(sizes: Map<Int, Int>) -> Bool {
  sizes.all((number, size) => number == first_manifest_number and size < manifest.least_size)
}

// The bytes of a log's saved records, which match their checksum.
pub data CheckedLog { file: LogFile, is_shrunk: Bool, bytes: [u8] }

// The logs go from the oldest to the newest. There's no manifest before the first save.
pub data LastSave { manifest: Manifest?, logs: List<CheckedLog> }

pub fn last_save(capacity: Capacity, files: [File]) -> LastSave fails ReopenError {
  var places = Map<Int, Int>()
  for at, file in files {
    if places.put(file.number, at) is not none { fail :damaged(file.number) }
  }

  sizes = Map.of(files, file => (file.number, file.bytes.size))
  if is_before_first_save(sizes) { return LastSave { manifest: none, logs: [] } }

  last = newest_manifest(sizes, number => Manifest.decode(number, files[places[number]].bytes))
    else fail why_no_manifest(files)
  if last.capacity != capacity { fail :wrong_capacity(last.capacity) }

  var logs = List<CheckedLog>()
  for at, log in last.logs {
    number = log.file.number
    stored = files[places.get(number) else fail :missing(number)].bytes
    bytes = log.file.saved_part(stored) else fail :damaged(number)

    // No save adds to a log once it has been saved as a sealed one.
    if stored.size > bytes.size and at < last.logs.size - 1 { fail :damaged(number) }
    logs.push(CheckedLog { file: log.file, is_shrunk: log.is_shrunk, bytes })
  }

  LastSave { manifest: last, logs }
}

// Returns the whole manifest with the highest number. `decode` reads one file as a manifest. A
// finished save leaves only its own, so a damaged one has no older one to fall back on.
pub fn newest_manifest<E>(sizes: Map<Int, Int>, decode: fn(Int) -> Manifest? fails E) -> Manifest?
    fails E {
  for number in reverse sizes.keys().filter(is_manifest).sorted() {
    if decode(number) is some(whole) { return whole }
  }

  none
}

// It only says that the manifest is lost if all that's left is logs.
fn why_no_manifest(files: [File]) -> ReopenError {
  numbers = files.filter_map(file => {
    if is_manifest(file.number) or not looks_like_log(file.bytes) { file.number } else { none }
  })

  if numbers.min() is some(oldest) { :damaged(oldest) } else { :missing(none) }
}
