// What the caller's numbered files hold, and the steps that bring them up to date.
//
// A save adds to the logs' files, then writes a new manifest, and only then deletes what the old
// one needed. So wherever it stops, the newest whole manifest has all of its records.

import ./chunk_log { Capacity, ChunkLog, ReadMeter }
import ./log_file { LogFile }
import ./manifest { Manifest, SavedLog, is_manifest }

// Each case begins with a file's number.
pub type Step = append(Int, List<u8>) | delete(Int) | cut(Int, Size)

pub data File { number: Int, bytes: List<u8> }

pub type OpenError = wrong_capacity(Capacity) | damaged(Int) | missing(Int?)

pub OpenError is Shown {
  fn text(self) -> Text {
    match self {
      :wrong_capacity(saved) => "the index was saved with a table capacity of {saved}"
      :damaged(number) => "the index's file {number} is damaged"
      :missing(some(number)) => "the index's file {number} is missing"
      :missing(none) => "the index's manifest is missing"
    }
  }
}

// The files as they are once the caller has done every step so far. `cleanup` clears away what an
// interrupted save left. It goes first in the next save, which can then use the same numbers.
pub type Folder { manifest: Manifest? = none, cleanup: List<Step> = [] }

pub fn Folder.new() -> Folder { Folder {} }

// The bytes of a log's saved records, which match their checksum.
pub data CheckedLog { file: LogFile, is_shrunk: Bool, bytes: [u8] }

// Finds the last save that took effect, and returns its logs from the oldest to the newest.
pub fn Folder.open(capacity: Capacity, files: [File]) -> (Folder, List<CheckedLog>)
    fails OpenError {
  if files.is_empty() { return (Folder {}, []) }
  if files is [only] and only.number == 0 and only.bytes.size < manifest.least_size {
    return (Folder { cleanup: [:delete(0)] }, [])
  }

  var places = Map<Int, Int>()
  for at, file in files {
    if places.put(file.number, at) is not none { fail :damaged(file.number) }
  }

  last = newest_manifest(files)
  if last.capacity != capacity { fail :wrong_capacity(last.capacity) }

  var logs = List<CheckedLog>(), cleanup = List<Step>()
  for at, log in last.logs {
    number = log.file.number
    stored = files[places.swap_remove(number) else fail :missing(number)].bytes
    bytes = log.file.saved_part(stored) else fail :damaged(number)
    if stored.size > bytes.size {
      // No save adds to a log once it has been saved as a sealed one.
      if at < last.logs.size - 1 { fail :damaged(number) }
      cleanup.push(:cut(number, bytes.size))
    }

    logs.push(CheckedLog { file: log.file, is_shrunk: log.is_shrunk, bytes })
  }

  places.swap_remove(last.number)
  for number in places.keys().sorted() { cleanup.push(:delete(number)) }
  (Folder { manifest: last, cleanup }, logs)
}

// A finished save leaves only its own manifest, so a damaged one has no older one to fall back on.
fn newest_manifest(files: [File]) -> Manifest fails OpenError {
  var whole = files.filter_map(file => Manifest.decode(file.number, file.bytes))
  whole.sort_by(each => each.number)
  whole.pop() else {
    numbers = files.map(file => file.number).filter(is_manifest)
    fail if numbers.min() is some(oldest) { :damaged(oldest) } else { :missing(none) }
  }
}

// A save whose steps are being worked out. Its files are numbered above the last manifest.
pub type Save { previous: Manifest, next_log_number: Int, steps: List<Step> }

pub fn Folder.begin_save(edit self, capacity: Capacity) -> Save {
  var steps = @cleanup.take()
  previous = @manifest.take() else {
    // With this, a log is never there without a manifest, so losing one isn't taken for a crash.
    empty = Manifest { number: 0, capacity }
    steps.push(:append(empty.number, empty.encode()))
    empty
  }

  Save { next_log_number: previous.number + 1, previous, steps }
}

// Appends the records that a log's file lacks. A log has no file until it has a record.
pub fn Save.add_log(edit self, log: ChunkLog, edit file: LogFile?, edit meter: ReadMeter) {
  if log.size() == (file?.record_count else 0) { return }
  var grown = file else {
    @next_log_number += 2
    LogFile { number: @next_log_number - 2 }
  }

  @steps.push(:append(grown.number, grown.catch_up(log, edit meter)))
  file = grown
}

// `logs` has the file of every log in the index, from the oldest to the newest.
pub fn Folder.end_save(edit self, take save: Save, take logs: List<SavedLog>) -> List<Step> {
  Save { previous, next_log_number, steps: earlier_steps } = take save
  var steps = earlier_steps
  if logs == previous.logs {
    @manifest = previous
    return steps
  }

  next = Manifest { number: next_log_number + 1, capacity: previous.capacity, logs }
  steps.push(:append(next.number, next.encode()))
  steps.push(:delete(previous.number))

  kept = Set.of(next.logs.map(log => log.file.number))
  for log in previous.logs {
    if not kept.has(log.file.number) { steps.push(:delete(log.file.number)) }
  }

  @manifest = next
  steps
}
