// What the caller's numbered files hold, and the steps that bring them up to date.
//
// A save adds to the logs' files, then writes a new manifest, and only then deletes what the old
// one needed. So wherever it stops, the newest whole manifest has all of its records.

import ./chunk_log { Capacity, ChunkLog, ReadMeter }
import ./log_file { LogFile, looks_like_log }
import ./manifest { Manifest, SavedLog, is_manifest, looks_like_manifest }

// Each case begins with a file's number.
pub type Step = append(Int, List<u8>) | delete(Int) | cut(Int, Size)

pub data File { number: Int, bytes: List<u8> }

pub type OpenError = wrong_capacity(Capacity) | damaged(Int) | missing(Int?)

pub OpenError is Shown {
  fn text(self) -> Text {
    match self {
      :wrong_capacity(saved) => "the index was saved with a table capacity of {saved}"
      :damaged(number) => "the index's file {number} is damaged"
      :missing(some(number)) => "the index's file {number} is missing"
      :missing(none) => "the index's manifest is missing"
    }
  }
}

pub type SaveError = other_save | foreign(Int) | damaged(Int) | missing(Int)

pub SaveError is Shown {
  fn text(self) -> Text {
    match self {
      :other_save => "the files don't hold the save that this index last made or was reopened from"
      :foreign(number) => "file {number} isn't one of the index's, so move it away and save again"
      :damaged(number) => OpenError.damaged(number).text()
      :missing(number) => OpenError.missing(number).text()
    }
  }
}

// The saves that an index may find in its files: the one that it last saw there, and each that its
// steps since would make. None stands for no save at all.
pub type Folder { own_saves: List<Manifest?> }

pub fn Folder.new() -> Folder { Folder { own_saves: [none] } }

// Whether there's nothing but what a crash can leave of the first manifest.
fn is_before_first_save(sizes: Map<Int, Int>) -> Bool {
  sizes.all((number, size) => number == 0 and size < manifest.least_size)
}

// The bytes of a log's saved records, which match their checksum.
pub data CheckedLog { file: LogFile, is_shrunk: Bool, bytes: [u8] }

// Finds the last save that took effect, and returns its logs from the oldest to the newest.
pub fn Folder.open(capacity: Capacity, files: [File]) -> (Folder, List<CheckedLog>)
    fails OpenError {
  var places = Map<Int, Int>()
  for at, file in files {
    if places.put(file.number, at) is not none { fail :damaged(file.number) }
  }

  if is_before_first_save(Map.of(files, file => (file.number, file.bytes.size))) {
    return (Folder.new(), [])
  }

  last = newest_manifest(files)
  if last.capacity != capacity { fail :wrong_capacity(last.capacity) }

  var logs = List<CheckedLog>()
  for at, log in last.logs {
    number = log.file.number
    stored = files[places.get(number) else fail :missing(number)].bytes
    bytes = log.file.saved_part(stored) else fail :damaged(number)

    // No save adds to a log once it has been saved as a sealed one.
    if stored.size > bytes.size and at < last.logs.size - 1 { fail :damaged(number) }
    logs.push(CheckedLog { file: log.file, is_shrunk: log.is_shrunk, bytes })
  }

  (Folder { own_saves: [last] }, logs)
}

// A finished save leaves only its own manifest, so a damaged one has no older one to fall back on.
fn newest_manifest(files: [File]) -> Manifest fails OpenError {
  var whole = files.filter_map(file => Manifest.decode(file.number, file.bytes))
  whole.sort_by(each => each.number)
  whole.pop() else {
    // It only says that the manifest is lost if all that's left is logs.
    numbers = files.filter_map(file => {
      if is_manifest(file.number) or not looks_like_log(file.bytes) { file.number } else { none }
    })

    fail if numbers.min() is some(oldest) { :damaged(oldest) } else { :missing(none) }
  }
}

// A save whose steps are being worked out. Its files are numbered above the last manifest.
pub type Save {
  found: Manifest?,
  previous: Manifest,
  saved_logs: Map<Int, LogFile>,
  next_log_number: Int,
  steps: List<Step>,
}

// Goes by what the files hold, so it doesn't matter how far the last save got. The first steps
// clear away what that left, and the rest can then use the same numbers.
pub fn Folder.begin_save<E>(
  self,
  capacity: Capacity,
  sizes: Map<Int, Int>,
  read: fn(Int) -> List<u8> fails E,
) -> Save fails SaveError | E {
  var found: Manifest? = none
  for number in reverse sizes.keys().filter(is_manifest).sorted() {
    found = Manifest.decode(number, read(number))
    if found is not none { break }
  }

  if not @own_saves.has(found) or (found is none and not is_before_first_save(sizes)) {
    fail SaveError.other_save
  }

  previous = found else Manifest { number: 0, capacity }
  saved_logs = Map.of(previous.logs, log => (log.file.number, log.file))
  var steps = List<Step>()
  for number, file in saved_logs {
    size = sizes.get(number) else fail SaveError.missing(number)
    if size < file.byte_count() { fail SaveError.damaged(number) }
    if size > file.byte_count() { steps.push(:cut(number, file.byte_count())) }
  }

  if found is none {
    // With this, a log is never there without a manifest, so losing one isn't taken for a crash.
    if sizes.has(previous.number) { steps.push(:delete(previous.number)) }
    steps.push(:append(previous.number, previous.encode()))
  } else {
    unlisted =
      sizes.keys().filter(number => number != previous.number and not saved_logs.has(number))
    steps.append(clear_leftovers(unlisted.sorted(), previous.number + 1, read))
  }

  Save { next_log_number: previous.number + 1, found, previous, saved_logs, steps }
}

// Returns the steps that delete these files, if saves could have left them all. Each has to look
// like a log or a manifest, except the one that was being written, which may hold anything. That's
// the next log in turn or the manifest after it, and it goes first, while it's still the next.
fn clear_leftovers<E>(
  sorted_numbers: [Int],
  first_log_number: Int,
  read: fn(Int) -> List<u8> fails E,
) -> List<Step> fails SaveError | E {
  var next_log = first_log_number
  for number in sorted_numbers {
    bytes = read(number)
    is_own = if is_manifest(number) {
      looks_like_manifest(number, bytes)
    } else {
      looks_like_log(bytes)
    }

    if is_own {
      if number == next_log { next_log += 2 }
    } else if number != next_log and number != next_log + 1 {
      fail SaveError.foreign(number)
    }
  }

  sorted_numbers.reversed().map(number => Step.delete(number))
}

// Appends the records that a log's file lacks. A log has no file until it has a record.
pub fn Save.add_log(edit self, log: ChunkLog, edit file: LogFile?, edit meter: ReadMeter) {
  // Only the manifest knows how much of what the last save handed over was stored.
  if file is some(handed_over) { file = @saved_logs.get(handed_over.number) }
  if log.size() == (file?.record_count else 0) { return }
  var grown = file else {
    @next_log_number += 2
    LogFile { number: @next_log_number - 2 }
  }

  @steps.push(:append(grown.number, grown.catch_up(log, edit meter)))
  file = grown
}

// `logs` has the file of every log in the index, from the oldest to the newest.
pub fn Folder.end_save(edit self, take save: Save, take logs: List<SavedLog>) -> List<Step> {
  Save { found, previous, next_log_number, steps: earlier_steps, .. } = take save
  var steps = earlier_steps
  @own_saves = [found]
  if found is none { @own_saves.push(previous) }
  if logs == previous.logs { return steps }

  next = Manifest { number: next_log_number + 1, capacity: previous.capacity, logs }
  steps.push(:append(next.number, next.encode()))
  steps.push(:delete(previous.number))

  kept = Set.of(next.logs.map(log => log.file.number))
  for log in previous.logs {
    if not kept.has(log.file.number) { steps.push(:delete(log.file.number)) }
  }

  @own_saves.push(next)
  steps
}
