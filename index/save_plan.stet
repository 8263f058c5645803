// Works out the steps that bring the caller's files up to date.
//
// A save adds to the logs' files, then writes a new manifest, and only then deletes what the old
// one needed. So wherever it stops, the newest whole manifest has all of its records.

import ./chunk_log { Capacity, ChunkLog, ReadMeter }
import ./folder { ReopenError, is_before_first_save, newest_manifest }
import ./log_file { LogFile, looks_like_log }
import ./manifest { Manifest, SavedLog, looks_like_manifest }
import ./numbering { Numbering, first_manifest_number, is_manifest }

// Each case begins with a file's number.
pub type Step = append(Int, List<u8>) | delete(Int) | cut(Int, Size)

pub type SaveError = other_save | foreign(Int) | damaged(Int) | missing(Int)

pub SaveError is Shown {
  fn text(self) -> Text {
    match self {
      :other_save => "the files don't hold the save that this index last made or was reopened from"
      :foreign(number) => "file {number} isn't one of the index's, so move it away and save again"
      :damaged(number) => ReopenError.damaged(number).text()
      :missing(number) => ReopenError.missing(number).text()
    }
  }
}

// The saves that an index accepts in its files: the one that it last saw there, and each that its
// steps since would make. If it last saw no save at all, there may still be none.
pub type OwnSaves { manifests: List<Manifest>, may_be_none: Bool }

pub fn OwnSaves.new(take last_seen: Manifest?) -> OwnSaves {
  seen = last_seen else return OwnSaves { manifests: [], may_be_none: true }
  OwnSaves { manifests: [seen], may_be_none: false }
}

// A save whose steps are being worked out. Begin it, add each of the index's logs, and finish it.
pub type SavePlan {
  // The manifest that it replaces. A first save begins by writing an empty one.
  previous: Manifest,
  is_first: Bool,

  // Where `previous` lists each log, by its file's number.
  places: Map<Int, Int>,
  numbering: Numbering,
  steps: List<Step> = [],
}

// Goes by what the files hold, so it doesn't matter how far the last save got. The first steps
// clear away what that left, and the rest can then use the same numbers.
pub fn SavePlan.begin<E>(
  own_saves: OwnSaves,
  capacity: Capacity,
  sizes: Map<Int, Int>,
  read: fn(Int) -> List<u8> fails E,
) -> SavePlan fails SaveError | E {
  previous = newest_manifest(sizes, number => Manifest.decode(number, read(number))) else {
    if not (own_saves.may_be_none and is_before_first_save(sizes)) { fail SaveError.other_save }
    return SavePlan.first(capacity, sizes)
  }

  if not own_saves.manifests.has(previous) { fail SaveError.other_save }
  var plan = SavePlan.after(previous, is_first: false)
  plan.cut_unsaved_ends(sizes)
  plan.clear_leftovers(sizes, read)
  plan
}

fn SavePlan.after(take previous: Manifest, is_first: Bool) -> SavePlan {
  var places = Map<Int, Int>()
  for at, log in previous.logs { places[log.file.number] = at }
  SavePlan { numbering: Numbering.after(previous.number), previous, is_first, places }
}

// With the empty manifest, a log is never there without one, so losing one isn't taken for a crash.
fn SavePlan.first(capacity: Capacity, sizes: Map<Int, Int>) -> SavePlan {
  empty = Manifest { number: first_manifest_number, capacity }
  var plan = SavePlan.after(empty, is_first: true)
  if sizes.has(empty.number) { plan.steps.push(:delete(empty.number)) }
  plan.steps.push(:append(empty.number, empty.encode()))
  plan
}

// Cuts each listed log back to its saved records, and fails if one doesn't have them all.
fn SavePlan.cut_unsaved_ends(edit self, sizes: Map<Int, Int>) fails SaveError {
  for log in @previous.logs {
    (number, saved_size) = (log.file.number, log.file.byte_count())
    size = sizes.get(number) else fail :missing(number)
    if size < saved_size { fail :damaged(number) }
    if size > saved_size { @steps.push(:cut(number, saved_size)) }
  }
}

// Deletes the files that aren't listed, if saves could have left them all. Each has to look
// like a log or a manifest, except the one that was being written, which may hold anything. That's
// the next log in turn or the manifest after it, and it goes first, while it's still the next.
fn SavePlan.clear_leftovers<E>(edit self, sizes: Map<Int, Int>, read: fn(Int) -> List<u8> fails E)
    fails SaveError | E {
  unlisted =
    sizes.keys().filter(number => number != @previous.number and not @places.has(number)).sorted()
  var interrupted = Numbering.after(@previous.number)
  for number in unlisted {
    bytes = read(number)
    is_own = if is_manifest(number) {
      looks_like_manifest(number, bytes)
    } else {
      looks_like_log(bytes)
    }

    if is_own {
      if number == interrupted.next_log { interrupted.take_log() }
    } else if number != interrupted.next_log and number != interrupted.next_manifest() {
      fail SaveError.foreign(number)
    }
  }

  for number in reverse unlisted { @steps.push(:delete(number)) }
}

// Appends the records that a log's file lacks, and returns the file as that will leave it. A log
// has no file until it has a record.
pub fn SavePlan.add_log(
  edit self,
  log: ChunkLog,
  handed_over: LogFile?,
  edit meter: ReadMeter,
) -> LogFile? {
  stored = @stored_part(handed_over)
  if log.size() == (stored?.record_count else 0) { return stored }
  var file = stored else LogFile { number: @numbering.take_log() }
  @steps.push(:append(file.number, file.catch_up(log, edit meter)))
  file
}

// Only the manifest knows how much of what the last save handed over was stored.
fn SavePlan.stored_part(self, handed_over: LogFile?) -> LogFile? {
  number = try handed_over?.number
  @previous.logs[try @places.get(number)].file
}

// Returns all of the steps, and the saves that the files may hold once any of them are done. `logs`
// has the file of every log in the index, from the oldest to the newest.
pub fn SavePlan.finish(take self, take logs: List<SavedLog>) -> (List<Step>, OwnSaves) {
  SavePlan { previous, is_first, numbering, steps: earlier_steps, .. } = take self
  var steps = earlier_steps
  if logs == previous.logs {
    return (steps, OwnSaves { manifests: [previous], may_be_none: is_first })
  }

  next = Manifest { number: numbering.next_manifest(), capacity: previous.capacity, logs }
  steps.push(:append(next.number, next.encode()))
  steps.push(:delete(previous.number))

  kept = Set.of(next.logs.map(log => log.file.number))
  for log in previous.logs {
    if not kept.has(log.file.number) { steps.push(:delete(log.file.number)) }
  }

  (steps, OwnSaves { manifests: [previous, next], may_be_none: is_first })
}
