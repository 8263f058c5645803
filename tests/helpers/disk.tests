// A caller's numbered files, kept in memory.

import locator { Locator, SaveStep, SavedFile }
import random { Rng }

pub data Disk { files: Map<Int, List<u8>> = Map() }

pub fn Disk.apply(edit self, step: SaveStep) {
  match step {
    :append(number, bytes) => @files.get_or_insert(number, []).extend(bytes)
    :delete(number) => expect @files.swap_remove(number) is not none
    :cut(number, size) => {
      edit bytes = @files.get(number) else panic("there's no file to cut")
      expect size < bytes.size
      bytes.truncate(size)
    }
  }
}

// Calls `visit` with the files at each point where a crash could stop these steps. An append may
// stop after any number of its bytes, even none.
pub fn Disk.each_crash(self, steps: [SaveStep], visit: fn(Disk)) {
  var disk = copy self
  for step in steps {
    visit(disk)
    if step is :append(number, bytes) {
      for size in 0..bytes.size {
        var torn = copy disk
        torn.apply(:append(number, copy bytes[..size]))
        visit(torn)
      }
    }

    disk.apply(step)
  }
}

// Does these steps up to a point that it draws, which may be inside an append, or after the last
// step. It returns how many were done in full.
pub fn Disk.stop_at_random(edit self, steps: [SaveStep], edit rng: Rng) -> Int {
  done = rng.below(steps.size + 1)
  for step in steps[..done] { @apply(step) }
  if steps.get(done) is some(:append(number, bytes)) and rng.below(4) > 0 {
    size = rng.below(bytes.size + 1)
    @apply(:append(number, copy bytes[..size]))
    if size == bytes.size { return done + 1 }
  }

  done
}

// The files, from the last that was made to the first.
pub fn Disk.list(self) -> List<SavedFile> {
  @files.map((number, bytes) => SavedFile { number, bytes }).reversed()
}

pub fn Disk.reopen(self, capacity: Int, seed: u64) -> Locator {
  Locator.reopen(capacity, seed, @list())
}

pub fn Disk.byte_count(self) -> Int { @files.values().sum(bytes => bytes.size) }

pub fn Disk.sizes(self) -> Map<Int, Int> {
  Map.of_pairs(@files.map((number, bytes) => (number, bytes.size)))
}

pub fn Disk.steps_to_save(self, edit index: Locator) -> List<SaveStep> {
  index.save(@sizes(), number => @files[number])
}

// Does a whole save, checks the rules that every save keeps, and returns how many records it
// handed over.
pub fn Disk.save(edit self, edit index: Locator) -> ignorable Int {
  before = index.stats()
  steps = @steps_to_save(edit index)
  for step in steps { @apply(step) }

  after = index.stats()
  handed_over = after.log_reads - before.log_reads
  expect locator.Stats { ..after, log_reads: before.log_reads } == before
  expect appended_by(steps) <= 128 * handed_over + 256 * after.tables
  expect @byte_count() <= 128 * after.log_records + 256 * after.tables
  expect @steps_to_save(edit index).is_empty() and index.stats() == after
  handed_over
}

pub fn appended_by(steps: [SaveStep]) -> Int {
  steps.sum(step => if step is :append(_, bytes) { bytes.size } else { 0 })
}
