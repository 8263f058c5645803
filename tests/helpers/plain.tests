// The plain version of the index: logs that are searched from the newest record back, with no tags
// and no bookkeeping. It seals a table early only if its chunks can't all fit in their buckets.

import locator { ChunkId, Location }
import ../../index/cuckoo { can_all_fit }
import ../../index/id_hash { IdHasher }

data Entry { id: ChunkId, location: Location? }

// `saved_count` is how many of its entries a save has handed over.
data Log { capacity: Int, entries: List<Entry> = [], saved_count: Int = 0 }

// The logs go from oldest to newest, and the last is open.
pub type PlainLocator { capacity: Int, hasher: IdHasher, logs: List<Log> }

pub fn PlainLocator.new(capacity: Int, seed: u64) -> PlainLocator {
  PlainLocator { capacity, hasher: IdHasher.new(seed), logs: [Log { capacity }] }
}

pub fn PlainLocator.get(self, id: ChunkId) -> Location? {
  for log in reverse @logs {
    if log.entries.last_where(entry => entry.id == id) is some(entry) { return entry.location }
  }

  none
}

pub fn PlainLocator.put(edit self, id: ChunkId, location: Location) -> Location? {
  previous = @get(id)
  @write(Entry { id, location })
  previous
}

pub fn PlainLocator.remove(edit self, id: ChunkId) -> Location? {
  previous = try @get(id)
  @write(Entry { id, location: none })
  previous
}

fn PlainLocator.write(edit self, entry: Entry) {
  if not @fits(@logs[@logs.size - 1].entries + [entry], @capacity) {
    @logs.push(Log { capacity: @capacity })
  }

  @logs[@logs.size - 1].entries.push(entry)
}

// A chunk takes one slot, however many records it has.
fn PlainLocator.fits(self, log: [Entry], capacity: Int) -> Bool {
  ids = Set.of(log.map(entry => entry.id))
  log.size <= capacity and can_all_fit(ids.map(id => @hasher.hash(id)), capacity)
}

fn PlainLocator.is_newest(self, at: Int, position: Int) -> Bool {
  id = @logs[at].entries[position].id
  not has(@logs[at].entries[position + 1..], id)
    and not @logs[at + 1..].any(newer => has(newer.entries, id))
}

// What's needed of a log, if `kept` are the older ones that stay.
fn PlainLocator.needed(self, at: Int, kept: [Log]) -> List<Entry> {
  var needed = List<Entry>()
  for position, entry in @logs[at].entries {
    if @is_newest(at, position)
        and (entry.location is not none or kept.any(older => has(older.entries, entry.id))) {
      needed.push(entry)
    }
  }

  needed
}

fn PlainLocator.stale_locations(self, at: Int) -> Int {
  var count = 0
  for position, entry in @logs[at].entries {
    if entry.location is not none and not @is_newest(at, position) { count += 1 }
  }

  count
}

// The logs that a merge with no limit would take, from the oldest on.
fn PlainLocator.sparse_logs(self) -> List<Int> {
  is_crowded = @record_count() > 4 * @chunk_count() + 2 * @capacity
  var kept = List<Log>(), sparse = List<Int>()
  for at, log in @logs[..@logs.size - 1] {
    needed = @needed(at, kept)
    thirds = needed.sum(entry => if entry.location is none { 1 } else { 3 })
    is_wasteful = 3 * (log.entries.size - needed.size) > thirds
    if needed.size <= @capacity / 2 or (is_crowded and is_wasteful) {
      sparse.push(at)
    } else {
      kept.push(log)
    }
  }

  sparse
}

pub fn PlainLocator.merge_sparse_tables(edit self) { @merge(@sparse_logs()) }

pub fn PlainLocator.merge_stalest_tables(edit self, limit: Int) {
  sparse = @sparse_logs()
  shrunk = sparse.filter(at => @logs[at].capacity < @capacity)
  stalest = sparse.filter(at => not shrunk.has(at)).sorted_by(at => -@stale_locations(at))
  @merge(shrunk + stalest.first_items(limit))
}

fn PlainLocator.merge(edit self, chosen: [Int]) {
  var kept = List<Log>(), taken = List<Log>(), moved = List<Entry>()
  for at, log in @logs[..@logs.size - 1] {
    if chosen.has(at) {
      taken.push(log)
      moved.append(@needed(at, kept))
    } else {
      kept.push(log)
    }
  }

  // A lone shrunk table that needs all of its room isn't copied, so it needn't be saved again.
  if taken is [only] and only.entries == moved and only.capacity == moved.size {
    kept.push(only)
    moved.clear()
  }

  while not moved.is_empty() {
    capacity = if moved.size <= @capacity / 2 { moved.size } else { @capacity }
    var count = min(moved.size, capacity)
    while not @fits(moved[..count], capacity) { count -= 1 }
    kept.push(Log { capacity, entries: copy moved[..count] })
    moved.remove_range(0, count)
  }

  kept.push(@logs[@logs.size - 1])
  @logs = kept
}

// Returns how many records were written or copied since the last save.
pub fn PlainLocator.save(edit self) -> Int {
  unsaved = @logs.sum(log => log.entries.size - log.saved_count)
  for edit log in @logs { log.saved_count = log.entries.size }
  unsaved
}

// A log that no longer fits is copied to as many as it takes. A shrunk one has room for the shrunk
// records that are left, as after a merge.
pub fn PlainLocator.with_seed(self, seed: u64) -> PlainLocator {
  var next = PlainLocator { ..self, hasher: IdHasher.new(seed), logs: [] }
  var shrunk_left = @logs.filter(log => log.capacity < @capacity).sum(log => log.entries.size)
  for log in @logs {
    if next.fits(log.entries, log.capacity) {
      next.logs.push(log)
      if log.capacity < @capacity { shrunk_left -= log.entries.size }
      continue
    }

    var left = copy log.entries
    while not left.is_empty() {
      capacity = if log.capacity < @capacity { shrunk_left } else { @capacity }
      var count = left.size
      while not next.fits(left[..count], capacity) { count -= 1 }
      next.logs.push(Log { capacity, entries: copy left[..count] })
      left.remove_range(0, count)
      if capacity < @capacity { shrunk_left -= count }
    }
  }

  next
}

fn has(log: [Entry], id: ChunkId) -> Bool { log.any(entry => entry.id == id) }

fn PlainLocator.chunk_count(self) -> Int {
  var newest = Map<ChunkId, Location?>()
  for log in @logs {
    for entry in log.entries { newest[entry.id] = entry.location }
  }

  newest.count((_, location) => location is not none)
}

pub fn PlainLocator.table_count(self) -> Int { @logs.size }

pub fn PlainLocator.record_count(self) -> Int { @logs.sum(log => log.entries.size) }
