// The plain version of the index: logs that are searched from the newest record back, with no tags
// and no bookkeeping. It seals a table early only if its chunks can't all fit in their buckets.

import locator { ChunkId, Location }
import ../index/cuckoo { can_all_fit }
import ../index/id_hash { IdHasher }

data Entry { id: ChunkId, location: Location? }

// The logs go from oldest to newest, and the last is open.
pub type PlainLocator { capacity: Int, hasher: IdHasher, logs: List<List<Entry>> = [[]] }

pub fn PlainLocator.new(capacity: Int, seed: u64) -> PlainLocator {
  PlainLocator { capacity, hasher: IdHasher.new(seed) }
}

pub fn PlainLocator.get(self, id: ChunkId) -> Location? {
  for log in reverse @logs {
    if log.last_where(entry => entry.id == id) is some(entry) { return entry.location }
  }

  none
}

pub fn PlainLocator.put(edit self, id: ChunkId, location: Location) -> Location? {
  previous = @get(id)
  @write(Entry { id, location })
  previous
}

pub fn PlainLocator.remove(edit self, id: ChunkId) -> Location? {
  previous = try @get(id)
  @write(Entry { id, location: none })
  previous
}

fn PlainLocator.write(edit self, entry: Entry) {
  if not @fits(@logs[@logs.size - 1] + [entry], @capacity) { @logs.push([]) }
  @logs[@logs.size - 1].push(entry)
}

// A chunk takes one slot, however many records it has.
fn PlainLocator.fits(self, log: [Entry], capacity: Int) -> Bool {
  ids = Set.of(log.map(entry => entry.id))
  log.size <= capacity and can_all_fit(ids.map(id => @hasher.hash(id)), capacity)
}

pub fn PlainLocator.merge_sparse_tables(edit self) {
  var kept = List<List<Entry>>(), moved = List<Entry>()
  for at, log in @logs[..@logs.size - 1] {
    var needed = List<Entry>()
    for position, entry in log {
      is_newest = not has(log[position + 1..], entry.id)
        and not @logs[at + 1..].any(newer => has(newer, entry.id))
      if is_newest and (entry.location is not none or kept.any(older => has(older, entry.id))) {
        needed.push(entry)
      }
    }

    if needed.size <= @capacity / 2 { moved.append(needed) } else { kept.push(log) }
  }

  while not moved.is_empty() {
    capacity = if moved.size <= @capacity / 2 { moved.size } else { @capacity }
    var count = min(moved.size, capacity)
    while not @fits(moved[..count], capacity) { count -= 1 }
    kept.push(copy moved[..count])
    moved.remove_range(0, count)
  }

  kept.push(@logs[@logs.size - 1])
  @logs = kept
}

fn has(log: [Entry], id: ChunkId) -> Bool { log.any(entry => entry.id == id) }

pub fn PlainLocator.table_count(self) -> Int { @logs.size }

pub fn PlainLocator.record_count(self) -> Int { @logs.sum(log => log.size) }
