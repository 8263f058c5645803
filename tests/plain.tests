// The plain version of the index: logs that are searched from the newest record back, with no tags
// and no bookkeeping. It never seals a table early.

import locator { ChunkId, Location }

data Entry { id: ChunkId, location: Location? }

// The logs go from oldest to newest, and the last is open.
pub type PlainLocator { capacity: Int, logs: List<List<Entry>> = [[]] }

pub fn PlainLocator.new(capacity: Int) -> PlainLocator { PlainLocator { capacity } }

pub fn PlainLocator.get(self, id: ChunkId) -> Location? {
  for log in reverse @logs {
    if log.last_where(entry => entry.id == id) is some(entry) { return entry.location }
  }

  none
}

pub fn PlainLocator.put(edit self, id: ChunkId, location: Location) -> Location? {
  previous = @get(id)
  @write(Entry { id, location })
  previous
}

pub fn PlainLocator.remove(edit self, id: ChunkId) -> Location? {
  previous = try @get(id)
  @write(Entry { id, location: none })
  previous
}

fn PlainLocator.write(edit self, entry: Entry) {
  if @logs[@logs.size - 1].size == @capacity { @logs.push([]) }
  @logs[@logs.size - 1].push(entry)
}

pub fn PlainLocator.merge_sparse_tables(edit self) {
  var kept = List<List<Entry>>(), moved = List<Entry>()
  for at, log in @logs[..@logs.size - 1] {
    var needed = List<Entry>()
    for position, entry in log {
      is_newest = not has(log[position + 1..], entry.id)
        and not @logs[at + 1..].any(newer => has(newer, entry.id))
      if is_newest and (entry.location is not none or kept.any(older => has(older, entry.id))) {
        needed.push(entry)
      }
    }

    if needed.size <= @capacity / 2 { moved.append(needed) } else { kept.push(log) }
  }

  for part in moved.chunks(@capacity) { kept.push(copy part) }
  kept.push(@logs[@logs.size - 1])
  @logs = kept
}

fn has(log: [Entry], id: ChunkId) -> Bool { log.any(entry => entry.id == id) }

pub fn PlainLocator.table_count(self) -> Int { @logs.size }

pub fn PlainLocator.record_count(self) -> Int { @logs.sum(log => log.size) }
