// Whether there's any way to put each hash in one of its two buckets, in a table of this capacity.
pub fn can_all_fit(hashes: [u64], capacity: Int) -> Bool {
  rows = Rows.new(capacity)
  var buckets = List.filled(rows.count, List<Probe>())
  for hash in hashes {
    var tried = List.filled(rows.count, false)
    if not fit(Probe.new(hash, rows), edit buckets, edit tried) { return false }
  }

  true
}

// Tries every chain of moves, depth first and with no limit.
fn fit(probe: Probe, edit buckets: [List<Probe>], edit tried: [Bool]) -> Bool {
  for row in [probe.home, probe.other] {
    if replace(edit tried[row], true) { continue }
    if buckets[row].size < lane_count {
      buckets[row].push(probe)
      return true
    }

    for lane in 0..lane_count {
      if fit(buckets[row][lane], edit buckets, edit tried) {
        buckets[row][lane] = probe
        return true
      }
    }
  }

  false
}
