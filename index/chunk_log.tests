test "records read back in order, and each read is counted" (records: List<Record>, spare: u8) {
  var log = ChunkLog.new(max(records.size + spare, 1)), positions = List<u32>()
  for record in records {
    positions.push(log.position_for(record))
    log.append(record)
  }

  var meter = ReadMeter.new(), deletions = List<u32>()
  log.each_deletion(position => deletions.push(position))
  expect log.size() == records.size and log.in_order().list() == positions

  for turn, record in records {
    expect log.read(positions[turn], edit meter) == record
    expect log.in_order_from(turn).list() == positions[turn..]
    expect deletions.has(positions[turn]) == (record.location is none)
  }

  expect meter.count == records.size
}
