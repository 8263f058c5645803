test "records read back at their positions, and each read is counted" (records: List<Record>) {
  var log = ChunkLog.new(), meter = ReadMeter.new()
  for record in records { log.append(record) }
  expect log.size() == records.size and meter.count == 0

  for position, record in records { expect log.read(position, edit meter) == record }
  expect meter.count == records.size
}
