with spool

test "every record is published once and in order, and none early if they're held back" (
  records: List<List<u8>>,
  memory_bytes: u8,
  holds_back: Bool,
) {
  var outbox = Outbox.new(memory_bytes, holds_back), published = List<u8>()
  for record in records {
    outbox.make_room(piece => published.extend(piece))
    expect outbox.batch.size <= memory_bytes
    outbox.batch.extend(record)
  }

  outbox.pass_on(piece => published.extend(piece))
  expect published == if holds_back { List<u8>() } else { records.join([]) }
  outbox.release(piece => published.extend(piece))
  expect published == records.join([])
}
