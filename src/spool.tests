import tasks

with spool

fn Spool.drain(edit self) -> List<u8> {
  var all = List<u8>()
  while @next() is some(chunk) { all.extend(chunk) }
  all
}

type Step = add(List<u8>) | next

test "bytes come out in the order that they went in" (steps: List<Step>, memory_bytes: u8) {
  var spool = Spool.new(memory_bytes % 16), added = List<u8>(), removed = List<u8>()
  for step in steps {
    match step {
      :add(bytes) => {
        spool.add(bytes)
        added.extend(bytes)
      }
      :next => removed.extend(spool.next() else [])
    }

    expect spool.newest.size <= memory_bytes % 16
  }

  expect removed + spool.drain() == added
}

test "a long queue is read back in pieces, from a file that has no name" {
  bytes = List.filled_by(2 * piece_size + 1, index => u8(index % 251))
  var spool = Spool.new(10)
  spool.add(bytes)
  expect io.list_names("scratch") == ["other"]
  expect spool.next() == bytes[..piece_size]
  expect spool.drain() == bytes[piece_size..]
}

// Each is in halves of a piece, so that queues end both inside a piece and at its end.
type Halves = Int where 0 <= it <= 5
type LargeSteps = List<Halves?> where it.size <= 8

test "however large the buffer is, bytes come out in order and in small pieces" (
  steps: LargeSteps,
  memory: Halves,
) {
  half = piece_size / 2
  var spool = Spool.new(memory * half), added = List<u8>(), removed = List<u8>()
  for index, step in steps {
    if step is some(halves) {
      for at in 0..halves {
        bytes = List.filled(half, u8(8 * index + at))
        spool.add(bytes)
        added.extend(bytes)
      }
    } else if spool.next() is some(piece) {
      expect piece.size <= piece_size
      removed.extend(piece)
    }
  }

  expect removed + spool.drain() == added
}

test "a canceled task doesn't wait for a large buffer to move to the disk" {
  var spool = Spool.new(3 * piece_size)
  spool.add(List.filled(3 * piece_size, u8(0)))
  expect tasks.limit_waits(0s, () => spool.add("a")) fails io.Error { reason: :canceled, .. }
}

test "the disk is needed only beyond the share of memory" {
  Fs.free_bytes = 0
  var spool = Spool.new(3)
  spool.add("abc")
  expect spool.add("d") fails io.Error { reason: :full, .. }
}
