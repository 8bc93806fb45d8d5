import clock { FakeRandom }
import system { FakeDisk, FakeEnv }

fn disk() -> FakeDisk {
  var fake = FakeDisk.new()
  fake.files["scratch/other"] = []
  fake
}

with Fs, Disk, FileInfo, FileControl = disk(),
  Env = FakeEnv { vars: Map.of_pairs([("TMPDIR", "scratch")]), arguments: [] },
  Random = FakeRandom.new()

fn Spool.drain(edit self) -> List<u8> {
  var all = List<u8>()
  while @next() is some(chunk) { all.extend(chunk) }
  all
}

type Step = add(List<u8>) | next

test "bytes come out in the order that they went in" (steps: List<Step>, memory_bytes: u8) {
  var spool = Spool.new(memory_bytes % 16), added = List<u8>(), removed = List<u8>()
  for step in steps {
    match step {
      :add(bytes) => {
        spool.add(bytes)
        added.extend(bytes)
      }
      :next => removed.extend(spool.next() else [])
    }

    expect spool.newest.size <= memory_bytes % 16
  }

  expect removed + spool.drain() == added
}

test "a long queue is read back in pieces, from a file that has no name" {
  bytes = List.filled_by(2 * read_size + 1, index => u8(index % 251))
  var spool = Spool.new(10)
  spool.add(bytes)
  expect io.list_names("scratch") == ["other"]
  expect spool.next() == bytes[..read_size]
  expect spool.drain() == bytes[read_size..]
}

test "the disk is needed only beyond the share of memory" {
  Fs.free_bytes = 0
  var spool = Spool.new(3)
  spool.add("abc")
  expect spool.add("d") fails io.Error { reason: :full, .. }
}
