import exec { FakeExec, FakeStreams, Script, Scripts }

with spool
with Exec, Scripts = FakeExec.new(), Net = FakeStreams.new()

// Sends the table's first column to a filter that prints `output`. Returns the pieces that are
// published, each of which was in memory all at once.
fn pieces_for(table: Str, output: Str, is_pure: Bool, memory_bytes: Size) -> List<List<u8>> {
  Exec.register("/bin/sh", Script { steps: [:read_to_end, :stdout(output)] })
  io.save("table", table)
  job = Job {
    dialect: Dialect {},
    has_header: false,
    skips_blanks: false,
    choices: [Choice { column: "1".bytes, filter: 0 }],
    additions: [],
    filters: [Declared { command: "filter", is_pure }],
    memory_bytes,
  }

  var pieces = List<List<u8>>()
  job.run(Source.open("table"), piece => pieces.push(piece))
  pieces
}

test "answers that are much longer than their values don't pile up in memory" {
  is_pure = each(false, true)
  line = "{"x".repeat(99)}\n"
  pieces = pieces_for("a\n".repeat(500), line.repeat(if is_pure { 1 } else { 500 }), is_pure, 1000)
  expect pieces.join([]) == line.repeat(500).bytes
  for piece in pieces { expect piece.size <= 1000 + line.size }
}

test "however large the buffer is, the table is published in small pieces" {
  line = "{"x".repeat(999)}\n"
  pieces = pieces_for(each("a\n", line).repeat(1000), line, true, 1 << 30)
  expect pieces.join([]) == line.repeat(1000).bytes
  for piece in pieces { expect piece.size <= spool.piece_size + line.size }
}
