// A filter's output, which is kept as it arrives and then read back a line at a time.
import ./spool { Spool }

// The line that was read last is in `buffer` between `from` and `to`.
pub type Transcript {
  pub readonly spool: Spool,
  pub readonly lines_read: Size = 0,
  buffer: List<u8> = [],
  from: Size = 0,
  to: Size = 0,
} where from <= to <= buffer.size
  claim if @lines_read == 0 { @to == 0 }
  claim if @spool.is_intact {
    after_lines(@spool.added, @lines_read) == @buffer[@to..] + @spool.queued()
  }

pub fn Transcript.new(memory_bytes: Size) -> Transcript {
  claim result.spool.added.is_empty() and result.lines_read == 0

  Transcript { spool: Spool.new(memory_bytes) }
}

pub fn Transcript.add(edit self, chunk: [u8]) {
  require @lines_read == 0

  claim @spool.added == old @spool.added + chunk and @lines_read == 0

  @spool.add(chunk)
}

// Moves on to the next line, which is empty if there are no more.
pub fn Transcript.next(edit self) {
  claim @spool.added == old @spool.added
  claim if @spool.is_intact { old @spool.is_intact }
  claim @lines_read == old @lines_read + Int(succeeds)
  claim if succeeds and @spool.is_intact { @line() == line_at(@spool.added, @lines_read) }

  var size = @buffer[@to..].find_or_end('\n')
  while @to + size == @buffer.size {
    invariant @to + size <= @buffer.size and @from <= @to

    // The line hasn't ended in the bytes that were searched.
    invariant every i in @to..@to + size { @buffer[i] != '\n' }
    invariant if @spool.is_intact {
      old @spool.is_intact
        and after_lines(@spool.added, @lines_read) == @buffer[@to..] + @spool.queued()
    }

    chunk = @spool.next() else break
    done = replace(edit @to, 0)
    @from = 0
    @buffer.remove_range(0, done)
    @buffer.extend(chunk)
    size += chunk.find_or_end('\n')
  }

  // So the buffer now holds the whole of the next line.
  prove if @spool.is_intact {
    first_line_size(after_lines(@spool.added, @lines_read)) == min(size + 1, @buffer.size - @to)
  }

  @from = @to
  @to = min(@to + size + 1, @buffer.size)
  @lines_read += 1
}

// With its line feed, if it has one.
pub fn Transcript.line(self) -> [u8] { @buffer[@from..@to] }

// The line of `text` that has this number, counting from 1.
pub spec fn line_at(text: [u8], number: Int) -> [u8] {
  rest = after_lines(text, number - 1)
  rest[..first_line_size(rest)]
}

pub spec fn after_lines(text: [u8], count: Int) -> [u8] {
  if count <= 0 { return text }
  rest = after_lines(text, count - 1)
  rest[first_line_size(rest)..]
}

spec fn first_line_size(text: [u8]) -> Int {
  if text.find_where(byte => byte == '\n') is some(at) { at + 1 } else { text.size }
}
