// A first-in, first-out queue of bytes that moves to disk when it outgrows its share of memory.
import file_changes
import io
import tasks

// Work notices a signal only between one piece and the next, so no piece grows with the buffer.
pub const piece_size = 256 << 10

// The bytes are in `leaving` from `leave_at` on, then in the file from `read_at` to `write_at`, and
// then in `newest`, which becomes `leaving` when its turn comes. The file has no name, so the
// system frees it however the program ends.
pub type Spool {
  memory_bytes: Size,
  leaving: List<u8> = [],
  leave_at: Size = 0,
  file: io.File? = none,
  read_at: Size = 0,
  write_at: Size = 0,
  newest: List<u8> = [],
  // All that was ever added and removed, and what the file should hold.
  pub readonly added: ProofOnly<List<u8>> = proof_only([]),
  pub readonly removed: ProofOnly<List<u8>> = proof_only([]),
  written: ProofOnly<List<u8>> = proof_only([]),
  // Whether every read of the file gave what was written there. No proof can know that of a disk.
  pub readonly is_intact: ProofOnly<Bool> = proof_only(true),
} where read_at <= write_at and leave_at <= leaving.size
  claim @written.size == @write_at and (@file is not none or @write_at == 0)
  claim if @is_intact {
    @added == @removed + @leaving[@leave_at..] + @written[@read_at..] + @newest
  }

pub spec fn Spool.queued(self) -> [u8] { @added.slice(@removed.size, @added.size) else [] }

pub fn Spool.new(memory_bytes: Size) -> Spool {
  claim result.added.is_empty() and result.removed.is_empty() and result.is_intact

  Spool { memory_bytes }
}

pub fn Spool.add(edit self, bytes: [u8]) {
  claim @added == old @added + bytes and @removed == old @removed and @is_intact == old @is_intact
  claim if succeeds { @newest.size <= @memory_bytes }

  // `written` follows the file, which only grows at its end.
  claim never uses files except [file_changes.create_unnamed, io.File.write_at]
  spec end = (old @written).size
  claim before io.File.write_at(_, at, _) { at >= end }
  claim if succeeds {
    (old @written).is_prefix_of(@written)
      and (every io.File.write_at(_, at, data) returned _ {
        @written.slice(at, at + data.size) == data
      })
      and every i in end..@written.size {
        any io.File.write_at(_, at, data) returned _ { at <= i < at + data.size }
      }
  }

  claim before io.File.write_at(_, _, data) { data.size <= piece_size }
  claim if old @file is not none { file_changes.create_unnamed never called }

  @newest.extend(bytes)
  @added = proof_only(@added + bytes)
  if @newest.size <= @memory_bytes { return }

  if @file is none { @file = file_changes.create_unnamed(io.temp_folder()) }
  file = @file else panic("the file was just made")
  var done: Size = 0
  while done < @newest.size {
    if not tasks.yield_now() { fail file.error(:canceled) }
    piece = @newest[done..].first_items(piece_size)
    file.write_at(@write_at + done, piece)
    done += piece.size
  }

  @written = proof_only(@written + @newest)
  @write_at += @newest.size
  @newest.clear()
}

// Removes and returns some of the oldest bytes, or none if there aren't any.
pub fn Spool.next(edit self) -> List<u8>? {
  // The bytes come out in the order that they went in, each once, and none is left behind.
  claim @added == old @added
  claim if succeeds { @removed == old @removed + (result else []) }
  claim if fails { @removed == old @removed }
  claim if @is_intact { old @is_intact and @removed.is_prefix_of(@added) }
  claim if succeeds and @is_intact { (result is none) == (old @removed == @added) }
  claim if succeeds and result is some(chunk) { 0 < chunk.size <= piece_size }

  // `is_intact` and `written` follow the file.
  claim never uses files except [io.File.read_exact, io.File.resize]
  claim if succeeds {
    @is_intact
      == (old @is_intact and every io.File.read_exact(_, at, size) returned chunk {
        chunk == (old @written).slice(at, at + size)
      })
  }

  claim if succeeds { @written == old @written or @written.is_empty() }
  claim every io.File.resize(_, size) returned _ { size == @written.size }

  if @leave_at < @leaving.size { return @next_leaving() }

  if @file is some(file) and @read_at < @write_at {
    size = min(@write_at - @read_at, piece_size)
    chunk = file.read_exact(@read_at, size) else fail file.error(:changed)

    // Once nothing in the file is needed any more, its space is given back.
    is_last = @read_at + size == @write_at
    if is_last { file.resize(0) }

    @is_intact = proof_only(@is_intact and chunk == @written[@read_at..@read_at + size])
    @removed = proof_only(@removed + chunk)
    @read_at += size
    if is_last {
      @read_at = 0
      @write_at = 0
      @written = proof_only([])
    }

    return chunk
  }

  if @newest.is_empty() { return none }
  @leaving = replace(edit @newest, [])
  @leave_at = 0
  @next_leaving()
}

fn Spool.next_leaving(edit self) -> List<u8> {
  piece = copy @leaving[@leave_at..].first_items(piece_size)
  @removed = proof_only(@removed + piece)
  @leave_at += piece.size
  if @leave_at == @leaving.size {
    @leave_at = 0
    @leaving = []
  }

  piece
}
