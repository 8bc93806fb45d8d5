// A first-in, first-out queue of bytes that moves to disk when it outgrows its share of memory.
import file_changes
import io

const read_size = 256 << 10

// The oldest bytes are in the file, from `read_at` to `write_at`, and the rest are in `newest`. The
// file has no name, so the system frees it however the program ends.
pub type Spool {
  memory_bytes: Size,
  file: io.File? = none,
  read_at: Size = 0,
  write_at: Size = 0,
  newest: List<u8> = [],
} where read_at <= write_at

pub fn Spool.new(memory_bytes: Size) -> Spool { Spool { memory_bytes } }

pub fn Spool.add(edit self, bytes: [u8]) {
  @newest.extend(bytes)
  if @newest.size <= @memory_bytes { return }

  if @file is none { @file = file_changes.create_unnamed(io.temp_folder()) }
  file = @file else panic("the file was just made")
  file.write_at(@write_at, @newest)
  @write_at += @newest.size
  @newest.clear()
}

// Removes and returns some of the oldest bytes, or none if there aren't any.
pub fn Spool.next(edit self) -> List<u8>? {
  if @file is some(file) and @read_at < @write_at {
    size = min(@write_at - @read_at, read_size)
    chunk = file.read_exact(@read_at, size) else fail file.error(:changed)
    @read_at += size
    if @read_at == @write_at {
      // Nothing in the file is needed any more, so its space can be given back.
      file.resize(0)
      @read_at = 0
      @write_at = 0
    }

    return chunk
  }

  if @newest.is_empty() { none } else { replace(edit @newest, []) }
}
