// Takes rebuilt records on their way to being published, and passes them on in batches.
import io
import tasks
import ./filters { Interrupted }
import ./spool { Spool }

pub type Outbox {
  // Append a record here after each call of `make_room`.
  pub batch: List<u8> = [],
  pub readonly limit: Size,
  held: Spool?,
}

// If it `holds_back`, nothing is published before `release`.
pub fn Outbox.new(memory_bytes: Size, holds_back: Bool) -> Outbox {
  // A batch takes no more memory than a queue may. However large that is, a batch is small, since
  // a signal is noticed only between batches.
  claim result.limit <= memory_bytes and result.limit <= spool.piece_size

  Outbox {
    limit: min(memory_bytes, spool.piece_size),
    held: if holds_back { Spool.new(memory_bytes) } else { none },
  }
}

pub fn Outbox.make_room(edit self, publish: fn([u8]) fails io.Error) {
  claim if succeeds { @batch.size <= @limit }

  if @batch.size > @limit { @pass_on(publish) }
}

pub fn Outbox.pass_on(edit self, publish: fn([u8]) fails io.Error) {
  allow_interruption()
  if edit @held is some(table) { table.add(@batch) } else { publish(@batch) }
  @batch.clear()
}

// Publishes whatever was held back. The last batch has to have been passed on.
pub fn Outbox.release(edit self, publish: fn([u8]) fails io.Error) {
  edit table = @held else return
  while table.next() is some(piece) {
    allow_interruption()
    publish(piece)
  }
}

fn allow_interruption() {
  if not tasks.yield_now() { fail Interrupted {} }
}
