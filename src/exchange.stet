// Everything that passes between the table and one filter: the values that wait to be sent, and
// the answers that wait to be stitched in.
import streams
import system
import ./escaping
import ./fields { Dialect }
import ./spool { Spool }
import ./tally { Tally }

pub table Flaw | message: Str {
  bad_escape   | `has a backslash that isn't part of \\, \n, \r, \t or \0`
  needs_quotes | "has the delimiter or a line break, which needs quotes"
  like_a_mark  | "would begin the table with a byte-order mark, which needs quotes"
}

// `line` is a line of the filter's output, counting from 1.
pub data Answer { line: Int, value: List<u8> }
pub data BadAnswer { line: Int, flaw: Flaw }

pub type Exchange {
  dialect: Dialect,
  pub readonly is_pure: Bool,
  pub readonly tally: Tally,
  // Whether some answer can be used only if it turns out to equal its value.
  pub readonly has_doubtful_answer: Bool = false,
  values: Spool,
  answers: Spool,
  // The output is read twice: to check it as it arrives, and later to stitch it in.
  arriving: streams.LineReader,
  replayed: streams.LineReader,
  // For a pure filter only: each value in the order it was sent, and the answers read back so far.
  distinct_values: Set<List<u8>> = Set(),
  distinct_answers: List<List<u8>> = [],
  scratch: List<u8> = [],
  // The values that were queued, in order.
  pub readonly sent: ProofOnly<List<List<u8>>> = proof_only([]),
}
  // The filter's input is one line for each of those values, and nothing else.
  claim @values.added == @sent.flat_map(value => escaping.line_for(value))
  claim @tally.values == @sent.size
  claim if @is_pure { @distinct_values.keys() == @sent }
  claim @tally.has_counted(@answers.added)

// A pure filter is one whose answer depends on the value alone.
pub fn Exchange.new(dialect: Dialect, is_pure: Bool, memory_bytes: Size) -> Exchange {
  claim result.is_pure == is_pure and result.sent.is_empty() and result.answers.added.is_empty()

  Exchange {
    dialect,
    is_pure,
    tally: Tally.new(),
    values: Spool.new(memory_bytes),
    answers: Spool.new(memory_bytes),
    arriving: streams.LineReader.new(system.no_limit),
    replayed: streams.LineReader.new(system.no_limit),
  }
}

// Queues a value for the filter, unless it's pure and has had that value already.
pub fn Exchange.ask(edit self, value: [u8]) {
  spec is_repeat = (old @is_pure) and (old @distinct_values).has(value)
  claim @sent
    == if (old @is_pure) and (old @sent).has(value) { old @sent } else { old @sent + [value] }
  claim if succeeds {
    @tally.values == old @tally.values + if is_repeat { 0 } else { 1 }
  }

  claim if succeeds {
    Spool.add.calls.size == if is_repeat { 0 } else { 1 }
  }

  claim if @is_pure {
    @distinct_values.has(value) and @distinct_values.has_all(old @distinct_values)
  }

  claim @is_pure == old @is_pure
  claim @distinct_values.size == old @distinct_values.size + Int(@is_pure and not is_repeat)

  if @is_pure and not @distinct_values.add(value) { return }

  @scratch.clear()
  escaping.put_line(edit @scratch, value)
  @tally.count_value()
  @sent = proof_only(@sent + [value])
  @values.add(@scratch)
}

// Removes and returns the next bytes to write to the filter, if any are queued.
pub fn Exchange.next_input(edit self) -> List<u8>? {
  claim if succeeds { @values.removed == old @values.removed + (result else []) }
  claim if succeeds and @values.is_intact {
    @values.removed.is_prefix_of(@values.added)
      and (result is none) == (old @values.removed == @values.added)
  }

  claim @sent == old @sent

  @values.next()
}

// Keeps the next chunk of the filter's output.
pub fn Exchange.receive(edit self, take chunk: List<u8>) {
  claim @answers.added == old @answers.added + chunk and @sent == old @sent

  @tally.count_output(chunk)
  @answers.add(chunk)
  @check_lines(chunk, false)
}

// Call this when the filter has exited, since its last line may have no ending.
pub fn Exchange.end_output(edit self) { @check_lines([], true) }

// Answers are checked on arrival, as far as they can be without their values.
fn Exchange.check_lines(edit self, take chunk: List<u8>, has_ended: Bool) {
  while @arriving.next_from_buffer(edit chunk, has_ended) catch _ { panic("lines have no limit") } {
    // Most lines can't be wrong, and needn't be decoded twice.
    if @dialect.has_quotes and not @arriving.line().has('\\') { continue }

    line = @arriving.number
    answer = escaping.read_line(@arriving.line_with_ending())
      else fail BadAnswer { line, flaw: :bad_escape }
    if @dialect.can_hold(answer) { continue }
    if @dialect.has_separator(answer) { fail BadAnswer { line, flaw: :needs_quotes } }
    @has_doubtful_answer = true
  }
}

// Once all the answers have arrived, call this for each value in the order of the calls of `ask`.
pub fn Exchange.answer_to(edit self, value: [u8]) -> Answer {
  if not @is_pure {
    answer = @next_answer()
    return Answer { line: @replayed.number, value: answer }
  }

  position = @distinct_values.position(value) else panic("the value was asked")
  if position == @distinct_answers.size { @distinct_answers.push(@next_answer()) }
  Answer { line: position + 1, value: @distinct_answers[position] }
}

fn Exchange.next_answer(edit self) -> List<u8> {
  has_line = @replayed.next(() => @answers.next()) catch streams.LineTooLong(_) {
    panic("lines have no limit")
  }

  if not has_line { panic("the answers were counted") }
  escaping.read_line(@replayed.line_with_ending()) else panic("the answers were checked")
}
