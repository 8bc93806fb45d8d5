// Everything that passes between the table and one filter: the values that wait to be sent, and
// the answers that wait to be stitched in.
import streams
import system
import ./escaping
import ./fields { Dialect }
import ./spool { Spool }
import ./tally { Tally }
import ./transcript { Transcript }

pub table Flaw | message: Str {
  bad_escape   | `has a backslash that isn't part of \\, \n, \r, \t or \0`
  needs_quotes | "has the delimiter or a line break, which needs quotes"
  like_a_mark  | "would begin the table with a byte-order mark, which needs quotes"
}

// `line` is a line of the filter's output, counting from 1.
pub data Answer { line: Int, value: List<u8> }
pub data BadAnswer { line: Int, flaw: Flaw }

pub type Exchange {
  dialect: Dialect,
  pub readonly is_pure: Bool,
  pub readonly tally: Tally,
  // Whether some answer can be used only if it turns out to equal its value.
  pub readonly has_doubtful_answer: Bool = false,
  values: Spool,
  // The output is read twice: to check it as it arrives, and later to stitch it in.
  arriving: streams.LineReader,
  answers: Transcript,
  // For a pure filter only: each value in the order it was sent, and the answers read back so far.
  distinct_values: Set<List<u8>> = Set(),
  distinct_answers: List<List<u8>> = [],
  scratch: List<u8> = [],
  // The values that were queued, in order.
  pub readonly sent: ProofOnly<List<List<u8>>> = proof_only([]),
}
  // The filter's input is one line for each of those values, and nothing else.
  claim @input() == lines_for(@sent)
  claim @tally.values == @sent.size
  claim if @is_pure { @distinct_values.keys() == @sent }
  claim @tally.has_counted(@output())
  claim if @is_pure { @distinct_answers.size == @answers.lines_read }
  claim if @answers.spool.is_intact {
    every i, answer in @distinct_answers { answer == answer_on_line(@output(), i + 1) }
  }
  claim @is_pure or @distinct_answers.is_empty()

spec fn Exchange.input(self) -> [u8] { @values.added }
spec fn Exchange.output(self) -> [u8] { @answers.spool.added }

spec fn answer_on_line(output: [u8], line: Int) -> [u8] {
  escaping.value_in(transcript.line_at(output, line))
}

// A pure filter is one whose answer depends on the value alone.
pub fn Exchange.new(dialect: Dialect, is_pure: Bool, memory_bytes: Size) -> Exchange {
  claim result.is_pure == is_pure and result.sent.is_empty() and result.output().is_empty()

  Exchange {
    dialect,
    is_pure,
    tally: Tally.new(),
    values: Spool.new(memory_bytes),
    arriving: streams.LineReader.new(system.no_limit),
    answers: Transcript.new(memory_bytes),
  }
}

// Queues a value for the filter, unless it's pure and has had that value already.
pub fn Exchange.ask(edit self, value: [u8]) {
  spec is_repeat = (old @is_pure) and (old @distinct_values).has(value)
  claim @sent
    == if (old @is_pure) and (old @sent).has(value) { old @sent } else { old @sent + [value] }
  claim if succeeds {
    @tally.values == old @tally.values + if is_repeat { 0 } else { 1 }
  }

  claim if succeeds {
    Spool.add.calls.size == if is_repeat { 0 } else { 1 }
  }

  claim if @is_pure {
    @distinct_values.has(value) and @distinct_values.has_all(old @distinct_values)
  }

  claim @is_pure == old @is_pure
  claim @distinct_values.size == old @distinct_values.size + Int(@is_pure and not is_repeat)

  if @is_pure and not @distinct_values.add(value) { return }

  @scratch.clear()
  escaping.put_line(edit @scratch, value)
  @tally.count_value()
  @sent = proof_only(@sent + [value])
  @values.add(@scratch)
}

// Removes and returns the next bytes to write to the filter, if any are queued.
pub fn Exchange.next_input(edit self) -> List<u8>? {
  claim if succeeds { @values.removed == old @values.removed + (result else []) }
  claim if succeeds and @values.is_intact {
    @values.removed.is_prefix_of(@values.added)
      and (result is none) == (old @values.removed == @values.added)
  }

  claim @sent == old @sent

  @values.next()
}

// Keeps the next chunk of the filter's output.
pub fn Exchange.receive(edit self, take chunk: List<u8>) {
  claim @output() == (old self).output() + chunk and @sent == old @sent

  @tally.count_output(chunk)
  @answers.add(chunk)
  @check_lines(chunk, false)
}

// Call this when the filter has exited, since its last line may have no ending.
pub fn Exchange.end_output(edit self) { @check_lines([], true) }

// Answers are checked on arrival, as far as they can be without their values.
fn Exchange.check_lines(edit self, take chunk: List<u8>, has_ended: Bool) {
  while @arriving.next_from_buffer(edit chunk, has_ended) catch _ { panic("lines have no limit") } {
    // Most lines can't be wrong, and needn't be decoded twice.
    if @dialect.has_quotes and not @arriving.line().has('\\') { continue }

    line = @arriving.number
    answer = escaping.read_line(@arriving.line_with_ending())
      else fail BadAnswer { line, flaw: :bad_escape }
    if @dialect.can_hold(answer) { continue }
    if @dialect.has_separator(answer) { fail BadAnswer { line, flaw: :needs_quotes } }
    @has_doubtful_answer = true
  }
}

// Once all the answers have arrived, call this for each value in the order of the calls of `ask`.
pub fn Exchange.answer_to(edit self, value: [u8]) -> Answer {
  claim if succeeds { @has_answered(old self, value, result) }
  claim @sent == old @sent and @output() == (old self).output() and @is_pure == old @is_pure

  if not @is_pure {
    answer = next_answer(edit @answers)
    return Answer { line: @answers.lines_read, value: answer }
  }

  position = @distinct_values.position(value) else panic("the value was asked")
  if position == @distinct_answers.size { @distinct_answers.push(next_answer(edit @answers)) }
  Answer { line: position + 1, value: @distinct_answers[position] }
}

// A pure filter's answer is on the line where that value was sent. Any other's come in order.
pub spec fn Exchange.has_answered(self, before: Exchange, value: [u8], answer: Answer) -> Bool {
  has_right_line = if @is_pure {
    @sent.get(answer.line - 1) == value
  } else {
    answer.line == before.answers.lines_read + 1 and @answers.lines_read == answer.line
  }

  has_right_line
    and (not @answers.spool.is_intact or answer.value == answer_on_line(@output(), answer.line))
}

fn next_answer(edit answers: Transcript) -> List<u8> {
  answers.next()
  if answers.line().is_empty() { panic("the answers were counted") }
  escaping.read_line(answers.line()) else panic("the answers were checked")
}

// Each value is on the line of the filter's input that its answer is taken from. So a filter that
// gives a line back as it came gives back that value, whatever bytes it has.
pub proof fn each_value_has_its_line(exchange: Exchange, index: Int) {
  require 0 <= index < exchange.sent.size

  claim transcript.line_at(exchange.input(), index + 1) == escaping.line_for(exchange.sent[index])
  claim answer_on_line(exchange.input(), index + 1) == exchange.sent[index]

  lines_are_skipped(exchange.sent, index)
  escaping.a_value_makes_one_line(exchange.sent[index])
}

spec fn lines_for(values: [List<u8>]) -> [u8] { values.flat_map(value => escaping.line_for(value)) }

proof fn lines_are_skipped(values: [List<u8>], count: Int) {
  require 0 <= count <= values.size

  claim transcript.after_lines(lines_for(values), count) == lines_for(values[count..])

  if count > 0 { lines_are_skipped(values, count - 1) }
}
