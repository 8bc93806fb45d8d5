// Everything that passes between the table and one filter: the questions that wait to be sent, and
// the answers that wait to be stitched in.
//
// Whatever the filter is for, a question is a list of values and an answer is a list of parts. Each
// travels as one line, and is escaped only while it does.
import ./escaping
import ./memo { Memo }
import ./purpose { Purpose }
import ./spool { Spool }
import ./tally { Tally }
import ./transcript { Transcript }

pub type Exchange {
  pub readonly purpose: Purpose,
  pub readonly is_pure: Bool,
  pub readonly tally: Tally,
  questions: Spool,
  answers: Transcript,
  memo: Memo,  // It stays empty unless the filter is pure.
  scratch: List<u8> = [],
  // The questions that were queued, in order.
  pub readonly sent: ProofOnly<List<List<List<u8>>>> = proof_only([]),
}
  // The filter's input is one line for each of those questions, and nothing else.
  claim @input() == lines_for(@sent)
  claim @tally.values == @sent.size
  claim @tally.has_counted(@output())
  claim @memo.parts_per_answer == @purpose.parts()
  claim if @is_pure {
    @memo.questions == @sent and @memo.answers.size == @answers.lines_read
  } else {
    @memo.questions.is_empty() and @memo.answers.is_empty()
  }
  claim if @answers.spool.is_intact {
    every i, parts in @memo.answers {
      @purpose.is_read_as(transcript.line_at(@output(), i + 1), parts)
    }
  }

spec fn Exchange.input(self) -> [u8] { @questions.added }
spec fn Exchange.output(self) -> [u8] { @answers.spool.added }

// A pure filter is one whose answer depends on the question alone.
pub fn Exchange.new(purpose: Purpose, is_pure: Bool, memory_bytes: Size) -> Exchange {
  claim result.purpose == purpose and result.is_pure == is_pure
  claim result.sent.is_empty() and result.output().is_empty()

  Exchange {
    purpose,
    is_pure,
    tally: Tally.new(),
    questions: Spool.new(memory_bytes),
    answers: Transcript.new(memory_bytes),
    memo: Memo.new(purpose.values(), purpose.parts()),
  }
}

// This and `answer_to` run for every value, and tiny ones take longer if they aren't inlined.
pub inline fn Exchange.ask(edit self, values: [List<u8>]) {
  claim @sent == (old self).sent_after(values)
  claim @is_pure == old @is_pure and @purpose == old @purpose

  if @is_pure and not @memo.add_question(values) { return }

  escaping.write_line(edit @scratch, values)
  @tally.count_value()
  @sent = proof_only(@sent + [values])
  @questions.add(@scratch)
}

// A pure filter is spared a question that it has had already.
pub spec fn Exchange.sent_after(self, values: [List<u8>]) -> [List<List<u8>>] {
  if @is_pure and @sent.has(values) { @sent } else { @sent + [values] }
}

// Removes and returns the next bytes to write to the filter, if any are queued.
pub fn Exchange.next_input(edit self) -> List<u8>? {
  claim if succeeds {
    @questions.removed == old @questions.removed + (result else [])
  }

  claim if succeeds and @questions.is_intact {
    @questions.removed.is_prefix_of(@questions.added)
      and (result is none) == (old @questions.removed == @questions.added)
  }

  claim @sent == old @sent

  @questions.next()
}

// Keeps the next chunk of the filter's output.
pub fn Exchange.receive(edit self, chunk: [u8]) {
  claim @output() == (old self).output() + chunk and @sent == old @sent

  @tally.count_output(chunk)
  @answers.add(chunk)
}

// Once all the answers have arrived, call this in the order of the calls of `ask`. It sets `parts`
// to the answer, and returns the number of its line in the filter's output, counting from 1.
pub inline fn Exchange.answer_to(edit self, values: [List<u8>], edit parts: List<List<u8>>) -> Int {
  claim if succeeds { @has_answered(old self, values, result, parts) }
  claim @sent == old @sent and @output() == (old self).output()
  claim @is_pure == old @is_pure and @purpose == old @purpose

  if not @is_pure {
    read_next(edit @answers, @purpose, edit parts)
    return @answers.lines_read
  }

  position = @memo.position_of(values)
  if position == @memo.answer_count {
    read_next(edit @answers, @purpose, edit parts)
    @memo.add_answer(parts)
  } else {
    @memo.recall(position, edit parts)
  }

  position + 1
}

// A pure filter's answer is on the line where that question was sent. Any other's come in order.
pub spec fn Exchange.has_answered(
  self,
  before: Exchange,
  values: [List<u8>],
  line: Int,
  parts: [List<u8>],
) -> Bool {
  is_right_line = if @is_pure {
    @sent.get(line - 1) == values
  } else {
    line == before.answers.lines_read + 1 and @answers.lines_read == line
  }

  is_right_line
    and parts.size == @purpose.parts()
    and (not @answers.spool.is_intact
      or @purpose.is_read_as(transcript.line_at(@output(), line), parts))
}

inline fn read_next(edit answers: Transcript, purpose: Purpose, edit parts: List<List<u8>>) {
  answers.next()
  if answers.line().is_empty() { panic("the answers were counted") }
  purpose.read(answers.line(), edit parts)
}

// Each question is on the line of the filter's input that its answer is taken from. So a filter
// that gives a line back as it came gives back those values, whatever bytes they have.
pub proof fn each_question_has_its_line(exchange: Exchange, index: Int) {
  require 0 <= index < exchange.sent.size

  spec values = exchange.sent[index]
  spec line = transcript.line_at(exchange.input(), index + 1)
  claim line == escaping.line_for(values)
  claim if values.size == 1 { escaping.value_in(line) == values[0] }

  lines_are_skipped(exchange.sent, index)
  if values.size == 1 { escaping.a_value_makes_one_line(values[0]) }
}

spec fn lines_for(questions: [List<List<u8>>]) -> [u8] {
  questions.flat_map(values => escaping.line_for(values))
}

proof fn lines_are_skipped(questions: [List<List<u8>>], count: Int) {
  require 0 <= count <= questions.size

  claim transcript.after_lines(lines_for(questions), count) == lines_for(questions[count..])

  if count > 0 { lines_are_skipped(questions, count - 1) }
}
