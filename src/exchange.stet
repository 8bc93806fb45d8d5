// Everything that passes between the table and one filter: the values that wait to be sent, and
// the answers that wait to be stitched in.
//
// Each line that's sent is one question. For a filter that overwrites fields, a question and its
// answer are values. For one that adds columns, they're whole lines, whose parts are still escaped.
import ./escaping
import ./spool { Spool }
import ./tally { Tally }
import ./transcript { Transcript }

// `line` is a line of the filter's output, counting from 1.
pub data Answer { line: Int, value: List<u8> }

pub type Exchange {
  pub readonly is_pure: Bool,
  // How many parts each answer has, if the filter adds columns.
  pub readonly parts: Size?,
  pub readonly tally: Tally,
  values: Spool,
  answers: Transcript,
  // For a pure filter only: each question in the order it was sent, and the answers read so far.
  distinct_questions: Set<List<u8>> = Set(),
  distinct_answers: List<List<u8>> = [],
  scratch: List<u8> = [],
  // The questions that were queued, in order.
  pub readonly sent: ProofOnly<List<List<u8>>> = proof_only([]),
}
  // The filter's input is one line for each of those questions, and nothing else.
  claim @input() == lines_for(@sent, @parts)
  claim @parts is none or every question in @sent { escaping.is_one_line(question) }
  claim @tally.values == @sent.size
  claim if @is_pure { @distinct_questions.keys() == @sent }
  claim @tally.has_counted(@output())
  claim if @is_pure { @distinct_answers.size == @answers.lines_read }
  claim if @answers.spool.is_intact {
    every i, answer in @distinct_answers { answer == answer_on_line(@output(), i + 1, @parts) }
  }
  claim @is_pure or @distinct_answers.is_empty()

spec fn Exchange.input(self) -> [u8] { @values.added }
spec fn Exchange.output(self) -> [u8] { @answers.spool.added }

spec fn answer_on_line(output: [u8], number: Int, parts: Size?) -> [u8] {
  line = transcript.line_at(output, number)
  if parts is none { escaping.value_in(line) } else { line }
}

// A pure filter is one whose answer depends on the value alone.
pub fn Exchange.new(is_pure: Bool, memory_bytes: Size, parts: Size? = none) -> Exchange {
  claim result.is_pure == is_pure and result.parts == parts
  claim result.sent.is_empty() and result.output().is_empty()

  Exchange {
    is_pure,
    parts,
    tally: Tally.new(),
    values: Spool.new(memory_bytes),
    answers: Transcript.new(memory_bytes),
  }
}

// Queues a value for a filter that overwrites fields.
pub fn Exchange.ask(edit self, value: [u8]) {
  require @parts is none

  claim @sent == (old self).sent_after(value)

  @queue(value)
}

// Queues one record's values for a filter that adds columns.
pub fn Exchange.ask_together(edit self, values: [List<u8>]) {
  require @parts is not none

  claim @sent == (old self).sent_after(escaping.line_for_parts(values))

  @queue(escaping.line_with_parts(values))
}

// A pure filter is spared a question that it has had already.
pub spec fn Exchange.sent_after(self, question: [u8]) -> [List<u8>] {
  if @is_pure and @sent.has(question) { @sent } else { @sent + [question] }
}

// This and `look_up` run for every value, and tiny ones take longer if they aren't inlined.
inline fn Exchange.queue(edit self, question: [u8]) {
  proved require @parts is none or escaping.is_one_line(question)

  spec is_repeat = (old @is_pure) and (old @distinct_questions).has(question)
  claim @sent == (old self).sent_after(question)
  claim if succeeds {
    @tally.values == old @tally.values + if is_repeat { 0 } else { 1 }
  }

  claim if succeeds {
    Spool.add.calls.size == if is_repeat { 0 } else { 1 }
  }

  claim if @is_pure {
    @distinct_questions.has(question) and @distinct_questions.has_all(old @distinct_questions)
  }

  claim @is_pure == old @is_pure
  claim @distinct_questions.size == old @distinct_questions.size + Int(@is_pure and not is_repeat)

  if @is_pure and not @distinct_questions.add(question) { return }

  @scratch.clear()
  if @parts is none {
    escaping.put_line(edit @scratch, question)
  } else {
    @scratch.extend(question)
  }

  @tally.count_value()
  @sent = proof_only(@sent + [question])
  @values.add(@scratch)
}

// Removes and returns the next bytes to write to the filter, if any are queued.
pub fn Exchange.next_input(edit self) -> List<u8>? {
  claim if succeeds { @values.removed == old @values.removed + (result else []) }
  claim if succeeds and @values.is_intact {
    @values.removed.is_prefix_of(@values.added)
      and (result is none) == (old @values.removed == @values.added)
  }

  claim @sent == old @sent

  @values.next()
}

// Keeps the next chunk of the filter's output.
pub fn Exchange.receive(edit self, chunk: [u8]) {
  claim @output() == (old self).output() + chunk and @sent == old @sent

  @tally.count_output(chunk)
  @answers.add(chunk)
}

// Once all the answers have arrived, call this for each value in the order of the calls of `ask`.
pub fn Exchange.answer_to(edit self, value: [u8]) -> Answer {
  require @parts is none

  claim if succeeds { @has_answered(old self, value, result) }
  claim @sent == old @sent and @output() == (old self).output() and @is_pure == old @is_pure

  @look_up(value)
}

// The same for the calls of `ask_together`. It returns the answer's parts.
pub fn Exchange.parts_for(edit self, values: [List<u8>]) -> List<List<u8>> {
  claim if succeeds { @has_given_parts(old self, values, result) }
  claim @sent == old @sent and @output() == (old self).output() and @is_pure == old @is_pure

  count = @parts else panic("the filter adds columns")
  answer = @look_up(escaping.line_with_parts(values))
  escaping.read_parts(answer.value, count) else panic("the answers were checked")
}

inline fn Exchange.look_up(edit self, question: [u8]) -> Answer {
  claim if succeeds { @has_answered(old self, question, result) }
  claim @sent == old @sent and @output() == (old self).output() and @is_pure == old @is_pure

  if not @is_pure {
    answer = next_answer(edit @answers, @parts)
    return Answer { line: @answers.lines_read, value: answer }
  }

  position = @distinct_questions.position(question) else panic("the question was asked")
  if position == @distinct_answers.size {
    @distinct_answers.push(next_answer(edit @answers, @parts))
  }

  Answer { line: position + 1, value: @distinct_answers[position] }
}

// A pure filter's answer is on the line where that question was sent. Any other's come in order.
pub spec fn Exchange.has_answered(self, before: Exchange, question: [u8], answer: Answer) -> Bool {
  has_right_line = if @is_pure {
    @sent.get(answer.line - 1) == question
  } else {
    answer.line == before.answers.lines_read + 1 and @answers.lines_read == answer.line
  }

  has_right_line
    and (not @answers.spool.is_intact
      or answer.value == answer_on_line(@output(), answer.line, @parts))
}

// The same for a filter that adds columns, which gives one part for each.
pub spec fn Exchange.has_given_parts(
  self,
  before: Exchange,
  values: [List<u8>],
  parts: [List<u8>],
) -> Bool {
  @parts == parts.size and any answer: Answer {
    @has_answered(before, escaping.line_for_parts(values), answer)
      and escaping.are_parts_in(parts, answer.value)
  }
}

fn next_answer(edit answers: Transcript, parts: Size?) -> List<u8> {
  answers.next()
  if answers.line().is_empty() { panic("the answers were counted") }
  if parts is not none { return copy answers.line() }
  escaping.read_line(answers.line()) else panic("the answers were checked")
}

// Each question is on the line of the filter's input that its answer is taken from. So a filter
// that gives a line back as it came gives back that question, whatever bytes it has.
pub proof fn each_question_has_its_line(exchange: Exchange, index: Int) {
  require 0 <= index < exchange.sent.size

  spec question = exchange.sent[index]
  claim transcript.line_at(exchange.input(), index + 1) == line_for(question, exchange.parts)
  claim answer_on_line(exchange.input(), index + 1, exchange.parts) == question

  lines_are_skipped(exchange.sent, exchange.parts, index)
  escaping.a_value_makes_one_line(question)
}

spec fn line_for(question: [u8], parts: Size?) -> [u8] {
  if parts is none { escaping.line_for(question) } else { question }
}

spec fn lines_for(questions: [List<u8>], parts: Size?) -> [u8] {
  questions.flat_map(question => line_for(question, parts))
}

proof fn lines_are_skipped(questions: [List<u8>], parts: Size?, count: Int) {
  require 0 <= count <= questions.size
  require parts is none or every question in questions { escaping.is_one_line(question) }

  claim transcript.after_lines(lines_for(questions, parts), count)
    == lines_for(questions[count..], parts)

  if count > 0 { lines_are_skipped(questions, parts, count - 1) }
}
