// The distinct questions that a pure filter was sent, in order, and the answers read so far.
//
// They all stay in memory, and are looked up for every record. So they're stored more tightly than
// `questions` and `answers`, which say what's here, would be.
import ./escaping
import ./packed_list { PackedList }

pub type Memo {
  pub readonly values_per_question: Size,
  pub readonly parts_per_answer: Size,
  pub readonly questions: ProofOnly<List<List<List<u8>>>> = proof_only([]),
  pub readonly answers: ProofOnly<List<List<List<u8>>>> = proof_only([]),
  pub readonly answer_count: Size = 0,
  keys: Set<List<u8>> = Set(),
  parts: PackedList = PackedList.new(),
  scratch: List<u8> = [],
}
  claim @keys.size == @questions.size and every i, question in @questions {
    question.size == @values_per_question and @keys.keys()[i] == key_for(question)
  }
  claim @answer_count == @answers.size and @parts.items.size == @answer_count * @parts_per_answer
  claim every i, answer in @answers {
    @parts.items.slice(i * @parts_per_answer, (i + 1) * @parts_per_answer) == answer
  }

pub fn Memo.new(values_per_question: Size, parts_per_answer: Size) -> Memo {
  claim result.questions.is_empty() and result.answers.is_empty()

  Memo { values_per_question, parts_per_answer }
}

// Returns whether the question is new.
pub inline fn Memo.add_question(edit self, values: [List<u8>]) -> Bool {
  require values.size == @values_per_question

  claim result == not (old @questions).has(values)
  claim @questions == if result { old @questions + [values] } else { old @questions }

  proof keys_tell_questions_apart(@questions, values)
  is_new = with_key(values, edit @scratch, key => @keys.add(key))
  if is_new { @questions = proof_only(@questions + [values]) }
  is_new
}

pub inline fn Memo.position_of(edit self, values: [List<u8>]) -> Size {
  require values.size == @values_per_question

  claim @questions.get(result) == values

  proof keys_tell_questions_apart(@questions, values)
  with_key(values, edit @scratch, key => @keys.position(key)) else panic("the question was asked")
}

pub fn Memo.add_answer(edit self, parts: [List<u8>]) {
  require parts.size == @parts_per_answer

  claim @answers == old @answers + [parts]

  for part in parts { @parts.push(part) }
  @answer_count += 1
  @answers = proof_only(@answers + [parts])
}

// Sets `parts` to the answer to the question at this position.
pub inline fn Memo.recall(self, position: Size, edit parts: List<List<u8>>) {
  require position < @answer_count

  claim parts == @answers[position]

  parts.clear()
  for at in 0..@parts_per_answer { parts.push(@parts.item(position * @parts_per_answer + at)) }
}

// A lone value is its own key, since escaping each repeat can make a run take half as long again.
inline fn with_key<R: Owned>(values: [List<u8>], edit scratch: List<u8>, use: fn([u8]) -> R) -> R {
  if values is [value] { return use(value) }
  escaping.write_line(edit scratch, values)
  use(scratch)
}

spec fn key_for(values: [List<u8>]) -> [u8] {
  if values.size == 1 { values[0] } else { escaping.line_for(values) }
}

proof fn keys_tell_questions_apart(questions: [List<List<u8>>], values: [List<u8>]) {
  require every question in questions { question.size == values.size }

  claim every i in 0..questions.size {
    (key_for(questions[i]) == key_for(values)) == (questions[i] == values)
  } by {
    escaping.other_values_make_another_line(questions[i], values)
  }
}
