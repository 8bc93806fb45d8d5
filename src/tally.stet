// Counts what one filter was asked and what it answered, and decides whether that's acceptable.

// `answers` counts every line that the filter has begun, since its last needs no line ending.
pub type Tally {
  pub readonly values: Int = 0,
  pub readonly answers: Int = 0,
  is_mid_line: Bool = false,
}

pub type Verdict = undecided | complete | too_many | too_few

pub fn Tally.new() -> Tally { Tally {} }

pub fn Tally.count_value(edit self) { @values += 1 }

spec fn Tally.ended_lines(self) -> Int {
  if @is_mid_line { @answers - 1 } else { @answers }
}

// Whether `answers` is the number of lines in `output`.
pub spec fn Tally.has_counted(self, output: [u8]) -> Bool {
  @ended_lines() == output.count(byte => byte == '\n')
    and @is_mid_line == (output.size > 0 and output[output.size - 1] != '\n')
}

// Counts the next chunk of the filter's output.
pub fn Tally.count_output(edit self, chunk: [u8]) {
  claim @values == old @values
  claim @ended_lines() == (old self).ended_lines() + chunk.count(byte => byte == '\n')
  claim @is_mid_line == if chunk.last() is some(last) { last != '\n' } else { old @is_mid_line }

  for byte in chunk {
    if not @is_mid_line { @answers += 1 }
    @is_mid_line = byte != '\n'
  }
}

// A filter that's ahead may still turn out right, as `seq 100` does for a table of 100 records.
pub fn Tally.is_ahead(self) -> Bool { @answers > @values }

// Gives a verdict as soon as nothing that's still to come could change it.
pub fn Tally.verdict(self, has_all_values: Bool, has_all_answers: Bool) -> Verdict {
  claim (result is :complete) == (has_all_values and has_all_answers and @answers == @values)

  // A filter is never refused while its count could still come right.
  claim if result is :too_many { has_all_values and @answers > @values }
  claim if result is :too_few { has_all_answers and @answers < @values }

  // After the table's end, nobody waits for a filter that has exited, or is paused for being ahead.
  claim if has_all_values and (has_all_answers or @is_ahead()) { result is not :undecided }

  if has_all_values and @answers > @values { return :too_many }
  if has_all_answers and @answers < @values { return :too_few }
  if has_all_values and has_all_answers { :complete } else { :undecided }
}
