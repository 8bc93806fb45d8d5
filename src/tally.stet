// Counts what one filter was asked and what it answered, and decides whether that's acceptable.

// `answers` counts every line that the filter has begun, since its last needs no line ending.
pub type Tally {
  pub readonly values: Int = 0,
  pub readonly answers: Int = 0,
  is_mid_line: Bool = false,
}

pub type Verdict = undecided | complete | too_many | too_few

pub fn Tally.new() -> Tally { Tally {} }

pub fn Tally.count_value(edit self) { @values += 1 }

// Counts the next chunk of the filter's output.
pub fn Tally.count_output(edit self, chunk: [u8]) {
  for byte in chunk {
    if not @is_mid_line { @answers += 1 }
    @is_mid_line = byte != '\n'
  }
}

// A filter that's ahead may still turn out right, as `seq 100` does for a table of 100 records.
pub fn Tally.is_ahead(self) -> Bool { @answers > @values }

// Gives a verdict as soon as nothing that's still to come could change it.
pub fn Tally.verdict(self, has_all_values: Bool, has_all_answers: Bool) -> Verdict {
  if has_all_values and @answers > @values { return :too_many }
  if has_all_answers and @answers < @values { return :too_few }
  if has_all_values and has_all_answers { :complete } else { :undecided }
}
