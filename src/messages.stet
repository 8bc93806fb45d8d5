// What the user is told when a filter or the table is at fault.
import exec
import ./columns { BadColumn, ShortRecord }
import ./filters { Fault, FilterFailed }
import ./layout { BadName, LongRecord }
import ./records { Malformed }

pub fn for_filter(failure: FilterFailed) -> Text {
  "filter '{failure.command}' {for_fault(failure.fault)}"
}

fn for_fault(fault: Fault) -> Text {
  match fault {
    :did_not_succeed(status) => for_status(status)
    :output_cut_short => "left a process running, so its output may be incomplete"
    :too_many(values) =>
      "returned too many lines: more than {values.with_commas()} for {count_values(values)}"
    :too_few(answers, values, has_all_values) => {
      bound = if has_all_values { "" } else { "at least " }
      "returned too few lines: {answers.with_commas()} for {bound}{count_values(values)}"
    }
    :bad_answer(bad) => "gave an answer, on its line {bad.line}, that {bad.flaw.message}"
  }
}

fn count_values(count: Int) -> Text { count.with_noun("value", "values") }

fn for_status(status: exec.ExitStatus) -> Text {
  match status {
    :exited(code) => "exited with code {code}"
    :killed(signal) => "was killed by signal {signal}"
    :not_runnable => "couldn't be started"
    :failed(reason) => "couldn't be started: {reason}"
    :needs_terminal => "tried to use the terminal"
    :timed_out | :too_large | :canceled => "was stopped"
  }
}

pub fn for_column(bad: BadColumn) -> Text {
  "column '{bad.column.utf8_lossy()}' {bad.mistake.message}"
}

pub fn for_name(bad: BadName) -> Text {
  "the new name '{bad.name.utf8_lossy()}' {bad.mistake.message}"
}

pub fn for_long_record(long: LongRecord) -> Text {
  "line {long.line}: the record has more fields than the first: {long.fields}, not {long.width}"
}

pub fn for_short_record(short: ShortRecord) -> Text {
  fields = short.fields.with_noun("field", "fields")
  "line {short.line}: the record has {fields}, but column {short.needed} is chosen"
}

pub fn for_malformed(bad: Malformed) -> Text { "line {bad.line}: {bad.damage.message}" }
