// Runs the filters side by side, and collects their answers.
//
// Nothing here waits for one particular filter. Values that a filter isn't ready for stay in its
// Exchange, and every wait both writes to and reads from all of them, so there's no deadlock.
import children { Children }
import exec
import tasks
import ./checker { BadAnswer, Checker }
import ./exchange { Exchange }
import ./fields { Dialect }
import ./purpose { Purpose }

// How long a filter's processes get to end by themselves before they're killed.
const grace = 1s

// `is_pure` declares that the command's answer depends on the value alone.
pub data Declared { command: Text, is_pure: Bool = false, purpose: Purpose = :overwrite }

pub type Fault =
  | did_not_succeed(exec.ExitStatus)
  | output_cut_short
  | too_many(values: Int)
  | too_few(answers: Int, values: Int, has_all_values: Bool)
  | bad_answer(BadAnswer)

pub data FilterFailed { command: Text, fault: Fault }
pub data Interrupted {}

type Filter {
  command: Text,
  exchange: Exchange,
  checker: Checker,
  unsent: List<u8>? = none,  // It was taken from the exchange, but the filter had no room for it.
  status: exec.ExitStatus? = none,
}

// Dropping a Pool kills its filters.
pub type Pool { filters: List<Filter>, processes: Children<Size>, has_all_values: Bool = false }

// The answers of filters that have all ended well. Only `Pool.finish` makes one.
pub type Answers { filters: List<Filter> }
  claim every filter in @filters { filter.has_ended_well() }

pub spec fn Pool.count(self) -> Int { @filters.size }
pub spec fn Answers.count(self) -> Int { @filters.size }

spec fn Filter.has_ended_well(self) -> Bool {
  @status is some(:exited(0)) and @exchange.tally.answers == @exchange.tally.values
}

// No filter but this one was sent anything, or had an answer used up.
spec fn are_others_untouched(filter: Int, before: [Filter], after: [Filter]) -> Bool {
  after.size == before.size
    and every other in 0..after.size { other == filter or identical(after[other], before[other]) }
}

pub fn Pool.start(declared: [Declared], dialect: Dialect, memory_bytes: Size) -> Pool {
  // No filter is left out, and only one that's declared pure is spared its repeats.
  claim result.filters.size == declared.size
    and every i in 0..declared.size { result.filters[i].exchange.is_pure == declared[i].is_pure }
  claim every i in 0..declared.size { result.filters[i].exchange.purpose == declared[i].purpose }

  options = exec.Start {
    input: :pipe,
    output: :pipe,
    error: :inherit,
    group: :tree(grace),  // Whatever the command starts ends with it.
  }

  var pool = Pool { filters: [], processes: Children<Size>.new(max_queued_bytes: 0) }
  for index, filter in declared {
    Declared { command, is_pure, purpose } = filter
    started = exec.start(exec.any_program("/bin/sh", ["-c", command]), options)
    is_new = pool.processes.add(index, started)
    if not is_new { panic("each filter has its own index") }
    exchange = Exchange.new(purpose, is_pure, memory_bytes)
    pool.filters.push(Filter { command, exchange, checker: Checker.new(dialect, purpose) })
  }

  pool
}

// Sends a filter these values, together on one line.
// This and `answer_to` run for every value, and tiny ones take longer if they aren't inlined.
pub inline fn Pool.ask(edit self, filter: Size, values: [List<u8>]) {
  claim @filters[filter].exchange.sent == (old @filters[filter].exchange).sent_after(values)
  claim are_others_untouched(filter, old @filters, @filters)

  @filters[filter].exchange.ask(values)
}

// Serves the filters during `wait`, which is canceled if one of them needs attention first.
pub fn Pool.serve_during<R, E>(edit self, wait: fn() -> R fails E) -> R {
  for index in 0..@filters.size { @feed(index) }
  outcome = tasks.cancel_when_with(edit @processes, wait, (edit processes) => processes.wait())
  @handle_events()
  _ = @check_counts()
  outcome
}

// Tells the filters that there are no more values, and waits for all of their answers.
pub fn Pool.finish(edit self) -> Answers {
  claim if succeeds { result.filters.size == old @filters.size }

  @has_all_values = true
  while not @check_counts() {
    for index in 0..@filters.size { @feed(index) }
    @processes.wait()
    @handle_events()
  }

  Answers { filters: replace(edit @filters, []) }
}

// Sends SIGTERM to the filters that are still running, and kills those that outlast their grace.
// `stop_all` can't be left to do both, since it gives no grace to a child that has input queued.
pub fn Pool.stop(edit self) {
  for index in 0..@filters.size {
    child = @processes.child(index) else continue

    // SIGCONT wakes one that's suspended. One that can't be signaled is left to `stop_all`.
    _ = Exec.signal(child, :term, group: true)
    _ = Exec.signal(child, :cont, group: true)
  }

  tasks.uncanceled(
    grace,
    () => while not (@processes.is_empty() or tasks.is_canceled()) {
      @processes.wait()
      _ = @processes.next()
    },
  )

  @processes.stop_all()
}

// Call this in the order of the calls of `Pool.ask`. It sets `parts` to the filter's answer, and
// returns the number of its line.
pub inline fn Answers.answer_to(
  edit self,
  filter: Size,
  values: [List<u8>],
  edit parts: List<List<u8>>,
) -> Int {
  claim if succeeds {
    @filters[filter].exchange.has_answered(old @filters[filter].exchange, values, result, parts)
  }

  claim are_others_untouched(filter, old @filters, @filters)

  @filters[filter].exchange.answer_to(values, edit parts)
}

// Whether stitching may still refuse one of the answers.
pub fn Answers.are_doubtful(self) -> Bool {
  @filters.any(filter => filter.checker.has_doubtful_answer)
}

pub fn Answers.refusal(self, filter: Size, bad: BadAnswer) -> FilterFailed {
  @filters[filter].failure(:bad_answer(bad))
}

fn Pool.feed(edit self, index: Size) {
  edit filter = @filters[index]

  // A filter that's ahead of its values isn't read, or one like `yes` would fill the disk. That
  // can't last, since the table is read regardless, and its end settles the count.
  @processes.pause(index, :output, filter.exchange.tally.is_ahead())

  while (filter.unsent.take() else filter.exchange.next_input()) is some(bytes) {
    // If the filter has stopped reading, the bytes are dropped, and the count decides.
    if @processes.send(index, bytes) is :full {
      filter.unsent = bytes
      return
    }
  }

  if @has_all_values { @processes.close(index) }
}

fn Pool.handle_events(edit self) {
  if tasks.is_canceled() { fail Interrupted {} }

  while @processes.next() is some(event) {
    match take event {
      :output(index, chunk) => @filters[index].receive(chunk)
      :exited(index, outcome) => @filters[index].end(outcome)
      :writable(_) | :error(_, _) => {}
    }
  }
}

// Returns whether every filter is complete. It looks at them all, even after one that isn't: a
// filter that has too many lines is paused, so it would never wake the next wait.
fn Pool.check_counts(self) -> Bool {
  claim if succeeds and result {
    every filter in @filters { filter.has_ended_well() }
  }

  var are_complete = true
  for filter in @filters {
    if not filter.is_complete(@has_all_values) { are_complete = false }
  }

  are_complete
}

fn Filter.receive(edit self, take chunk: List<u8>) {
  @exchange.receive(chunk)
  @checker.receive(chunk) catch BadAnswer(bad) { fail @failure(:bad_answer(bad)) }
}

fn Filter.end(edit self, outcome: exec.RunResult) {
  @status = outcome.status
  if outcome.status is not :exited(0) { fail @failure(:did_not_succeed(outcome.status)) }
  if not outcome.complete { fail @failure(:output_cut_short) }
  @checker.end_output() catch BadAnswer(bad) { fail @failure(:bad_answer(bad)) }
}

// Fails if the filter's count can't come right any more.
fn Filter.is_complete(self, has_all_values: Bool) -> Bool {
  tally = @exchange.tally
  match tally.verdict(has_all_values, @status is some(:exited(0))) {
    :complete => true
    :undecided => false
    :too_many => fail @failure(:too_many(tally.values))
    :too_few => fail @failure(:too_few(tally.answers, tally.values, has_all_values))
  }
}

fn Filter.failure(self, fault: Fault) -> FilterFailed { FilterFailed { command: @command, fault } }
