import exec { FakeExec, FakeStreams, Script, Scripts }
import ./spool

fn shell() -> FakeExec {
  var fake = FakeExec.new()
  for (command, script) in [
    ("late", Script { steps: [:read_to_end, :sleep(1h), :stdout("1\n2")] }),
    ("early", Script { steps: [:stdout("x\ny\n"), :read_to_end] }),
    ("quits", Script { steps: [:stdout("1\n")] }),
    ("fails", Script { steps: [:read_to_end, :stdout("1\n2\n")], code: 3 }),
    ("endless", Script { steps: [:stdout("1\n2\n3\n"), :sleep(1000h)] }),
    ("stuck", Script { steps: [:sleep(1000h)] }),
    ("stubborn", Script { steps: [:sleep(1000h)], ignores_signals: true }),
  ] {
    fake.register("/bin/sh", script, [command])
  }

  fake
}

with spool
with Exec, Scripts = shell(), Net = FakeStreams.new()

// Starts the filters, and asks each of them these values.
fn pool_of(commands: [Text], values: [Str] = ["a", "b"]) -> Pool {
  var pool = Pool.start(commands.map(command => Declared { command }), Dialect {}, 1000)
  for index in 0..commands.size {
    for value in values { pool.ask(index, [copy value.bytes]) }
  }

  pool
}

fn answers_of(commands: [Text], values: [Str] = ["a", "b"]) -> Answers {
  var pool = pool_of(commands, values)
  pool.finish()
}

fn Answers.value_for(edit self, filter: Size, value: Str) -> List<u8> {
  var parts = List<List<u8>>()
  _ = @answer_to(filter, [copy value.bytes], edit parts)
  parts[0]
}

test "filters may answer before or after they read more than a pipe holds" {
  long = "v".repeat(100_000)
  var answers = answers_of(["late", "early"], [long, long])
  expect [0, 1, 0, 1].map(filter => answers.value_for(filter, long)).join([]) == "1x2y".bytes
}

test "a filter gets its values while more are awaited" {
  var pool = pool_of(["late"], ["a\nb"])
  _ = pool.serve_during(() => tasks.sleep(1s))
  expect Exec.stdin_of(0) == "a\\nb\n"
}

test "a filter that's ahead of its values is judged by the final count" {
  var pool = pool_of(["early"], [])
  for value in ["a", "b"] {
    _ = pool.serve_during(() => tasks.sleep(1s))
    pool.ask(0, [copy value.bytes])
  }

  var answers = pool.finish()
  expect answers.value_for(0, "a") == "x".bytes
}

test "one filter's fault is reported without waiting for the others" {
  (command, fault) = each(
    ("quits", Fault.too_few(1, 2, true)),
    ("endless", Fault.too_many(2)),
    ("fails", Fault.did_not_succeed(:exited(3))),
  )
  start = Clock.monotonic()
  _ = answers_of(["stuck", command]) catch FilterFailed(failure) {
    expect failure == FilterFailed { command, fault }
    expect Clock.monotonic() - start < 1m
    return
  }

  panic("the fault was missed")
}

test "whatever a filter is doing when it's stopped, it's warned, and killed only after its grace" {
  command = each("late", "early", "endless", "stuck", "stubborn")
  value = "v".repeat(each(1, 1_000_000))
  var pool = pool_of([command, command], [value, value])
  for _ in 0..each(0, 3) { _ = pool.serve_during(() => tasks.sleep(1s)) }

  // After a signal, it's a canceled task that stops the filters.
  start = Clock.monotonic()
  tasks.limit_waits(each(0s, 1h), () => pool.stop())
  taken = Clock.monotonic() - start

  // SIGCONT lets a filter that is suspended act on the warning.
  expect Exec.signals.first_items(4) == [:term, :cont, :term, :cont]
  expect Exec.signals.count(signal => signal == :term) == 2
  expect pool.processes.is_empty()
  expect if command == "stubborn" { 1s <= taken < 1.5s } else { taken < 0.5s }
}
