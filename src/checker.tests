fn Checker.receive_all(edit self, output: [u8], chunk_size: Int = 1) {
  for chunk in output.chunks(chunk_size) { @receive(chunk) }
  @end_output()
}

test "an answer that can't be used is refused when it arrives" {
  var quoted = Checker.new(Dialect {}, :overwrite)
  expect quoted.receive_all("a,b\nc\\") fails BadAnswer { line: 2, flaw: :bad_escape }

  var plain = Checker.new(Dialect { has_quotes: false }, :overwrite)
  expect plain.receive(each("a,b\n", "a\\nb\n").bytes) fails BadAnswer {
    line: 1,
    flaw: :needs_quotes,
  }
}

test "parts that can't be used are refused when they arrive" {
  (has_quotes, line, flaw) = each(
    (true, "a", Flaw.wrong_parts),
    (true, "a\tb\tc\n", Flaw.wrong_parts),
    (true, "a\\tb\n", Flaw.wrong_parts),
    (true, "a\\\n", Flaw.wrong_parts),
    (true, "\u{feff}\n", Flaw.wrong_parts),
    (true, "a\\\tb\n", Flaw.bad_escape),
    (false, "a,b\tc\n", Flaw.needs_quotes),
    (false, "a\tb\\nc\n", Flaw.needs_quotes),
    (false, "a\r\tb\n", Flaw.needs_quotes),
    (false, "a\tb\r", Flaw.needs_quotes),
  )
  for (before, number) in [("", 1), ("a\\rb\tc\r\n\n", 3)] {
    var checker = Checker.new(Dialect { has_quotes }, :add(2, 2))
    checker.receive_all("{before}{line}") catch BadAnswer(bad) {
      expect bad == BadAnswer { line: number, flaw }
      continue
    }

    panic("the flaw was missed")
  }
}

test "whatever was sent may be given back" (values: [List<u8>; 2], size: u8) {
  var line = List<u8>()
  for purpose in [Purpose.overwrite, :add(2, 2)] {
    var checker = Checker.new(Dialect {}, purpose)
    for question in values.chunks(purpose.values()) {
      escaping.write_line(edit line, question)
      for chunk in line.chunks(Int(size) + 1) { expect checker.receive(chunk) succeeds }
    }
  }
}
