fn tally_of(values: Int, output: [u8], chunk_size: Int = 100) -> Tally {
  var tally = Tally.new()
  for _ in 0..values { tally.count_value() }
  for chunk in output.chunks(chunk_size) { tally.count_output(chunk) }
  tally
}

test "a line counts once, with or without its ending, wherever the chunks end" {
  size = each(1, 2, 100)
  expect tally_of(0, "", size).answers == 0
  expect tally_of(0, "\n\n", size).answers == 2
  expect tally_of(0, "ab\r\ncd\n", size).answers == 2
  expect tally_of(0, "ab\ncd", size).answers == 2
}

test "a filter is judged once the count can't come right" {
  expect tally_of(2, "a\nb\n").verdict(true, true) == :complete
  expect tally_of(2, "a\nb\nc").verdict(true, each(false, true)) == :too_many
  expect tally_of(2, "a\n").verdict(each(false, true), true) == :too_few
}

test "there's no verdict while more may come" {
  expect tally_of(2, "a\nb\n").verdict(true, false) == :undecided
  expect tally_of(2, "a\nb\n").verdict(false, true) == :undecided
  expect tally_of(2, "a\nb\nc\n").verdict(false, true) == :undecided
  expect tally_of(2, "").verdict(true, false) == :undecided
}
