import ./helpers { bytes_of }

with spool

fn Exchange.all_input(edit self) -> List<u8> {
  var input = List<u8>()
  while @next_input() is some(chunk) { input.extend(chunk) }
  input
}

fn Exchange.receive_all(edit self, output: [u8], chunk_size: Int = 1) {
  for chunk in output.chunks(chunk_size) { @receive(chunk) }
}

fn Exchange.parts_for(edit self, values: [List<u8>]) -> List<List<u8>> {
  var parts = bytes_of(["left over"])
  _ = @answer_to(values, edit parts)
  parts
}

test "a filter that echoes its input gives each value back" (
  values: List<List<u8>>,
  is_pure: Bool,
  size: u8,
) {
  var exchange = Exchange.new(:overwrite, is_pure, size)
  for value in values { exchange.ask([value]) }
  exchange.receive_all(exchange.all_input(), Int(size) + 1)
  expect exchange.tally.verdict(true, true) == :complete
  for value in values { expect exchange.parts_for([value]) == [value] }
}

test "a pure filter gets each value once, and its answer is used for every repeat" {
  values = bytes_of(["a", "b", "a", "", "b", ""])
  var exchange = Exchange.new(:overwrite, true, 100)
  for value in values { exchange.ask([value]) }
  expect exchange.all_input() == "a\nb\n\n".bytes
  exchange.receive_all("1\n2\n3\n")
  expect values.flat_map(value => exchange.parts_for([value])).join([]) == "121323".bytes
}

test "a byte-order mark in an answer is data, and the last answer needs no line ending" {
  var exchange = Exchange.new(:overwrite, false, 100)
  exchange.receive_all("\u{feff}\n\u{feff}", each(1, 100))
  expect exchange.parts_for(bytes_of(["a"])) == bytes_of(["\u{feff}"])
  expect exchange.parts_for(bytes_of(["a"])) == bytes_of(["\u{feff}"])
}

test "a filter that adds columns and echoes its input gives each record's values back" (
  records: List<[List<u8>; 2]>,
  is_pure: Bool,
  size: u8,
) {
  var exchange = Exchange.new(:add(2, 2), is_pure, size)
  for values in records { exchange.ask(values) }
  exchange.receive_all(exchange.all_input(), Int(size) + 1)
  expect exchange.tally.verdict(true, true) == :complete
  for values in records { expect exchange.parts_for(values) == values[..] }
}

test "a pure filter that adds columns gets each line once, and tells where a tab is" {
  records =
    [["a\tb", "c"], ["a", "b\tc"], ["a\tb", "c"], ["ab", "c"], ["a", "bc"]].map(r => bytes_of(r))
  var exchange = Exchange.new(:add(2, 1), true, 100)
  for values in records { exchange.ask(values) }
  expect exchange.all_input() == "a\\tb\tc\na\tb\\tc\nab\tc\na\tbc\n".bytes
  exchange.receive_all("1\n2\r\n\n4")
  expect records.flat_map(values => exchange.parts_for(values))
    == bytes_of(["1", "2", "1", "", "4"])
}

test "a pure filter's repeats get all the parts of their own answer" {
  records = [["a"], ["b"], ["a"], ["c"], ["b"]].map(values => bytes_of(values))
  var exchange = Exchange.new(:add(1, 2), true, 100)
  for values in records { exchange.ask(values) }
  exchange.receive_all("1\t2\n\n3\\t\t4\n")
  expect records.flat_map(values => exchange.parts_for(values))
    == bytes_of(["1", "2", "", "", "1", "2", "3\t", "4", "", ""])
}
