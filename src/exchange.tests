import clock { FakeRandom }
import system { FakeDisk, FakeEnv }

with Fs, Disk, FileInfo, FileControl = FakeDisk.new(),
  Env = FakeEnv { vars: Map.of_pairs([("TMPDIR", ".")]), arguments: [] },
  Random = FakeRandom.new()

fn Exchange.all_input(edit self) -> List<u8> {
  var input = List<u8>()
  while @next_input() is some(chunk) { input.extend(chunk) }
  input
}

fn Exchange.receive_all(edit self, output: [u8], chunk_size: Int = 1) {
  for chunk in output.chunks(chunk_size) { @receive(chunk) }
}

test "a filter that echoes its input gives each value back" (
  values: List<List<u8>>,
  is_pure: Bool,
  size: u8,
) {
  var exchange = Exchange.new(is_pure, size)
  for value in values { exchange.ask(value) }
  exchange.receive_all(exchange.all_input(), Int(size) + 1)
  expect exchange.tally.verdict(true, true) == :complete
  for value in values { expect exchange.answer_to(value).value == value }
}

test "a pure filter gets each value once, and its answer is used for every repeat" {
  values = ["a", "b", "a", "", "b", ""]
  var exchange = Exchange.new(true, 100)
  for value in values { exchange.ask(value) }
  expect exchange.all_input() == "a\nb\n\n".bytes
  exchange.receive_all("1\n2\n3\n")
  expect values.map(value => exchange.answer_to(value).value).join([]) == "121323".bytes
}

test "a byte-order mark in an answer is data, and the last answer needs no line ending" {
  var exchange = Exchange.new(false, 100)
  exchange.receive_all("\u{feff}\n\u{feff}", each(1, 100))
  expect next_answer(edit exchange.answers, none) == "\u{feff}".bytes
  expect next_answer(edit exchange.answers, none) == "\u{feff}".bytes
}

fn bytes_of(texts: [Str]) -> List<List<u8>> { texts.map(text => copy text.bytes) }

test "a filter that adds columns and echoes its input gives each record's values back" (
  records: List<[List<u8>; 2]>,
  is_pure: Bool,
  size: u8,
) {
  var exchange = Exchange.new(is_pure, size, parts: 2)
  for values in records { exchange.ask_together(values) }
  exchange.receive_all(exchange.all_input(), Int(size) + 1)
  expect exchange.tally.verdict(true, true) == :complete
  for values in records { expect exchange.parts_for(values) == values[..] }
}

test "a pure filter that adds columns gets each line once, and tells where a tab is" {
  records =
    [["a\tb", "c"], ["a", "b\tc"], ["a\tb", "c"], ["ab", "c"], ["a", "bc"]].map(r => bytes_of(r))
  var exchange = Exchange.new(true, 100, parts: 1)
  for values in records { exchange.ask_together(values) }
  expect exchange.all_input() == "a\\tb\tc\na\tb\\tc\nab\tc\na\tbc\n".bytes
  exchange.receive_all("1\n2\r\n\n4")
  expect records.flat_map(values => exchange.parts_for(values))
    == bytes_of(["1", "2", "1", "", "4"])
}
