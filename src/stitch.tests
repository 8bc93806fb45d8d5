import ./records { Splitter }

// Rebuilds one record, with the same answer for each of these fields, and these values added.
fn rebuilt(
  line: Str,
  chosen: [Size],
  answer: Str,
  added: [Str] = [],
  dialect: Dialect = Dialect {},
) -> Text {
  routes = chosen.map(field => Route { field, filter: 0 })
  var splitter = Splitter.new(dialect), out = List<u8>()
  for chunk in [some(line.bytes), none] {
    splitter.add(chunk)
    while splitter.next() {
      var answers = routes.map(_ => Answer { line: 1, value: answer.bytes })
      put_record(
        edit out,
        splitter.record(),
        routes,
        edit answers,
        added.map(value => copy value.bytes),
      )
    }
  }

  out.utf8_lossy()
}

test "only the chosen fields change" {
  expect rebuilt("\u{feff}a,\" b\"\"\", c ,d\r\n", [0, 3], "x") == "\u{feff}x,\" b\"\"\", c ,x\r\n"
}

test "an answer is quoted if its field was, or if it has to be" {
  expect rebuilt("\"a\",b\n", [0, 1], "x") == "\"x\",x\n"
  expect rebuilt("a,b\n", [0], "x,\"\n") == "\"x,\"\"\n\",b\n"
}

test "a value that comes back unchanged keeps its spelling" {
  expect rebuilt("5\" nail,b\n", [0], `5" nail`) == "5\" nail,b\n"
}

test "an empty answer doesn't turn a record into an empty line" {
  expect rebuilt("a\n", [0], "") == "\"\"\n"
  expect rebuilt("a,b\n", [0, 1], "") == ",\n"
}

test "new fields go before the line ending, if there is one" {
  ending = each("\n", "\r\n", "")
  expect rebuilt("a,\"b\"{ending}", [0], "x", ["", "y"]) == "x,\"b\",,y{ending}"
}

test "a carriage return that's data stays in its field" {
  expect rebuilt("a\r\r\nb\r", [], "", ["x"]) == "a\r,x\r\nb\r,x"
}

test "a new field is quoted only if it has to be" {
  expect rebuilt("\"a\"\n", [], "", [" \t\u{feff}", ",", "5\"", "\n", "\r"])
    == "\"a\", \t\u{feff},\",\",\"5\"\"\",\"\n\",\"\r\"\n"
  expect rebuilt("a\n", [], "", ["\"", "b\rc"], Dialect { has_quotes: false }) == "a,\",b\rc\n"
}

test "an empty answer for the only field is spelled as it would be without new fields" {
  expect rebuilt("a\n", [0], "", ["x"]) == "\"\",x\n"
  expect rebuilt("a\n", [0], "", [""], Dialect { has_quotes: false }) == ",\n"
}
