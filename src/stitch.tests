import ./records { Splitter }

// Rebuilds one record, with the same answer for each of these fields.
fn rebuilt(line: Str, chosen: [Size], answer: Str) -> Text {
  routes = chosen.map(field => Route { field, filter: 0 })
  var splitter = Splitter.new(Dialect {}), out = List<u8>()
  splitter.add(line.bytes)
  while splitter.next() {
    record = splitter.record()
    put_record(edit out, record, routes, routes.map(_ => Answer { line: 1, value: answer.bytes }))
  }

  out.utf8_lossy()
}

test "only the chosen fields change" {
  expect rebuilt("\u{feff}a,\" b\"\"\", c ,d\r\n", [0, 3], "x") == "\u{feff}x,\" b\"\"\", c ,x\r\n"
}

test "an answer is quoted if its field was, or if it has to be" {
  expect rebuilt("\"a\",b\n", [0, 1], "x") == "\"x\",x\n"
  expect rebuilt("a,b\n", [0], "x,\"\n") == "\"x,\"\"\n\",b\n"
}

test "a value that comes back unchanged keeps its spelling" {
  expect rebuilt("5\" nail,b\n", [0], `5" nail`) == "5\" nail,b\n"
}

test "an empty answer doesn't turn a record into an empty line" {
  expect rebuilt("a\n", [0], "") == "\"\"\n"
  expect rebuilt("a,b\n", [0, 1], "") == ",\n"
}
