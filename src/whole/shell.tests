// Stands in for /bin/sh on the simulated machine.
import io
import tasks

// A filter with one of these names gives the same answer to everything.
pub table Reply | line: Str   | value: Str {
  nothing       | ""          | ""
  letter        | "a"         | "a"
  quote         | "\"a"       | "\"a"
  comma         | "a,b"       | "a,b"
  line_feed     | `a\nb`      | "a\nb"
  return_key    | `a\r`       | "a\r"
  two_parts     | "a\tb"      | "a\tb"
  marker        | "\u{feff}a" | "\u{feff}a"
}

// The filters that the tests use. All but `cat` read everything before they answer.
pub fn run() -> u8 {
  [_, command] = Env.args() else panic("the arguments are -c and a command")
  if command == "cat" {
    while io.read_stdin_chunk() is some(chunk) { io.write_stdout(chunk) }
    return 0
  }

  lines = io.read_stdin().split_inclusive('\n').map(line => copy line)
  if command == "slow-upper" { _ = tasks.sleep(1h) }
  answers = match "{command}" {
    name if Reply.from_name(name) is some(reply) => lines.map(_ => concat([reply.line, "\n"]))
    "upper" | "slow-upper" | "upper-and-fail" => lines.map(line => line.upper_ascii())
    "number" => List.filled_by(lines.size, index => concat(["{index + 1}:", lines[index]]))
    "count" => List.filled_by(lines.size, index => concat(["{index + 1}\n"]))
    "place" => List.filled_by(lines.size, index => {
      (city, street) = lines[index].trim_end().cut('\t')
      concat(["{index + 1}\t", street else panic("there are two parts"), "/", city, "\n"])
    })
    "date" => lines.map(line => match line.trim().utf8_lossy() {
      "6 Jan 2027" => copy "2027-01-06\n".bytes
      "9 Feb 2026" => copy "2026-02-09\n".bytes
      else => copy "today\n".bytes
    })
    "length" => lines.map(line => concat(["{line.size - 1}\n"]))
    "exclaim" => lines.map(line => line.replace("\n", "\t!\n"))
    "prefix-n" => lines.map(line => concat(["n", line]))
    "utf16" => lines.map(_ => concat([[0xff, 0xfe], "a\n"]))
    "backward" => lines.reversed()
    "unknown" => lines.map(line => if line.starts_with("none") { copy "\n".bytes } else { line })
    "join-oak" => lines.map(line => line.replace("Oak Rd\t", "Oak Rd "))
    "tab-after-c" => lines.map(line => line.replace("c", `c\t`))
    "drop" => copy lines[1..]
    "add" => lines + [copy "extra".bytes]
    "mark" => lines.map(line => concat(["\u{feff}", line]))
    "carriage" => lines.map(line => line.replace("!", `\r`))
    "backslash" => lines.map(_ => copy "\\\n".bytes)
    else => panic("there's no such filter")
  }

  io.write_stdout(answers.join([]))
  if command == "upper-and-fail" { 7 } else { 0 }
}
