// These tests run the real main on a simulated machine, where `shell` stands in for /bin/sh.
import unix
import server/scenarios { CommandResult, main_host, read_file, run_command, start_command }

// The filters that the tests use. All but `cat` read everything before they answer.
fn shell() -> u8 {
  [_, command] = Env.args() else panic("the arguments are -c and a command")
  if command == "cat" {
    while io.read_stdin_chunk() is some(chunk) { io.write_stdout(chunk) }
    return 0
  }

  lines = io.read_stdin().split_inclusive('\n').map(line => copy line)
  answers = match "{command}" {
    "upper" | "upper-and-fail" => lines.map(line => line.upper_ascii())
    "number" => List.filled_by(lines.size, index => concat(["{index + 1}:", lines[index]]))
    "drop" => copy lines[1..]
    "add" => lines + [copy "extra".bytes]
    "mark" => lines.map(line => concat(["\u{feff}", line]))
    "carriage" => lines.map(line => line.replace("!", `\r`))
    "backslash" => lines.map(_ => copy "\\\n".bytes)
    else => panic("there's no such filter")
  }

  io.write_stdout(answers.join([]))
  if command == "upper-and-fail" { 7 } else { 0 }
}

const people = "name,city\nann,\"rome, it\"\nbob,oslo\n"

fn with_tool(scene: fn()) {
  scenarios.run(
    main,
    autostart: false,
    settings: ["TMPDIR=."],
    files: [("people", people), ("out", "old")],
    other_programs: _ => shell() catch _ { 1 },
    scene,
  )
}

fn printed(table: Str) -> CommandResult { CommandResult { stdout: table } }

fn refused(exit_code: Int, message: Str) -> CommandResult {
  CommandResult { exit_code, stderr: "pipefield: {message}\n" }
}

test "each column goes through its own filter" with scenarios {
  with_tool(() => {
    expect run_command("people -H -f city upper -f 1 number")
      == printed("name,city\n1:ann,\"ROME, IT\"\n2:bob,OSLO\n")
    expect run_command("-f 3,1 number", "a,b,c\nd,e,f") == printed("1:a,b,2:c\n3:d,e,4:f")
    expect run_command("-f 1 cat", "") == printed("")
  })
}

test "a table can be replaced in place" with scenarios {
  with_tool(() => {
    expect run_command("people -H -f name upper -o people") == printed("")
    expect read_file("people") == "name,city\nANN,\"rome, it\"\nBOB,oslo\n"
  })
}

test "nothing is published if any filter is at fault" with scenarios {
  with_tool(
    () => for (command, fault) in [
      ("drop", "returned too few lines: 2 for 3 values"),
      ("add", "returned too many lines: more than 3 for 3 values"),
      ("upper-and-fail", "exited with code 7"),
      (
        "backslash",
        `gave an answer, on its line 1, that has a backslash that isn't part of \\, \n, \r, \t or \0`,
      ),
    ] {
      for output in ["", "-o out", "-o new"] {
        expect run_command("people -f 1 cat -f 2 {command} {output}")
          == refused(1, "filter '{command}' {fault}")
      }

      expect read_file("out") == "old" and read_file("new") is none
    }
  )
}

test "a wrong command line, table or file has its own message" with scenarios {
  with_tool(() => {
    expect run_command("people").exit_code == 2
    expect run_command("people -H -f age cat") == refused(2, "column 'age' isn't in the header")
    expect run_command("-f 2 cat", "a,b\nc\n")
      == refused(2, "line 2: the record has 1 field, but column 2 is chosen")
    expect run_command("-f 1 cat", "a\n\"b\n") == refused(2, "line 2: a quote is never closed")
    expect run_command("nobody -f 1 cat") == refused(3, "nobody: no such file or folder")
  })
}

test "the delimiter and the quotes can be chosen" with scenarios {
  with_tool(() => {
    expect run_command("-d ';' -f 2 upper", "a,b;\"c;d\";e\n") == printed("a,b;\"C;D\";e\n")
    expect run_command("-d tab --no-quotes -f 2 upper", "\"a\tb\"\tc\n") == printed("\"a\tB\"\tc\n")
    expect run_command("-d : --no-quotes -f 1 number", "a:b\n") == refused(
      1,
      "filter 'number' gave an answer, on its line 1, that has the delimiter or a line break, "
        + "which needs quotes",
    )
    for option in ["-d ab", "-d ''", "-d '\"'", "-d é", "--buffer lots"] {
      expect run_command("people -f 1 cat {option}").exit_code == 2
    }
  })
}

test "without quotes, a value that ends with a carriage return can be given back" with scenarios {
  with_tool(
    () => for table in ["a,b\r,c\n", "a,b\r\r\n", "a,b\r", "a,\r,\na,\r,\na,b\n"] {
      for options in ["-f 2 cat", "-p 2 cat --buffer 1"] {
        expect run_command("--no-quotes {options}", table) == printed(table)
      }
    }
  )
}

test "without quotes, a new answer can't end with a carriage return, however late it comes"
    with scenarios {
  with_tool(() => {
    table = "a,b\r,{"c".repeat(1000)}\n".repeat(300) + "a,b!\n"
    for (option, line) in [("-f", 301), ("-p", 2)] {
      expect run_command("--no-quotes --buffer 1K -f 1 cat {option} 2 carriage", table) == refused(
        1,
        "filter 'carriage' gave an answer, on its line {line}, that has the delimiter or a line "
          + "break, which needs quotes",
      )
    }
  })
}

test "an answer is never mistaken for the table's byte-order mark" with scenarios {
  mark = "\u{feff}"
  with_tool(() => {
    expect run_command("-f 1,2 mark", "a,b\nc,d\n")
      == printed("\"{mark}a\",{mark}b\n{mark}c,{mark}d\n")
    expect run_command("--no-quotes -f 1 mark", "a\nb\n") == refused(
      1,
      "filter 'mark' gave an answer, on its line 1, that would begin the table with a byte-order "
        + "mark, which needs quotes",
    )

    // After a real mark or an empty line, it's data.
    for start in [mark, "\n"] {
      for option in ["", "--no-quotes"] {
        expect run_command("{option} -f 1 mark", "{start}a\n") == printed("{start}{mark}a\n")
      }
    }
  })
}

test "the disk is used only when the buffer is too small" with scenarios {
  with_tool(() => {
    expect run_command("TMPDIR=nowhere -f 1 upper", "a,b\n") == printed("A,b\n")
    expect run_command("TMPDIR=nowhere -f 1 upper --buffer 3", "a,b\n")
      == refused(3, "nowhere: no such file or folder")
    expect run_command("-f 1 upper --buffer 3", "a,b\n") == printed("A,b\n")
  })
}

test "a pure filter gets each value once, however it's quoted and whichever column has it"
    with scenarios {
  with_tool(() => {
    expect run_command("-p 1,2 number -f 3 number", "a,b,a\n\"b\",a,a\n")
      == printed("1:a,2:b,1:a\n\"2:b\",1:a,2:a\n")
    expect run_command("-p 1 add", "a\na\n")
      == refused(1, "filter 'add' returned too many lines: more than 1 for 1 value")
  })
}

fn file_names() -> List<Text> {
  main_host().run_function(() => io.list_names(".") catch e { panic("can't list the files: {e}") })
}

test "a signal ends the run, and leaves the old output and nothing else" with scenarios {
  (signal, exit_code) =
    each((unix.SignalKind.hup, 129), (:int, 130), (:quit, 131), (:term, 143), (:xcpu, 152))
  with_tool(() => {
    names_before = file_names()
    process = start_command("-f 1 upper -o out")
    process.type_text("a\n")
    expect process.wait_for_exit(1m) is none
    process.signal(signal)
    expect process.wait_for_exit(1m) == exit_code
    expect process.stderr() == ""
    expect read_file("out") == "old"
    expect file_names() == names_before
  })
}

test "whatever fails, the output file is the old one or the whole new table" with scenarios {
  with_tool(() => {
    scenarios.check_all_or_nothing("people -f 1 upper -p 2 cat --buffer 4 -o out", reads: [
      "out -f 1 cat",
    ])
  })
}

// A model of the whole program. It builds the input and the output from cells, and parses nothing.
table Cell | spelling: Str   | sent: Str   | numbered: Str {
  empty    | ""              | ""          | "#:"
  word     | "a"             | "a"         | "#:a"
  quoted   | "\"a\""         | "a"         | "\"#:a\""
  inches   | "5\""           | "5\""       | "\"#:5\"\"\""
  awkward  | "\",\"\"\r\n\"" | ",\"\\r\\n" | "\"#:,\"\"\r\n\""
  slash    | "\\n\t"         | "\\\\n\\t"  | "#:\\n\t"
}

table Ending | text: Str {
  unix       | "\n"
  windows    | "\r\n"
  gap        | "\n\n"
}

// What happens to a column. The columns of one kind share a filter.
type Treatment = keep | echo | number | number_once

type Row { cells: [Cell; 3], ending: Ending }

fn arguments_for(treatments: [Treatment]) -> Text {
  var arguments = ""
  for (treatment, option, command) in [
    (Treatment.echo, "-f", "cat"),
    (:number, "-f", "number"),
    (:number_once, "-p", "number"),
  ] {
    columns = [2, 0, 1].filter(at => treatments[at] == treatment).map(at => "{at + 1}")
    if columns.size > 0 { arguments.add(" {option} {columns.join(",")} {command}") }
  }

  arguments
}

fn expected_table(rows: [Row], treatments: [Treatment]) -> Text {
  var text = "", count = 0, sent_once = List<Text>()
  for row in rows {
    for at, cell in row.cells {
      text.add(match treatments[at] {
        :keep | :echo => "{cell.spelling}"
        :number => {
          count += 1
          cell.numbered.replace("#", "{count}")
        }
        :number_once => {
          if not sent_once.has(cell.sent) { sent_once.push(cell.sent) }
          cell.numbered.replace("#", "{(sent_once.find(cell.sent) else panic("it's there")) + 1}")
        }
      })

      text.add(if at < 2 { "," } else { row.ending.text })
    }
  }

  text
}

test "the whole program matches a simple model" (
  rows: List<Row>,
  treatments: [Treatment; 3],
  buffer: u8,
) with scenarios {
  if treatments.all(treatment => treatment == :keep) { return }

  input = expected_table(rows, [:keep, :keep, :keep])
  with_tool(() => {
    expect run_command("--buffer {buffer}{arguments_for(treatments)}", input)
      == printed(expected_table(rows, treatments))
  })
}

test "slow and failing filters and disks give the right table or none" with scenarios {
  with_tool(() => {
    outcome = simulate(() => run_command("people -H -f 1 upper -p 2 number --buffer 4 -o out"))
    whole = "name,city\nANN,\"1:rome, it\"\nBOB,2:oslo\n"
    expect read_file("out") == whole or (outcome.exit_code != 0 and read_file("out") == "old")
  })
}
