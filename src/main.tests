// Examples of the whole program. They run the real main on a simulated machine, and so do the other
// tests in whole/, which share the helpers below:
// - whole/shell.tests stands in for /bin/sh, and has the filters that all of them use.
// - whole/model.tests compares the program with a simple model, on generated tables.
// - whole/changes.tests changes the table during a run.
// - whole/faults.tests adds signals, crashes and failing disks.
import server/scenarios {
  CommandResult, main_host, read_file, read_file_bytes, run_command, write_file,
}
import ./whole/shell

const people = "name,city\nann,\"rome, it\"\nbob,oslo\n"

pub fn with_tool(scene: fn()) {
  scenarios.run(
    main,
    autostart: false,
    settings: ["TMPDIR=."],
    files: [("people", people), ("out", "old")],
    other_programs: _ => shell.run() catch _ { 1 },
    scene,
  )
}

pub fn printed(table: Str) -> CommandResult { CommandResult { stdout: table } }

pub fn refused(exit_code: Int, message: Str) -> CommandResult {
  CommandResult { exit_code, stderr: "pipefield: {message}\n" }
}

pub const refused_as_utf16 =
  refused(2, "line 1: the table is UTF-16 (convert it to UTF-8 first, as iconv can)")

pub fn file_names() -> List<Text> {
  main_host().run_function(() => io.list_names(".") catch e { panic("can't list the files: {e}") })
}

test "each column goes through its own filter" with scenarios {
  with_tool(() => {
    expect run_command("people -H -f city upper -f 1 number")
      == printed("name,city\n1:ann,\"ROME, IT\"\n2:bob,OSLO\n")
    expect run_command("-f 3,1 number", "a,b,c\nd,e,f") == printed("1:a,b,2:c\n3:d,e,4:f")
    expect run_command("-f 1 cat", "") == printed("")
  })
}

test "a filter sees a value's escapes, and its answer's are undone" with scenarios {
  with_tool(() => {
    expect run_command("-f 1 length -p 2 upper", "\"a\nb\",c\\n\td\nx\\y,\"p\r\nq\"\n")
      == printed("\"4\",C\\N\tD\n4,\"P\r\nQ\"\n")
  })
}

test "a table can be replaced in place" with scenarios {
  with_tool(() => {
    expect run_command("people -H -f name upper -o people") == printed("")
    expect read_file("people") == "name,city\nANN,\"rome, it\"\nBOB,oslo\n"
  })
}

test "nothing is published if any filter is at fault" with scenarios {
  with_tool(
    () => for (command, fault) in [
      ("drop", "returned too few lines: 2 for 3 values"),
      ("add", "returned too many lines: more than 3 for 3 values"),
      ("upper-and-fail", "exited with code 7"),
      (
        "backslash",
        `gave an answer, on its line 1, that has a backslash that isn't part of \\, \n, \r, \t or \0`,
      ),
    ] {
      for output in ["", "-o out", "-o new"] {
        expect run_command("people -f 1 cat -f 2 {command} {output}")
          == refused(1, "filter '{command}' {fault}")
      }

      expect read_file("out") == "old" and read_file("new") is none
    }
  )
}

test "a wrong command line, table or file has its own message" with scenarios {
  with_tool(() => {
    expect run_command("people").exit_code == 2
    expect run_command("people -H -f age cat") == refused(2, "column 'age' isn't in the header")
    expect run_command("-f 2 cat", "a,b\nc\n")
      == refused(2, "line 2: the record has 1 field, but column 2 is chosen")
    expect run_command("-f 1 cat", "a\n\"b\n") == refused(2, "line 2: a quote is never closed")
    expect run_command("nobody -f 1 cat") == refused(3, "nobody: no such file or folder")
  })
}

test "an option's wrong value is told what it has to be" with scenarios {
  no_column = "has an empty name in COLUMNS (to choose a column with no heading, give its number)"
  with_tool(
    () => for (option, message) in [
      ("-f 1, cat", "--filter: {no_column}"),
      ("-A , , cat", "--add-pure: {no_column}"),
      ("-a 1 x, cat", "--add: has an empty name in NAMES"),
      (
        "-d ab",
        `--delimiter: has to be "tab", or one ASCII character other than a quote or a line break`,
      ),
      ("--buffer lots", "--buffer: has to be a size, such as 4096 or 64M"),
    ] {
      expect run_command("people -f 2 cat {option}") == refused(2, "{message} (see --help)")
    }
  )
}

fn refused_for_carriage_return(line: Int) -> CommandResult {
  refused(
    2,
    "line {line}: the table's only record has a carriage return outside quotes "
      + "(lines have to end with LF or CR LF)",
  )
}

test "a table whose lines end with CR alone is refused, even if it lacks a chosen column"
    with scenarios {
  mac = "id,email,city\r1,ann@x.org,Leeds\r2,bo@x.org,York\r"
  with_tool(() => {
    for options in ["-H -p email", "-p 2", "-H -f city", "-H -f 9", "-f 9"] {
      for output in ["", "-o out", "-o new"] {
        expect run_command("{options} upper {output}", mac) == refused_for_carriage_return(1)
      }
    }

    expect read_file("out") == "old" and read_file("new") is none
    expect run_command("--no-quotes -d tab -f 2 upper", "1\tann@x.org\tLeeds\r2\tbo@x.org\tYork")
      == refused_for_carriage_return(1)

    // An empty line isn't the first record.
    expect run_command("-H -p email upper", "\n\r\n{mac}") == refused_for_carriage_return(3)
  })
}

test "in any other table, a carriage return by itself is data" with scenarios {
  with_tool(() => {
    expect run_command("-f 2 upper", "a\rb,x\nc\rd,y") == printed("a\rb,X\nc\rd,Y")
    expect run_command("-f 2 upper", "\"a\rb\",x") == printed("\"a\rb\",X")
    expect run_command("-H -f 2 upper", "a,b\n\nc\rd,y") == printed("a,b\n\nc\rd,Y")
    expect run_command("-f 1 carriage", "a!b") == printed("\"a\rb\"")
    expect run_command("--no-quotes -f 1 carriage", "a!b") == printed("a\rb")
  })
}

test "a table in UTF-16 is refused" with scenarios {
  with_tool(() => {
    expect run_command("-f 1 letter", [0xff, 0xfe, 'a', 0, ',', 0, 'b', 0, '\n', 0])
      == refused_as_utf16

    write_file("big-end", [0xfe, 0xff, 0, 'a', 0, ',', 0, 'b', 0, '\n'])
    expect run_command("big-end -H --no-quotes -f name cat -o out") == refused_as_utf16
    expect read_file("out") == "old"

    // These are the letters U+00FF and U+00FE in UTF-8.
    expect run_command("-f 2 upper", "ÿþ,a\n") == printed("ÿþ,A\n")
  })
}

test "the bytes of UTF-16's mark are data anywhere else, and in an answer" with scenarios {
  mark: [u8; 2] = each([0xff, 0xfe], [0xfe, 0xff])
  with_tool(() => {
    for before in ["a", "a,", "a\n", "\n", "\u{feff}"] {
      table = concat([before, mark, "\n"])
      expect run_command("-f 1 cat -o out", table) == printed("")
      expect read_file_bytes("out") == table
    }

    expect run_command("-f 1 backward -o out", concat(["a\n", mark, "\n"])) == printed("")
    expect read_file_bytes("out") == concat([mark, "\na\n"])
  })
}

test "an answer may begin the output with UTF-16's mark, though that can't be read again"
    with scenarios {
  with_tool(() => {
    expect run_command("-f 1 utf16 -o out", "x,b\n") == printed("")
    expect read_file_bytes("out") == [0xff, 0xfe, 'a', ',', 'b', '\n']
    expect run_command("out -f 2 cat") == refused_as_utf16
  })
}

const indexed = ",city\n0,Leeds\n1,York\n"

fn expect_empty_name(arguments: Str, table: Str) {
  outcome = run_command(arguments, table)
  expect outcome.exit_code == 2 and outcome.stdout == ""
  expect outcome.stderr.contains("empty")
}

test "an empty name is never a column, whatever the table holds" with scenarios {
  with_tool(() => {
    expect_empty_name("-H -f city, upper", indexed)
    expect_empty_name("-H -f city, upper -o out", indexed)
    expect_empty_name("-H -f city cat -p '' upper", indexed)
    expect_empty_name("-H -p '' upper", "")
    expect_empty_name("nobody -f 1,,2 upper", "")
    expect read_file("out") == "old"
  })
}

test "a list of columns is refused as empty just if one of its names is" with scenarios {
  (options, table) = (each("-f", "-p", "-H -f", "-H -p"), each("", indexed))
  with_tool(
    () => for first in ["", "1", "city"] {
      for others in ["", ",", ",2", ",,", ",,2", ",2,", ", "] {
        columns = "{first}{others}"
        arguments = "{options} '{columns}' upper"
        if columns.split(',').any(name => name.is_empty()) {
          expect_empty_name(arguments, table)
        } else {
          expect not run_command(arguments, table).stderr.contains("empty")
        }
      }
    }
  )
}

test "a column with an empty heading can be chosen by its number" with scenarios {
  with_tool(() => {
    expect run_command("-H -f 1 number -p city upper", indexed)
      == printed(",city\n1:0,LEEDS\n2:1,YORK\n")
  })
}

test "the delimiter and the quotes can be chosen" with scenarios {
  with_tool(() => {
    expect run_command("-d ';' -f 2 upper", "a,b;\"c;d\";e\n") == printed("a,b;\"C;D\";e\n")
    expect run_command("-d tab --no-quotes -f 2 upper", "\"a\tb\"\tc\n") == printed("\"a\tB\"\tc\n")
    expect run_command("-d : --no-quotes -f 1 number", "a:b\n") == refused(
      1,
      "filter 'number' gave an answer, on its line 1, that has the delimiter or a line break, "
        + "which needs quotes",
    )
    for option in ["-d ab", "-d ''", "-d '\"'", "-d é", "--buffer lots"] {
      expect run_command("people -f 1 cat {option}").exit_code == 2
    }
  })
}

test "without quotes, a value that ends with a carriage return can be given back" with scenarios {
  with_tool(
    () => for table in ["a,b\r,c\n", "a,b\r\r\n", "a,b\na,b\r", "a,\r,\na,\r,\na,b\n"] {
      for options in ["-f 2 cat", "-p 2 cat --buffer 1"] {
        expect run_command("--no-quotes {options}", table) == printed(table)
      }
    }
  )
}

test "without quotes, a pure filter can give such a value back beside another's answers"
    with scenarios {
  with_tool(() => {
    expect run_command("--no-quotes --buffer 1 -p 2 cat -f 1 upper", "a,b\r,c\nd,b\r,e\n")
      == printed("A,b\r,c\nD,b\r,e\n")
  })
}

test "without quotes, a new answer can't end with a carriage return, however late it comes"
    with scenarios {
  with_tool(() => {
    table = "a,b\r,{"c".repeat(1000)}\n".repeat(300) + "a,b!\n"
    for (options, line) in [
      ("-f 1 cat -f 2 carriage", 301),
      ("-f 2 carriage -f 1 cat", 301),
      ("-f 1 cat -p 2 carriage", 2),
    ] {
      expect run_command("--no-quotes --buffer 1K {options}", table) == refused(
        1,
        "filter 'carriage' gave an answer, on its line {line}, that has the delimiter or a line "
          + "break, which needs quotes",
      )
    }
  })
}

test "an answer is never mistaken for the table's byte-order mark" with scenarios {
  mark = "\u{feff}"
  with_tool(() => {
    expect run_command("-f 1,2 mark", "a,b\nc,d\n")
      == printed("\"{mark}a\",{mark}b\n{mark}c,{mark}d\n")
    expect run_command("--no-quotes -f 1 mark", "a\nb\n") == refused(
      1,
      "filter 'mark' gave an answer, on its line 1, that would begin the table with a byte-order "
        + "mark, which needs quotes",
    )

    // After a real mark or an empty line, it's data.
    for start in [mark, "\n"] {
      for option in ["", "--no-quotes"] {
        expect run_command("{option} -f 1 mark", "{start}a\n") == printed("{start}{mark}a\n")
      }
    }
  })
}

test "the disk is used only when the buffer is too small" with scenarios {
  with_tool(() => {
    expect run_command("TMPDIR=nowhere -f 1 upper", "a,b\n") == printed("A,b\n")
    expect run_command("TMPDIR=nowhere -f 1 upper --buffer 3", "a,b\n")
      == refused(3, "nowhere: no such file or folder")
    expect run_command("-f 1 upper --buffer 3", "a,b\n") == printed("A,b\n")
  })
}

test "a pure filter gets each value once, however it's quoted and whichever column has it"
    with scenarios {
  with_tool(() => {
    expect run_command("-p 1,2 number -f 3 number", "a,b,a\n\"b\",a,a\n")
      == printed("1:a,2:b,1:a\n\"2:b\",1:a,2:a\n")
    expect run_command("-p 1 add", "a\na\n")
      == refused(1, "filter 'add' returned too many lines: more than 1 for 1 value")
  })
}

test "fields are looked up together, as they were in the input, and the answers get new columns"
    with scenarios {
  shops = "id,street,city\r\n1,\"4 Elm St, Flat 2\",Leeds\r\n2,\"9 Oak Rd\",York\r\n"
    + "3,9 Oak Rd,Leeds\r\n4,9 Oak Rd,York\r\n"
  with_tool(() => {
    expect run_command("-H -A city,street n,place place -f city upper", shops) == printed(
      "id,street,city,n,place\r\n"
        + "1,\"4 Elm St, Flat 2\",LEEDS,1,\"4 Elm St, Flat 2/Leeds\"\r\n"
        + "2,\"9 Oak Rd\",YORK,2,9 Oak Rd/York\r\n"
        + "3,9 Oak Rd,LEEDS,3,9 Oak Rd/Leeds\r\n"
        + "4,9 Oak Rd,YORK,2,9 Oak Rd/York\r\n"
    )
    expect run_command("-a 1 x cat -f 1 upper -p 1 cat", "a\n")
      == refused(2, "column '1' is chosen more than once")
  })
}

test "new columns follow the command line, and a short record is filled up" with scenarios {
  with_tool(() => {
    expect run_command("-a 1 x count -A 1 y count -a 1,1 z,w backward", "a,1,2\n\nb\na,3")
      == printed("a,1,2,1,1,a,a\n\nb,,,2,2,b,b\na,3,,3,1,a,a")
    expect run_command("--add-pure 1 x count --add 1 y count", "a\na\n")
      == printed("a,1,1\na,1,2\n")
  })
}

test "a part can hold anything, and an empty line leaves every part empty" with scenarios {
  with_tool(() => {
    expect run_command(
      `-H -A a,b 'c,say "d"' unknown`,
      "a,b\np\tq,r\np,q\tr\n\"x\ny\",\"5\"\"\"\nnone,1\n",
    )
      == printed(
        "a,b,c,\"say \"\"d\"\"\"\np\tq,r,p\tq,r\np,q\tr,p,q\tr\n"
          + "\"x\ny\",\"5\"\"\",\"x\ny\",\"5\"\"\"\nnone,1,,\n"
      )
  })
}

test "a header gains the names even if no record follows, but an empty table doesn't"
    with scenarios {
  with_tool(() => {
    expect run_command("-H -a a x,y cat", "\u{feff}a") == printed("\u{feff}a,x,y")
    expect run_command("-H -d ';' -a a 'x;y' cat", "\na\r\n\n") == printed("\na;\"x;y\"\r\n\n")
    for table in ["", "\u{feff}", "\n\r\n"] {
      expect run_command("-H -a a x cat", table) == printed(table)
    }
  })
}

test "one header serves the columns that are overwritten and those that are read" with scenarios {
  with_tool(() => {
    expect run_command(
      "-H -d ';' -f 1 prefix-n -A 'full name' 'a;b' upper",
      "\u{feff}\nid;\"full name\";1\r\n7;ann\r\n8;bo;z",
    ) == printed("\u{feff}\nid;\"full name\";1;\"a;b\"\r\nn7;ann;;ANN\r\nn8;bo;z;BO")
  })
}

test "a tab is data in an answer that overwrites, and separates parts in one that adds"
    with scenarios {
  wrong_parts = "has the wrong number of parts (it needs one for each name, with tabs between them)"
  with_tool(() => {
    expect run_command("-f 1 two_parts -a 1 x,y two_parts", "c\n") == printed("a\tb,a,b\n")
    expect run_command("-f 1 exclaim -a 1 x,y exclaim", "a\n") == printed("a\t!,a,!\n")
    expect run_command("-a 1 x two_parts", "c\n")
      == refused(1, "filter 'two_parts' gave an answer, on its line 1, that {wrong_parts}")
    expect run_command(
      "-H -a street,city lat,lon join-oak",
      "street,city\nElm St,Leeds\nOak Rd,York\n",
    ) == refused(1, "filter 'join-oak' gave an answer, on its line 2, that {wrong_parts}")
  })
}

test "without quotes, a part that needs them is refused, even if it equals its value"
    with scenarios {
  needs_quotes = "has the delimiter or a line break, which needs quotes"
  with_tool(() => {
    expect run_command("--no-quotes -d tab -a 1 x tab-after-c", "a\tb\nc\td\n")
      == refused(1, "filter 'tab-after-c' gave an answer, on its line 2, that {needs_quotes}")
    expect run_command("--no-quotes -A 1 x cat", "a,b\na,b\nc\r,d\n")
      == refused(1, "filter 'cat' gave an answer, on its line 2, that {needs_quotes}")
  })
}

test "a table that doesn't fit its new columns is refused" with scenarios {
  with_tool(
    () => for output in ["", "-o out"] {
      expect run_command("-H -a city code cat {output}", "id,city\n1,Leeds\n2,York,extra\n")
        == refused(2, "line 3: the record has more fields than the first: 3, not 2")
      expect run_command("-H -a city code cat {output}", "id,city\n1,Leeds\n2\n")
        == refused(2, "line 3: the record has 1 field, but column 2 is chosen")
      expect run_command("-H -A city code cat {output}", "city,\"code\"\nLeeds,L\n")
        == refused(2, "the new name 'code' is already in the header")
      expect run_command("-H -a city code cat {output}", "city,code\rLeeds,L\r")
        == refused_for_carriage_return(1)
      expect read_file("out") == "old"
    }
  )
}

test "a short record is told the last column that's overwritten, or else the first that's read"
    with scenarios {
  with_tool(() => {
    expect run_command("-a 4 x cat -f 2,3 cat", "a,b,c,d\ne\n")
      == refused(2, "line 2: the record has 1 field, but column 3 is chosen")
    expect run_command("-a 2,4 x,y cat", "a,b,c,d\ne\n")
      == refused(2, "line 2: the record has 1 field, but column 2 is chosen")
  })
}

test "of two faults in the columns or the files, the same one always comes first" with scenarios {
  not_a_number = refused(2, "column 'x' isn't a number from 1 up (to use names, pass --header)")
  with_tool(() => {
    expect run_command("nobody -a x y cat") == not_a_number
    expect run_command("nobody -f x cat") == refused(3, "nobody: no such file or folder")
    expect run_command("-f x cat", "") == not_a_number
    expect run_command("people -H -a x name cat -f y cat")
      == refused(2, "column 'y' isn't in the header")
    expect run_command("people -H -a x name cat")
      == refused(2, "the new name 'name' is already in the header")
    expect run_command("nobody -f 1 cat -o nowhere/out")
      == refused(3, "nowhere/out: no such file or folder")
  })
}

test "a record may be longer than the first if no columns are added" with scenarios {
  with_tool(() => {
    expect run_command("-f 1 upper", "a\nb,c\n") == printed("A\nB,c\n")
  })
}

test "running a job twice never doubles its columns" with scenarios {
  with_tool(() => {
    job = `people -H -a name '"big"' upper -o people`
    expect run_command(job) == printed("")
    expect run_command(job) == refused(2, `the new name '"big"' is already in the header`)
    expect read_file("people") == "name,city,\"\"\"big\"\"\"\nann,\"rome, it\",ANN\nbob,oslo,BOB\n"
  })
}

// There's no file called nobody, and no folder called nowhere.
test "a wrong name is refused before any file is opened" with scenarios {
  with_tool(() => {
    for option in ["-a 1 ''", "-A 1 x,", "-a 1 ,x", "-H -A 1 x,,y", "-a 1, x", "-A '' x"] {
      expect_empty_name("nobody -o nowhere/out {option} cat", "")
    }

    expect run_command("nobody -o nowhere/out -a 1 x cat -A 1 y,x cat")
      == refused(2, "the new name 'x' is given twice")
    expect run_command("nobody -H --no-quotes -d : -a 1 x:y cat")
      == refused(2, "the new name 'x:y' has the delimiter or a line break, which needs quotes")
    expect run_command("--no-quotes -d : -a 1 x:y cat", "a\n") == printed("a:a\n")
  })
}

test "a blank date stays blank with --skip-blank, and is sent without it" with scenarios {
  orders = "id,date\n1,6 Jan 2027\n2,\n3,\"\"\n4,  \n5,9 Feb 2026\n6,6 Jan 2027\n"
  with_tool(() => {
    expect run_command("-H --skip-blank -p date date", orders)
      == printed("id,date\n1,2027-01-06\n2,\n3,\"\"\n4,  \n5,2026-02-09\n6,2027-01-06\n")
    expect run_command("-H -p date date", orders) == printed(
      "id,date\n1,2027-01-06\n2,today\n3,\"today\"\n4,today\n5,2026-02-09\n6,2027-01-06\n"
    )
    expect run_command("--help").stdout.contains("--skip-blank")
  })
}

test "each value that's sent gets its own answer, whatever was skipped before it" with scenarios {
  with_tool(() => {
    expect run_command(
      "--skip-blank -f 1,2 number -p 3 number",
      "a,,x\r\n\" \t\",b, \r\n\r\n\"\",\t,\"\"\r\na,\"c\",y\r\n,,x",
    ) == printed("1:a,,1:x\r\n\" \t\",2:b, \r\n\r\n\"\",\t,\"\"\r\n3:a,\"4:c\",2:y\r\n,,1:x")
  })
}

test "a line feed or a quote isn't blank, and a blank answer is written" with scenarios {
  with_tool(() => {
    expect run_command(
      "--skip-blank -f 1 number -f 2 nothing",
      "\"\n\",gone\n 0 , \n\"\"\"\"\"\",\"x\"\n",
    ) == printed("\"1:\n\",\n2: 0 , \n\"3:\"\"\"\"\",\"\"\n")
    expect run_command(
      "--skip-blank --no-quotes -d ';' -f 1 number -f 2 letter",
      "\"\";\n\t; \nb;\n",
    ) == printed("1:\"\";\n\t; \n2:b;\n")
  })
}

test "a filter is judged by the lines that it was sent, even if there were none" with scenarios {
  (some_blank, all_blank) = ("1,a\n2,\n3,b\n", "1,\n2,\" \"\n")
  with_tool(
    () => for option in ["--skip-blank -f 2", "--skip-blank -p 2"] {
      expect run_command("{option} add", some_blank)
        == refused(1, "filter 'add' returned too many lines: more than 2 for 2 values")
      expect run_command("{option} drop", some_blank)
        == refused(1, "filter 'drop' returned too few lines: 1 for 2 values")
      expect run_command("{option} add", all_blank)
        == refused(1, "filter 'add' returned too many lines: more than 0 for 0 values")
      expect run_command("{option} upper-and-fail", all_blank)
        == refused(1, "filter 'upper-and-fail' exited with code 7")
    }
  )
}

test "a missing field isn't a blank one" with scenarios {
  with_tool(() => {
    expect run_command("--skip-blank -f 2 cat", "1,\n2\n3,c\n")
      == refused(2, "line 2: the record has 1 field, but column 2 is chosen")
    expect run_command("--skip-blank -a 1,2 x,y cat", "1,\n \n3,c\n")
      == refused(2, "line 2: the record has 1 field, but column 2 is chosen")
  })
}

test "a line for new columns is sent whole if any of its values isn't blank" with scenarios {
  with_tool(() => {
    expect run_command(
      "-H --skip-blank -a street,city x,y number -f city number",
      "street,city\nElm St,\n ,York\nOak Rd,Leeds\n",
    )
      == printed(
        "street,city,x,y\nElm St,,1:Elm St,\n ,1:York,2: ,York\nOak Rd,2:Leeds,3:Oak Rd,Leeds\n"
      )
  })
}

test "a record whose line is skipped gains empty fields, and is as wide as the others"
    with scenarios {
  option = each("-a", "-A")
  with_tool(() => {
    expect run_command(
      "--skip-blank {option} 1,2 x,y number {option} 1 z count",
      "\"\", ,kept\r\n,b,c\n\n\t,\na,,c\n,\"\"",
    ) == printed("\"\", ,kept,,,\r\n,b,c,1:,b,\n\n\t,,,,,\na,,c,2:a,,1\n,\"\",,,,")
    expect run_command("--skip-blank {option} 1 x cat", "a\n,\n")
      == refused(2, "line 2: the record has more fields than the first: 2, not 1")
  })
}

test "a header gains its names even if the headings that are read are blank" with scenarios {
  with_tool(() => {
    expect run_command("-H --skip-blank -a 1 x count", indexed)
      == printed(",city,x\n0,Leeds,1\n1,York,2\n")
  })
}
