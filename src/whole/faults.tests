// Whatever stops a run or fails under it, the output is the old file or the whole new table.
import unix
import server/scenarios { read_file, run_command, start_command }
import ../main { file_names, with_tool }

test "a signal ends the run, and leaves the old output and nothing else" with scenarios {
  (signal, exit_code) =
    each((unix.SignalKind.hup, 129), (:int, 130), (:quit, 131), (:term, 143), (:xcpu, 152))
  with_tool(() => {
    names_before = file_names()
    process = start_command("-f 1 upper -o out")
    process.type_text("a\n")
    expect process.wait_for_exit(1m) is none
    process.signal(signal)
    expect process.wait_for_exit(1m) == exit_code
    expect process.stderr() == ""
    expect read_file("out") == "old"
    expect file_names() == names_before
  })
}

test "whatever fails, the output file is the old one or the whole new table" with scenarios {
  with_tool(() => {
    scenarios.check_all_or_nothing("people -f 1 upper -p 2 cat --buffer 4 -o out", reads: [
      "out -f 1 cat",
    ])
  })
}

test "slow and failing filters and disks give the right table or none" with scenarios {
  with_tool(() => {
    outcome = simulate(() => run_command("people -H -f 1 upper -p 2 number --buffer 4 -o out"))
    whole = "name,city\nANN,\"1:rome, it\"\nBOB,2:oslo\n"
    expect read_file("out") == whole or (outcome.exit_code != 0 and read_file("out") == "old")
  })
}

test "slow and failing filters and disks give the right new columns or no table" with scenarios {
  with_tool(() => {
    outcome = simulate(
      () => run_command("people -H -a 2,1 c,n cat -f 1 upper -A 1 id count --buffer 4 -o out")
    )
    whole = "name,city,c,n,id\nANN,\"rome, it\",\"rome, it\",ann,1\nBOB,oslo,oslo,bob,2\n"
    expect read_file("out") == whole or (outcome.exit_code != 0 and read_file("out") == "old")
  })
}
