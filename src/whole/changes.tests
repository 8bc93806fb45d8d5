// Changes the table just before each file operation of a run, as another program might.
import io
import sim
import server/scenarios {
  CommandResult, main_host, read_file, run_command, start_command, write_file,
}
import ../main { file_names, printed, refused, with_tool }

// What another program may do to the table. `cut` leaves its last record without a second field.
type Change = overwrite | append | cut | empty | touch | move_onto

fn Change.applied_to(self, table: Str) -> Text {
  match self {
    :overwrite | :move_onto => table.replace("a", "b").replace("A", "c")
    :append => "{table}9,z\n"
    :cut => table.first_bytes(table.size - 3)
    :empty => ""
    :touch => table
  }
}

fn Change.make(self, name: Path) {
  main_host().run_function(() => @make_here(name) catch e { panic("can't change the table: {e}") })
}

fn Change.make_here(self, name: Path) {
  changed = @applied_to(io.read_text(name))
  if self == :move_onto { return io.save(name, changed) }
  file = io.open_to_write(name)
  file.write_at(0, changed)
  file.resize(changed.size)
}

// Runs the command, and calls `meanwhile` just before its nth file operation. Returns none if it
// doesn't have that many.
fn run_disturbed(arguments: Str, operation: Int, meanwhile: concurrent fn()) -> CommandResult? {
  scenarios.wait(1s)  // Within one tick of the disk's clock, a change would keep the file's time.
  (outcome, was_called) =
    sim.pause_at_file_operation(operation, 1m, () => run_command(arguments), _ => meanwhile())
  if was_called is none { none } else { outcome }
}

fn refused_as_changed(name: Str) -> CommandResult {
  refused(3, "{name}: it has changed since it was read")
}

test "whenever a table changes, it's read whole before that, or whole after it, or refused"
    with scenarios {
  change = each(Change.all)
  table = "{"a".repeat(97)},a\n".repeat(150)  // This takes several reads.
  with_tool(() => {
    var endings = List<Text>(), operation = 1
    loop {
      write_file("t", table)
      write_file("out", "old")
      outcome = run_disturbed("t -f 2 cat -o out", operation, () => change.make("t")) else break
      if outcome == printed("") {
        expect read_file("out") == table or read_file("out") == change.applied_to(table)
        endings.push(if read_file("out") == table { "whole" } else { "changed first" })
      } else if outcome == refused(2, "line 150: the record has 1 field, but column 2 is chosen") {
        endings.push("changed first")
      } else {
        expect outcome == refused_as_changed("t") and read_file("out") == "old"
        endings.push("refused")
      }

      operation += 1
    }

    endings.dedup()
    expect endings.join(", ") == match change {
      :move_onto => "changed first, whole"
      :touch => "whole, refused, whole"
      else => "changed first, refused, whole"
    }
  })
}

test "whenever a table changes, publishing onto it wipes that out only at the very rename"
    with scenarios {
  change = each(Change.append, :overwrite, :move_onto)
  (table, changed) = ("1,a\n", change.applied_to("1,a\n"))
  with_tool(() => {
    write_file("t", table)
    names_before = file_names()
    var endings = List<Text>(), operation = 1
    loop {
      write_file("t", table)
      outcome = run_disturbed("t -f 2 upper -o t", operation, () => change.make("t")) else break
      found = read_file("t") else panic("the table is gone")
      if outcome != printed("") {
        expect outcome == refused_as_changed("t") and found == changed
        endings.push("refused")
      } else if found == changed.upper_ascii() {
        endings.push("changed first")
      } else {
        endings.push(if found == table.upper_ascii() { "wiped out" } else { "changed later" })
      }

      expect file_names() == names_before
      operation += 1
    }

    // No look can see a change that comes after it, but nothing slow may stand between the two.
    expect endings.count(ending => ending == "wiped out") <= 1
    endings.dedup()
    expect endings.join(", ") == "changed first, refused, wiped out, changed later"
  })
}

test "of two runs that replace the same table at once, neither loses the other's work"
    with scenarios {
  with_tool(() => {
    write_file("t", "a,b\n")
    slow = start_command("t -f 1 slow-upper -o t")
    expect slow.wait_for_exit(1m) is none
    expect run_command("t -f 2 upper -o t") == printed("")
    expect slow.wait_for_exit(2h) == 3 and slow.stderr() == refused_as_changed("t").stderr
    expect read_file("t") == "a,B\n"
  })
}
