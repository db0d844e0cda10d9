// A mistake anywhere in a file refuses all of it, with the line.
import server/scenarios { run_command, write_file }
import ../main { refusal, runs, with_tool }

test "bad input is refused, and nothing is compared" with scenarios {
  with_tool(() => {
    expect run_command("compare x") == refusal(2, "\"x\": no such file or folder")
    expect run_command("compare runs.csv --km 0").exit_code == 2
    expect run_command("compare -", input: "{runs}\nBen,Hill,539,2100,")
      == refusal(1, "line 8: this sample is earlier than the run's previous one")
    expect run_command("compare -", input: "{runs}\nBen,Hill")
      == refusal(1, "line 8: a row has a different number of cells than the header")
    write_file("latin", concat([runs, "\nChlo", [u8(0xe9)], ",Park,0,0,\n"]))
    expect run_command("compare latin") == refusal(1, "line 8: the runs have to be in UTF-8")
  })
}

test "a misspelled column refuses the file" with scenarios {
  input = "member,run,seconds,meters,pause\nAnn,Park,0,0,no\nAnn,Park,300,1000,no\n"
  with_tool(() => {
    expect run_command("compare -", input)
      == refusal(1, "line 1: the only columns are member, run, seconds, meters and paused")
  })
}

test "a name with nothing to see in it refuses the file" with scenarios {
  input = "member,run,seconds,meters\nAnn,Park,0,0\nAnn,Park,300,1000\n\u{200b}\u{a0},Park,0,0\n"
  with_tool(() => {
    expect run_command("board -", input)
      == refusal(1, "line 4: the member and the run both need a name")
  })
}

test "two outings with one name are refused" with scenarios {
  input = """
    member,run,seconds,meters,paused
    Ann,Parkrun,1799000000,0,no
    Ann,Parkrun,1799001500,5000,no
    Ann,Parkrun,1799604800,0,no
    Ann,Parkrun,1799606000,5000,no
    """
  message = "line 4: the distance goes back after over an hour, so give each outing its own name"
  with_tool(() => {
    expect run_command("compare - --km 5", input) == refusal(1, message)
  })
}

test "the board refuses a file just as the comparison does" with scenarios {
  bad_row = each("Ben,Hill,539,2100,", "Ben,Hill", "Ben,Hill,9000,0,", ",Hill,600,2100,")
  input = "{runs}\n{bad_row}"
  with_tool(() => {
    refused = run_command("board -", input)
    expect refused.exit_code == 1 and refused == run_command("compare -", input)
    expect run_command("board x") == refusal(2, "\"x\": no such file or folder")
  })
}

// Each of these is a mistake wherever it's put in a row: a cell too many, a lone quote, or a byte
// that's no character by itself.
type Stray = u8 where it == ',' or it == '"' or it >= 0x80
type RowNumber = Int where 2 <= it <= 7

test "any mistake in a row is refused with its line" (
  line: RowNumber,
  column: u8,
  stray: Stray,
  ends_in_cr_lf: Bool,
) with scenarios {
  var file = List<u8>()
  for at, row in runs.lines() {
    var bytes = copy row.bytes
    if at + 1 == line { bytes.insert(Int(column) % (row.size + 1), stray) }
    file.extend(bytes)
    file.extend(if ends_in_cr_lf { "\r\n" } else { "\n" })
  }

  with_tool(() => {
    write_file("damaged.csv", file)
    refused = run_command("compare damaged.csv")
    expect refused.exit_code == 1 and refused.stdout == ""
    expect refused.stderr.starts_with("stretch: line {line}: ")
  })
}
