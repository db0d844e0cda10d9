// These tests run the real main, and the real Python, on a simulated machine.
import server/scenarios { CommandResult, run_command, start_command, write_file }
import ./club { Run }
import ./laps { FastestLaps, Laps }
import ./recording { Length, decimal_text }

pub const runs = """
  member,run,seconds,meters,paused
  Ann,Park,0,0,
  Ann,Park,120,500,yes
  Ann,Park,180,500,
  Ann,Park,300,1000,
  Ben,Hill,0,0,
  Ben,Hill,540,2000,
  """

pub fn with_tool(scene: fn()) {
  scenarios.run(main, autostart: false, files: [("runs.csv", runs)], scene)
}

pub fn expect_comparison(input: Str, options: Str, stdout: Str) {
  with_tool(() => {
    expect run_command("compare - {options}", input) == CommandResult { stdout }
  })
}

pub fn expect_board(file: Str, options: Str, stdout: Str) {
  with_tool(() => {
    write_file("runs.csv", file)
    expect run_command("board runs.csv {options}") == CommandResult { stdout }
  })
}

pub fn compared_at(members: [Member], km: Km) -> Text {
  comparison(members, Distances { km: [km] })
}

pub fn refusal(exit_code: u8, message: Str) -> CommandResult {
  CommandResult { exit_code, stderr: "stretch: {message}\n" }
}

test "a file or standard input is compared at the distances that are asked for" with scenarios {
  stdout = """
    2 km
    Member    Laps  Stretch  Change  Stretch began
    Ben     9:00.0   9:00.0  0:00.0  0.000 km, 0:00.0 into Hill

    The record stays with Ben (9:00.0).
      Ben: no change.
        The winning stretch began at 0.000 km, 0:00.0 into Hill.

    3 km
    Nobody has a time at this distance.

    """
  with_tool(() => {
    expect run_command("compare runs.csv --km 2 --km 3") == CommandResult { stdout }
    expect run_command("compare - --km 2 --km 3", input: runs) == CommandResult { stdout }
  })
}

test "the usual distances are 1, 5 and 10 km" with scenarios {
  with_tool(() => {
    usual = run_command("compare runs.csv")
    expect usual == run_command("compare runs.csv --km 1 --km 5 --km 10")
    expect usual.stdout.contains("changes hands, from Ann (4:00.0) to Ben (4:30.0)")
  })
}

test "bad input is refused, and nothing is compared" with scenarios {
  with_tool(() => {
    expect run_command("compare x") == refusal(2, "\"x\": no such file or folder")
    expect run_command("compare runs.csv --km 0").exit_code == 2
    expect run_command("compare -", input: "{runs}\nBen,Hill,539,2100,")
      == refusal(1, "line 8: this sample is earlier than the run's previous one")
    expect run_command("compare -", input: "{runs}\nBen,Hill")
      == refusal(1, "line 8: a row has a different number of cells than the header")
    write_file("latin", concat([runs, "\nChlo", [u8(0xe9)], ",Park,0,0,\n"]))
    expect run_command("compare latin") == refusal(1, "line 8: the runs have to be in UTF-8")
  })
}

// Each of these is a mistake wherever it's put in a row: a cell too many, a lone quote, or a byte
// that's no character by itself.
type Stray = u8 where it == ',' or it == '"' or it >= 0x80
type RowNumber = Int where 2 <= it <= 7

test "any mistake in a row is refused with its line" (
  line: RowNumber,
  column: u8,
  stray: Stray,
  ends_in_cr_lf: Bool,
) with scenarios {
  var file = List<u8>()
  for at, row in runs.lines() {
    var bytes = copy row.bytes
    if at + 1 == line { bytes.insert(Int(column) % (row.size + 1), stray) }
    file.extend(bytes)
    file.extend(if ends_in_cr_lf { "\r\n" } else { "\n" })
  }

  with_tool(() => {
    write_file("damaged.csv", file)
    refused = run_command("compare damaged.csv")
    expect refused.exit_code == 1 and refused.stdout == ""
    expect refused.stderr.starts_with("stretch: line {line}: ")
  })
}

test "a wrong answer from Python stops the comparison" {
  Laps.fastest.answer_next(FastestLaps { first_lap: 0, timer_ms: 1 })
  expect compared_at(club.parse(runs), 1) fails Failure { exit_code: 3, .. }
}

test "an exception in Python stops the comparison, and is passed on" {
  Laps.fastest.answer_next(glue.LibraryError { message: "ZeroDivisionError" })
  members = club.parse(runs)
  _ = compared_at(members, 1) catch failure {
    expect failure.exit_code == 3
    expect "{failure.message}" == "the whole-lap function failed: ZeroDivisionError"
    return
  }

  panic("the comparison went on")
}

test "lost output isn't a success" with scenarios {
  with_tool(() => {
    tool = start_command("compare -")
    tool.close_output()
    tool.type_text(runs)
    tool.close_input()
    expect tool.wait_for_exit(1m) == 3
    expect tool.stderr().starts_with("stretch: the output is incomplete: ")
  })
}

test "the made-up club has records that change hands, and one that stays" with scenarios {
  with_tool(() => {
    verdicts =
      run_command("demo").stdout.lines().filter(line => line.starts_with("The record")).join("\n")
    expect verdicts == """
      The record changes hands, from Dev (2:49.3) to Chloe (3:19.2).
      The record changes hands, from Amara (19:21.6) to Ben (19:40.2).
      The record stays with Elif (40:59.4).
      """
  })
}

test "the sample's CSV gives the same comparison as the demo" with scenarios {
  with_tool(() => {
    expect run_command("compare -", input: run_command("sample").stdout) == run_command("demo")
  })
}

test "two outings with one name are refused" with scenarios {
  input = """
    member,run,seconds,meters,paused
    Ann,Parkrun,1799000000,0,no
    Ann,Parkrun,1799001500,5000,no
    Ann,Parkrun,1799604800,0,no
    Ann,Parkrun,1799606000,5000,no
    """
  message = "line 4: the distance goes back after over an hour, so give each outing its own name"
  with_tool(() => {
    expect run_command("compare - --km 5", input) == refusal(1, message)
  })
}

test "the board has the usual race distances" with scenarios {
  file = """
    member,run,seconds,meters
    Ann,City,0,0
    Ann,City,3000,10000
    Ann,City,3240,11000
    Ann,City,6330,21300
    Ben,Track,0,0
    Ben,Track,150,500
    Ben,Track,230,900
    Ben,Track,600,2000
    """
  stdout = """
    400 m
    Place  Member    Time  Per km  Stretch began
        1  Ben     1:20.0  3:20.0  0.500 km, 2:30.0 into Track
        2  Ann     1:36.0  4:00.0  10.000 km, 50:00.0 into City

    1 km
    Place  Member    Time  Per km  Stretch began
        1  Ann     4:00.0  4:00.0  10.000 km, 50:00.0 into City
        2  Ben     4:23.7  4:23.7  0.000 km, 0:00.0 into Track

    Mile
    Place  Member    Time  Per km  Stretch began
        1  Ann     7:02.9  4:22.8  9.390 km, 46:57.2 into City
        2  Ben     7:48.6  4:51.2  0.000 km, 0:00.0 into Track

    5 km
    Place  Member     Time  Per km  Stretch began
        1  Ann     24:00.0  4:48.0  6.000 km, 30:00.0 into City

    10 km
    Place  Member     Time  Per km  Stretch began
        1  Ann     49:00.0  4:54.0  1.000 km, 5:00.0 into City

    Half marathon
    Place  Member       Time  Per km  Stretch began
        1  Ann     1:44:29.3  4:57.2  0.000 km, 0:00.0 into City

    Marathon
    Nobody has a time at this distance.

    """
  expect_board(file, "", stdout)
}

test "the board shares a place at the same tenth" with scenarios {
  file = """
    member,run,seconds,meters
    Cy,Park,0,0
    Cy,Park,150.101,800
    Ben,Park,0,0
    Ben,Park,150.1,800
    Di,Park,0,0
    Di,Park,140,799.999
    Ann,Park,0,0
    Ann,Park,150.001,800
    Eve,Park,0,0
    Eve,Park,170,800
    """
  stdout = """
    800 m
    Place  Member    Time  Per km  Stretch began
        1  Ben     2:30.1  3:07.7  0.000 km, 0:00.0 into Park
        1  Ann     2:30.1  3:07.7  0.000 km, 0:00.0 into Park
        3  Cy      2:30.2  3:07.8  0.000 km, 0:00.0 into Park
        4  Eve     2:50.0  3:32.5  0.000 km, 0:00.0 into Park

    """
  expect_board(file, "--distance 800m", stdout)
}

test "the board has one section for equal distances, and is exact to the millimeter"
    with scenarios {
  file = """
    member,run,seconds,meters
    Ann,Road,0,0
    Ann,Road,400,1609.344
    Ben,Road,0,0
    Ben,Road,380,1609.343
    Cy,Road,0,0
    Cy,Road,900,3218.688
    """
  stdout = """
    1.5 km
    Place  Member    Time  Per km  Stretch began
        1  Ben     5:54.2  3:56.2  0.000 km, 0:00.0 into Road
        2  Ann     6:12.9  4:08.6  0.000 km, 0:00.0 into Road
        3  Cy      6:59.5  4:39.7  0.000 km, 0:00.0 into Road

    Mile
    Place  Member    Time  Per km  Stretch began
        1  Ann     6:40.0  4:08.6  0.000 km, 0:00.0 into Road
        2  Cy      7:30.0  4:39.7  0.000 km, 0:00.0 into Road

    2 mi
    Place  Member     Time  Per km  Stretch began
        1  Cy      15:00.0  4:39.7  0.000 km, 0:00.0 into Road

    """
  expect_board(
    file,
    "--distance 2mi --distance mile --distance 01.50km --distance 1mi --distance 1500m --distance 1609.344m",
    stdout,
  )
}

test "a wrong distance is refused with the forms and limits, before the file is read"
    with scenarios {
  wrong = each("399.999m", "100000.001km", "1.5mi", "5k", "-5km", "-mile")
  refused = refusal(
    2,
    "--distance has to be mile, half, marathon, or digits joined to m, km or mi, as in 800m or "
      + "10mi. With m or km, a point and one to three more digits may follow, as in 1.5km. "
      + "The limits are 400 m and 100,000 km",
  )
  with_tool(() => {
    expect run_command("board runs.csv --distance {wrong}") == refused
    expect run_command("board missing.csv --distance mile --distance {wrong}") == refused
  })
}

test "the board refuses a file just as the comparison does" with scenarios {
  bad_row = each("Ben,Hill,539,2100,", "Ben,Hill", "Ben,Hill,9000,0,", ",Hill,600,2100,")
  input = "{runs}\n{bad_row}"
  with_tool(() => {
    refused = run_command("board -", input)
    expect refused.exit_code == 1 and refused == run_command("compare -", input)
    expect run_command("board x") == refusal(2, "\"x\": no such file or folder")
  })
}

test "the board's CSV has only the rankings" with scenarios {
  file = """
    member,run,seconds,meters
    "Lee, Ann",Hill,0,0
    "Lee, Ann",Hill,100.25,250.75
    "Lee, Ann",Hill,4100.25,16344.19
    Ben,Park,0,0
    Ben,Park,400,1609.344
    Cy,Lost,0,0
    Cy,Lost,200,800
    Cy,Lost,201,900
    Cy,Lost,400,1700
    """
  stdout = """
    distance,place,member,seconds,run,start_meters,start_seconds
    Mile,1,"Lee, Ann",400.0,Hill,250,100.3
    Mile,1,Ben,400.0,Park,0,0.0
    10 mi,1,"Lee, Ann",4000.0,Hill,250,100.3

    """
  expect_board(file, "--distance half --distance 10mi --distance mile --csv", stdout)
}

test "a slower run can hold the best once a pause is put back" with scenarios {
  input = """
    member,run,seconds,meters,paused
    Ann,Park,0,0,no
    Ann,Park,120,500,yes
    Ann,Park,180,500,no
    Ann,Park,300,1000,no
    Ann,Hill,0,0,
    Ann,Hill,280,1000,
    Ben,Road,0,0,no
    Ben,Road,1450,5000,no
    Cy,Lane,0,0,no
    Cy,Lane,200,500,no
    Cy,Lane,500,1500,no
    """
  stdout = """
    1 km
    Member    Laps  Stretch   Change  Stretch began
    Ann     4:00.0   4:40.0  +0:40.0  0.000 km, 0:00.0 into Hill
    Ben     4:50.0   4:50.0   0:00.0  0.000 km, 0:00.0 into Road
    Cy      5:50.0   5:00.0  -0:50.0  0.500 km, 3:20.0 into Lane

    The record stays with Ann (4:40.0).
      Ann: the laps in Park left out 1:00.0 of pauses, but another run saves 0:20.0.
        The winning stretch began at 0.000 km, 0:00.0 into Hill.
    Other changes:
      Cy: another start saves 0:50.0.

    5 km
    Member     Laps  Stretch  Change  Stretch began
    Ben     24:10.0  24:10.0  0:00.0  0.000 km, 0:00.0 into Road

    The record stays with Ben (24:10.0).
      Ben: no change.
        The winning stretch began at 0.000 km, 0:00.0 into Road.

    10 km
    Nobody has a time at this distance.

    """
  expect_comparison(input, "", stdout)
}

test "a record can be set for the first time, and distances come as they're given" with scenarios {
  input = """
    member,run,seconds,meters
    Di,Reset,0,800
    Di,Reset,1,0
    Di,Reset,601,2000
    """
  stdout = """
    2 km
    Member  Laps  Stretch  Change  Stretch began
    Di         -  10:00.0       -  0.000 km, 0:01.0 into Reset

    The record is set for the first time, by Di (10:00.0).
      Di: no run has enough whole laps.
        The winning stretch began at 0.000 km, 0:01.0 into Reset.

    1 km
    Member    Laps  Stretch   Change  Stretch began
    Di      9:01.0   5:00.0  -4:01.0  0.000 km, 0:01.0 into Reset

    The record stays with Di (5:00.0).
      Di: the laps in Reset crossed a jump of 800 m backward at 0.800 km, but another start saves 4:01.0.
        The winning stretch began at 0.000 km, 0:01.0 into Reset.

    """
  expect_comparison(input, "--km 2 --km 1", stdout)
}

test "a record can lapse, in a file with odd columns, spellings and numbers" with scenarios {
  input = """
    Meters, Seconds,Run,Member\r
    0,0,Park,Cy\r
    500.9994,150.75,park,CY\r
    999.9996,151,PARK, cy \r

    """
  stdout = """
    1 km
    Member    Laps  Stretch  Change  Stretch began
    Cy      2:31.0        -       -  -

    The record is taken from Cy (2:31.0), and nobody holds it.
      Cy: the laps in Park crossed a jump of 499.001 m in 0.25 s at 0.500 km.

    """
  expect_comparison(input, "--km 1", stdout)
}

test "a misspelled column refuses the file" with scenarios {
  input = "member,run,seconds,meters,pause\nAnn,Park,0,0,no\nAnn,Park,300,1000,no\n"
  with_tool(() => {
    expect run_command("compare -", input)
      == refusal(1, "line 1: the only columns are member, run, seconds, meters and paused")
  })
}

test "a name with nothing to see in it refuses the file" with scenarios {
  input = "member,run,seconds,meters\nAnn,Park,0,0\nAnn,Park,300,1000\n\u{200b}\u{a0},Park,0,0\n"
  with_tool(() => {
    expect run_command("board -", input)
      == refusal(1, "line 4: the member and the run both need a name")
  })
}

test "the demo prints the whole comparison of the made-up club" with scenarios {
  stdout = """
    5 km
    Member     Laps  Stretch   Change  Stretch began
    Amara   19:21.6  20:56.2  +1:34.6  0.166 km, 0:38.9 into Town loop
    Ben     20:23.3  19:40.2  -0:43.1  1.565 km, 8:29.9 into River tempo
    Chloe   24:47.4  24:47.4   0:00.0  0.007 km, 0:02.7 into Track night
    Dev     21:38.8  22:18.2  +0:39.4  0.019 km, 0:05.0 into Park 5K
    Elif    20:26.9  20:25.5  -0:01.4  0.458 km, 2:14.6 into Harbor 10K

    The record changes hands, from Amara (19:21.6) to Ben (19:40.2).
      Amara: the laps in Town loop left out 1:35.0 of pauses, but another start saves 0:00.4.
      Ben: another start saves 0:43.1.
        The winning stretch began at 1.565 km, 8:29.9 into River tempo.
    Other changes:
      Dev: the laps in Tunnel route crossed a jump of 420 m in 5 s at 2.304 km.
      Elif: another start saves 0:01.4.

    """
  with_tool(() => {
    expect run_command("demo --km 5") == CommandResult { stdout }
  })
}

// The name, time and start in each row of a table, whose columns are `at` those positions.
fn times_and_starts(printed: Str, at: [Int]) -> List<List<Text>> {
  var rows = List<List<Text>>()
  for line in printed.lines().filter(line => line.contains(" into ") and not line.ends_with(".")) {
    cells = line.split_text("  ").filter(cell => not cell.is_empty())
    rows.push(at.map(column => "{cells[column].trim()}"))
  }

  rows.sorted()
}

test "the board and the comparison give the same times and starts" with scenarios {
  with_tool(() => {
    input = run_command("sample").stdout
    for km in [1, 5, 10] {
      compared = times_and_starts(run_command("compare - --km {km}", input).stdout, [0, 2, 4])
      ranked = times_and_starts(run_command("board - --distance {km}km", input).stdout, [1, 2, 4])
      expect ranked == compared and not ranked.is_empty()
    }
  })
}
