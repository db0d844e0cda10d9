// The board's distances, rankings and CSV.
import server/scenarios { run_command }
import ../main { expect_board, refusal, runs, with_tool }

test "the board has the usual race distances" with scenarios {
  file = """
    member,run,seconds,meters
    Ann,City,0,0
    Ann,City,3000,10000
    Ann,City,3240,11000
    Ann,City,6330,21300
    Ben,Track,0,0
    Ben,Track,150,500
    Ben,Track,230,900
    Ben,Track,600,2000
    """
  stdout = """
    400 m
    Place  Member    Time  Per km  Stretch began
        1  Ben     1:20.0  3:20.0  0.500 km, 2:30.0 into Track
        2  Ann     1:36.0  4:00.0  10.000 km, 50:00.0 into City

    1 km
    Place  Member    Time  Per km  Stretch began
        1  Ann     4:00.0  4:00.0  10.000 km, 50:00.0 into City
        2  Ben     4:23.7  4:23.7  0.000 km, 0:00.0 into Track

    Mile
    Place  Member    Time  Per km  Stretch began
        1  Ann     7:02.9  4:22.8  9.390 km, 46:57.2 into City
        2  Ben     7:48.6  4:51.2  0.000 km, 0:00.0 into Track

    5 km
    Place  Member     Time  Per km  Stretch began
        1  Ann     24:00.0  4:48.0  6.000 km, 30:00.0 into City

    10 km
    Place  Member     Time  Per km  Stretch began
        1  Ann     49:00.0  4:54.0  1.000 km, 5:00.0 into City

    Half marathon
    Place  Member       Time  Per km  Stretch began
        1  Ann     1:44:29.3  4:57.2  0.000 km, 0:00.0 into City

    Marathon
    Nobody has a time at this distance.

    """
  expect_board(file, "", stdout)
}

test "the board shares a place at the same tenth" with scenarios {
  file = """
    member,run,seconds,meters
    Cy,Park,0,0
    Cy,Park,150.101,800
    Ben,Park,0,0
    Ben,Park,150.1,800
    Di,Park,0,0
    Di,Park,140,799.999
    Ann,Park,0,0
    Ann,Park,150.001,800
    Eve,Park,0,0
    Eve,Park,170,800
    """
  stdout = """
    800 m
    Place  Member    Time  Per km  Stretch began
        1  Ben     2:30.1  3:07.7  0.000 km, 0:00.0 into Park
        1  Ann     2:30.1  3:07.7  0.000 km, 0:00.0 into Park
        3  Cy      2:30.2  3:07.8  0.000 km, 0:00.0 into Park
        4  Eve     2:50.0  3:32.5  0.000 km, 0:00.0 into Park

    """
  expect_board(file, "--distance 800m", stdout)
}

test "the board has one section for equal distances, and is exact to the millimeter"
    with scenarios {
  file = """
    member,run,seconds,meters
    Ann,Road,0,0
    Ann,Road,400,1609.344
    Ben,Road,0,0
    Ben,Road,380,1609.343
    Cy,Road,0,0
    Cy,Road,900,3218.688
    """
  stdout = """
    1.5 km
    Place  Member    Time  Per km  Stretch began
        1  Ben     5:54.2  3:56.2  0.000 km, 0:00.0 into Road
        2  Ann     6:12.9  4:08.6  0.000 km, 0:00.0 into Road
        3  Cy      6:59.5  4:39.7  0.000 km, 0:00.0 into Road

    Mile
    Place  Member    Time  Per km  Stretch began
        1  Ann     6:40.0  4:08.6  0.000 km, 0:00.0 into Road
        2  Cy      7:30.0  4:39.7  0.000 km, 0:00.0 into Road

    2 mi
    Place  Member     Time  Per km  Stretch began
        1  Cy      15:00.0  4:39.7  0.000 km, 0:00.0 into Road

    """
  expect_board(
    file,
    "--distance 2mi --distance mile --distance 01.50km --distance 1mi --distance 1500m --distance 1609.344m",
    stdout,
  )
}

test "a wrong distance is refused with the forms and limits, before the file is read"
    with scenarios {
  wrong = each("399.999m", "100000.001km", "1.5mi", "5k", "-5km", "-mile")
  refused = refusal(
    2,
    "--distance has to be mile, half, marathon, or digits joined to m, km or mi, as in 800m or "
      + "10mi. With m or km, a point and one to three more digits may follow, as in 1.5km. "
      + "The limits are 400 m and 100,000 km",
  )
  with_tool(() => {
    expect run_command("board runs.csv --distance {wrong}") == refused
    expect run_command("board missing.csv --distance mile --distance {wrong}") == refused
  })
}

test "the board's CSV has only the rankings" with scenarios {
  file = """
    member,run,seconds,meters
    "Lee, Ann",Hill,0,0
    "Lee, Ann",Hill,100.25,250.75
    "Lee, Ann",Hill,4100.25,16344.19
    Ben,Park,0,0
    Ben,Park,400,1609.344
    Cy,Lost,0,0
    Cy,Lost,200,800
    Cy,Lost,201,900
    Cy,Lost,400,1700
    """
  stdout = """
    distance,place,member,seconds,run,start_meters,start_seconds
    Mile,1,"Lee, Ann",400.0,Hill,250,100.3
    Mile,1,Ben,400.0,Park,0,0.0
    10 mi,1,"Lee, Ann",4000.0,Hill,250,100.3

    """
  expect_board(file, "--distance half --distance 10mi --distance mile --csv", stdout)
}

// The name, time and start in each row of a table, whose columns are `at` those positions.
fn times_and_starts(printed: Str, at: [Int]) -> List<List<Text>> {
  var rows = List<List<Text>>()
  for line in printed.lines().filter(line => line.contains(" into ") and not line.ends_with(".")) {
    cells = line.split_text("  ").filter(cell => not cell.is_empty())
    rows.push(at.map(column => "{cells[column].trim()}"))
  }

  rows.sorted()
}

test "the board and the comparison give the same times and starts" with scenarios {
  with_tool(() => {
    input = run_command("sample").stdout
    for km in [1, 5, 10] {
      compared = times_and_starts(run_command("compare - --km {km}", input).stdout, [0, 2, 4])
      ranked = times_and_starts(run_command("board - --distance {km}km", input).stdout, [1, 2, 4])
      expect ranked == compared and not ranked.is_empty()
    }
  })
}
