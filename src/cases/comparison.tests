// The comparison's distances, and what becomes of a record.
import server/scenarios { CommandResult, run_command }
import ../main { expect_comparison, runs, with_tool }

test "a file or standard input is compared at the distances that are asked for" with scenarios {
  stdout = """
    2 km
    Member    Laps  Stretch  Change  Stretch began
    Ben     9:00.0   9:00.0  0:00.0  0.000 km, 0:00.0 into Hill

    The record stays with Ben (9:00.0).
      Ben: no change.
        The winning stretch began at 0.000 km, 0:00.0 into Hill.

    3 km
    Nobody has a time at this distance.

    """
  with_tool(() => {
    expect run_command("compare runs.csv --km 2 --km 3") == CommandResult { stdout }
    expect run_command("compare - --km 2 --km 3", input: runs) == CommandResult { stdout }
  })
}

test "the usual distances are 1, 5 and 10 km" with scenarios {
  with_tool(() => {
    usual = run_command("compare runs.csv")
    expect usual == run_command("compare runs.csv --km 1 --km 5 --km 10")
    expect usual.stdout.contains("changes hands, from Ann (4:00.0) to Ben (4:30.0)")
  })
}

test "a slower run can hold the best once a pause is put back" with scenarios {
  input = """
    member,run,seconds,meters,paused
    Ann,Park,0,0,no
    Ann,Park,120,500,yes
    Ann,Park,180,500,no
    Ann,Park,300,1000,no
    Ann,Hill,0,0,
    Ann,Hill,280,1000,
    Ben,Road,0,0,no
    Ben,Road,1450,5000,no
    Cy,Lane,0,0,no
    Cy,Lane,200,500,no
    Cy,Lane,500,1500,no
    """
  stdout = """
    1 km
    Member    Laps  Stretch   Change  Stretch began
    Ann     4:00.0   4:40.0  +0:40.0  0.000 km, 0:00.0 into Hill
    Ben     4:50.0   4:50.0   0:00.0  0.000 km, 0:00.0 into Road
    Cy      5:50.0   5:00.0  -0:50.0  0.500 km, 3:20.0 into Lane

    The record stays with Ann (4:40.0).
      Ann: the laps in Park left out 1:00.0 of pauses, but another run saves 0:20.0.
        The winning stretch began at 0.000 km, 0:00.0 into Hill.
    Other changes:
      Cy: another start saves 0:50.0.

    5 km
    Member     Laps  Stretch  Change  Stretch began
    Ben     24:10.0  24:10.0  0:00.0  0.000 km, 0:00.0 into Road

    The record stays with Ben (24:10.0).
      Ben: no change.
        The winning stretch began at 0.000 km, 0:00.0 into Road.

    10 km
    Nobody has a time at this distance.

    """
  expect_comparison(input, "", stdout)
}

test "a record can be set for the first time, and distances come as they're given" with scenarios {
  input = """
    member,run,seconds,meters
    Di,Reset,0,800
    Di,Reset,1,0
    Di,Reset,601,2000
    """
  stdout = """
    2 km
    Member  Laps  Stretch  Change  Stretch began
    Di         -  10:00.0       -  0.000 km, 0:01.0 into Reset

    The record is set for the first time, by Di (10:00.0).
      Di: no run has enough whole laps.
        The winning stretch began at 0.000 km, 0:01.0 into Reset.

    1 km
    Member    Laps  Stretch   Change  Stretch began
    Di      9:01.0   5:00.0  -4:01.0  0.000 km, 0:01.0 into Reset

    The record stays with Di (5:00.0).
      Di: the laps in Reset crossed a jump of 800 m backward at 0.800 km, but another start saves 4:01.0.
        The winning stretch began at 0.000 km, 0:01.0 into Reset.

    """
  expect_comparison(input, "--km 2 --km 1", stdout)
}

test "a record can lapse, in a file with odd columns, spellings and numbers" with scenarios {
  input = """
    Meters, Seconds,Run,Member\r
    0,0,Park,Cy\r
    500.9994,150.75,park,CY\r
    999.9996,151,PARK, cy \r

    """
  stdout = """
    1 km
    Member    Laps  Stretch  Change  Stretch began
    Cy      2:31.0        -       -  -

    The record is taken from Cy (2:31.0), and nobody holds it.
      Cy: the laps in Park crossed a jump of 499.001 m in 0.25 s at 0.500 km.

    """
  expect_comparison(input, "--km 1", stdout)
}
