// A run that went the distance but has no time is broken or short.
import server/scenarios { CommandResult, run_command }
import ../main { expect_board, expect_comparison, runs, with_tool }

test "a broken run is listed, even if its member has a time" with scenarios {
  file = """
    member,run,seconds,meters
    Dev,Tunnel,0,0
    Dev,Tunnel,600,2300
    Dev,Tunnel,605,2720
    Dev,Tunnel,2600,10300
    Dev,Easy,0,0
    Dev,Easy,3600,10000
    Ann,Race,0,0
    Ann,Race,1,30
    Ann,Race,1500,6030.9
    Ann,Race,1501,6045
    Ann,Race,2500,10000
    Ben,Short,0,0
    Ben,Short,600,2000
    Ben,Short,601,2100
    Ben,Short,2400,9999.999
    """
  stdout = """
    5 km
    Place  Member     Time  Per km  Stretch began
        1  Ben     18:58.7  3:47.8  2.100 km, 10:01.0 into Short
        2  Ann     20:49.0  4:09.8  0.030 km, 0:01.0 into Race
        3  Dev     21:56.0  4:23.2  2.720 km, 10:05.0 into Tunnel

    10 km
    Place  Member       Time  Per km  Stretch began
        1  Dev     1:00:00.0  6:00.0  0.000 km, 0:00.0 into Easy
    Broken runs:
      Dev: Tunnel has a jump of 420 m in 5 s at 2.300 km, and its longest part is 7.580 km.
    Short runs:
      Ann: Race reads 10.000 km, but is 9.985 km without its hops and wobbles.

    """
  expect_board(file, "--distance 10km --distance 5km", stdout)
}

test "a restart or a paused ride breaks a run" with scenarios {
  file = """
    member,run,seconds,meters,paused
    Ann,Restart,0,0,no
    Ann,Restart,180,600,no
    Ann,Restart,190,0,no
    Ann,Restart,370,600,no
    Ben,Bus,0,0,no
    Ben,Bus,90,300,yes
    Ben,Bus,190,800,no
    Ben,Bus,310,1200,no
    Ann,Stroll,0,0,no
    Ann,Stroll,400,900,no
    """
  stdout = """
    1 km
    Nobody has a time at this distance.
    Broken runs:
      Ann: Restart has a jump of 600 m backward at 0.600 km, and its longest part is 0.600 km.
      Ben: Bus has a jump of 500 m in 100 s at 0.300 km, and its longest part is 0.400 km.

    """
  expect_board(file, "--distance 1km", stdout)
}

test "the comparison doesn't list a broken run" with scenarios {
  input = """
    member,run,seconds,meters
    Dev,Tunnel,0,0
    Dev,Tunnel,200,500
    Dev,Tunnel,205,700
    Dev,Tunnel,330,1000
    Dev,Easy,0,0
    Dev,Easy,300,1000
    """
  stdout = """
    1 km
    Member    Laps  Stretch  Change  Stretch began
    Dev     5:00.0   5:00.0  0:00.0  0.000 km, 0:00.0 into Easy

    The record stays with Dev (5:00.0).
      Dev: no change.
        The winning stretch began at 0.000 km, 0:00.0 into Easy.

    """
  expect_comparison(input, "--km 1", stdout)
}

test "a race that a hop leaves short is listed in the comparison" with scenarios {
  input = """
    member,run,seconds,meters
    Ann,Race,0,0
    Ann,Race,1000,4000
    Ann,Race,1001,4014
    Ann,Race,2500,10010
    Ben,Race,0,0
    Ben,Race,2600,10000
    """
  stdout = """
    10 km
    Member     Laps  Stretch  Change  Stretch began
    Ben     43:20.0  43:20.0  0:00.0  0.000 km, 0:00.0 into Race

    The record stays with Ben (43:20.0).
      Ben: no change.
        The winning stretch began at 0.000 km, 0:00.0 into Race.
    Short runs:
      Ann: Race reads 10.010 km, but is 9.996 km without its hops and wobbles.

    """
  expect_comparison(input, "--km 10", stdout)
}

test "a short run is listed on the board, even if its member has a time" with scenarios {
  file = """
    member,run,seconds,meters
    Ann,Race,0,0
    Ann,Race,1200,4997
    Ann,Race,1200,5001
    Ann,Easy,0,0
    Ann,Easy,1800,5000
    Ben,Race,0,0
    Ben,Race,600,2500
    Ben,Race,601,2600
    Ben,Race,1300,5100
    Cy,Race,0,250
    Cy,Race,600,2750
    Cy,Race,601,2770
    Cy,Race,1250,5250
    Cy,Race,1251,5246
    Di,Race,0,0
    Di,Race,600,2500
    Di,Race,601,2520
    Di,Race,1250,4999.999
    """
  stdout = """
    5 km
    Place  Member     Time  Per km  Stretch began
        1  Ann     30:00.0  6:00.0  0.000 km, 0:00.0 into Easy
    Broken runs:
      Ben: Race has a jump of 100 m in 1 s at 2.500 km, and its longest part is 2.500 km.
    Short runs:
      Ann: Race reads 5.001 km, but is 4.997 km without its hops and wobbles.
      Cy: Race reads 5.000 km, but is 4.980 km without its hops and wobbles.

    """
  expect_board(file, "--distance 5km", stdout)
}

test "short runs come by member and then by run, even with no times, but not in the CSV"
    with scenarios {
  input = """
    member,run,seconds,meters
    Cy,Track,0,0
    Ann,Coast,0,0
    Cy,Hill,0,0
    Cy,Hill,300,999.999
    Cy,Hill,300,1000.999
    Ann,Coast,300,990
    Ann,Coast,300,1000
    Cy,Track,300,980
    Cy,Track,301,1005
    """
  stdout = """
    1 km
    Nobody has a time at this distance.
    Short runs:
      Cy: Track reads 1.005 km, but is 0.980 km without its hops and wobbles.
      Cy: Hill reads 1.000 km, but is 0.999 km without its hops and wobbles.
      Ann: Coast reads 1.000 km, but is 0.990 km without its hops and wobbles.

    """
  with_tool(() => {
    expect run_command("compare - --km 1", input) == CommandResult { stdout }
    expect run_command("board - --distance 1km", input) == CommandResult { stdout }
    expect run_command("board - --distance 1km --csv", input).stdout.lines().size == 1
  })
}
