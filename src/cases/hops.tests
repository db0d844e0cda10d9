// Which hops are mended, and what that does to a time.
import server/scenarios { CommandResult, run_command }
import ../main { expect_board, expect_comparison, runs, with_tool }
import ../units { decimal_text }

test "one small hop doesn't cost a race" with scenarios {
  file = """
    member,run,seconds,meters
    Ann,Race,0,0
    Ann,Race,1000,4000
    Ann,Race,1001,4014
    Ann,Race,2501,10014
    Ben,Race,0,0
    Ben,Race,2600,10000
    """
  stdout = """
    10 km
    Place  Member     Time  Per km  Stretch began
        1  Ann     41:41.0  4:10.1  0.000 km, 0:00.0 into Race
        2  Ben     43:20.0  4:20.0  0.000 km, 0:00.0 into Race

    """
  expect_board(file, "--distance 10km", stdout)
}

test "a hop is too fast to be running, and at most 25 m" with scenarios {
  file = """
    member,run,seconds,meters
    Ann,Park,0,0
    Ann,Park,150,500
    Ann,Park,151,525
    Ann,Park,301,1025
    Ben,Park,0,0
    Ben,Park,150,500
    Ben,Park,151,525.001
    Ben,Park,301,1025.001
    Cy,Park,0,0
    Cy,Park,150,500
    Cy,Park,151,512.5
    Cy,Park,301,1012.5
    Di,Park,0,0
    Di,Park,150,500
    Di,Park,151,512.501
    Di,Park,301,1012.501
    """
  stdout = """
    1 km
    Place  Member    Time  Per km  Stretch began
        1  Cy      4:57.3  4:57.3  0.000 km, 0:00.0 into Park
        2  Ann     5:01.0  5:01.0  0.000 km, 0:00.0 into Park
        2  Di      5:01.0  5:01.0  0.000 km, 0:00.0 into Park
    Broken runs:
      Ben: Park has a jump of 25.001 m in 1 s at 0.500 km, and its longest part is 0.500 km.

    """
  expect_board(file, "--distance 1km", stdout)
}

test "the old laps use the mended distances too" with scenarios {
  input = """
    member,run,seconds,meters
    Ann,Park,0,0
    Ann,Park,120,500
    Ann,Park,121,520
    Ann,Park,241,1020
    Ben,Park,0,0
    Ben,Park,238,1000
    """
  stdout = """
    1 km
    Member    Laps  Stretch  Change  Stretch began
    Ann     4:01.0   4:01.0  0:00.0  0.000 km, 0:00.0 into Park
    Ben     3:58.0   3:58.0  0:00.0  0.000 km, 0:00.0 into Park

    The record stays with Ben (3:58.0).
      Ben: no change.
        The winning stretch began at 0.000 km, 0:00.0 into Park.

    """
  expect_comparison(input, "--km 1", stdout)
}

test "a paused or backward jump isn't mended, but a hop long after a jump is" with scenarios {
  file = """
    member,run,seconds,meters,paused
    Ann,Lights,0,0,no
    Ann,Lights,150,500,yes
    Ann,Lights,151,520,no
    Ann,Lights,331,1120,no
    Ben,Back,0,0,no
    Ben,Back,150,500,no
    Ben,Back,151,485,no
    Ben,Back,331,1085,no
    Cy,Tunnel,0,0,no
    Cy,Tunnel,30,100,no
    Cy,Tunnel,35,400,no
    Cy,Tunnel,215,1000,no
    Cy,Tunnel,216,1015,no
    Cy,Tunnel,366,1515,no
    """
  stdout = """
    1 km
    Place  Member    Time  Per km  Stretch began
        1  Cy      5:01.0  5:01.0  0.400 km, 0:35.0 into Tunnel
    Broken runs:
      Ann: Lights has a jump of 20 m in 1 s at 0.500 km, and its longest part is 0.600 km.
      Ben: Back has a jump of 15 m backward at 0.500 km, and its longest part is 0.600 km.

    """
  expect_board(file, "--distance 1km", stdout)
}

test "each run is mended by itself, once its wobbles are held" with scenarios {
  file = """
    member,run,seconds,meters
    Ann,Short,0,0
    Ann,Short,100,500
    Ann,Long,0,0
    Ann,Long,1,20
    Ann,Short,100,515
    Ann,Short,101,510
    Ann,Long,61,120
    Ann,Long,461,1729.344
    Ann,Short,220,1015
    """
  stdout = """
    distance,place,member,seconds,run,start_meters,start_seconds
    1 km,1,Ann,220.0,Short,0,0.0
    Mile,1,Ann,400.0,Long,120,61.0

    """
  expect_board(file, "--distance 1km --distance mile --csv", stdout)
}

test "a jump on the way home doesn't cost a race with a hop in it" with scenarios {
  jump = each("2601,10314", "2601,10285", "2610,10800", "2610,0")
  file = """
    member,run,seconds,meters
    Ann,Race,0,0
    Ann,Race,1000,4000
    Ann,Race,1001,4014
    Ann,Race,2501,10014
    Ann,Race,2600,10300
    Ann,Race,{jump}
    """
  stdout = """
    10 km
    Place  Member     Time  Per km  Stretch began
        1  Ann     41:41.0  4:10.1  0.000 km, 0:00.0 into Race

    """
  expect_board(file, "--distance 10km", stdout)
}

test "a second hop, or one long after a jump, doesn't cost a race" with scenarios {
  file = """
    member,run,seconds,meters
    Ann,Race,0,0
    Ann,Race,1000,4000
    Ann,Race,1001,4014
    Ann,Race,2001,8014
    Ann,Race,2002,8028
    Ann,Race,2502,10028
    Ben,Race,0,0
    Ben,Race,1,40
    Ben,Race,1001,4040
    Ben,Race,1002,4054
    Ben,Race,2562,10054
    Cy,Race,0,0
    Cy,Race,2600,10000
    """
  stdout = """
    10 km
    Place  Member     Time  Per km  Stretch began
        1  Ann     41:42.0  4:10.2  0.000 km, 0:00.0 into Race
        2  Ben     42:41.0  4:16.1  0.040 km, 0:01.0 into Race
        3  Cy      43:20.0  4:20.0  0.000 km, 0:00.0 into Race

    """
  expect_board(file, "--distance 10km", stdout)
}

test "a hop within 60 s of a jump cuts the run, at the watch's own distance" with scenarios {
  file = """
    member,run,seconds,meters
    Ann,Park,0,0
    Ann,Park,100,400
    Ann,Park,101,420
    Ann,Park,161,660
    Ann,Park,162,680
    Ann,Park,252,1040
    Ben,Park,0,0
    Ben,Park,100,400
    Ben,Park,101,420
    Ben,Park,160.999,660
    Ben,Park,162,680
    Ben,Park,252,1040
    Cy,Park,0,0
    Cy,Park,100,400
    Cy,Park,101,420
    Cy,Park,141,580
    Cy,Park,142,600
    Cy,Park,182,760
    Cy,Park,183,780
    Cy,Park,273,1140
    """
  stdout = """
    1 km
    Place  Member    Time  Per km  Stretch began
        1  Ann     4:12.0  4:12.0  0.000 km, 0:00.0 into Park
    Broken runs:
      Ben: Park has a jump of 20 m in 1.001 s at 0.660 km, and its longest part is 0.640 km.
      Cy: Park has a jump of 20 m in 1 s at 0.580 km, and its longest part is 0.560 km.

    """
  expect_board(file, "--distance 1km", stdout)
}

test "a second hop within 60 s cuts a run, and a restart after a hop is at zero" with scenarios {
  input = """
    member,run,seconds,meters
    Ann,Twice,0,0
    Ann,Twice,90,300
    Ann,Twice,91,320
    Ann,Twice,150,620
    Ann,Twice,151,635
    Ann,Twice,301,1135
    Ben,Restart,0,0
    Ben,Restart,0,25
    Ben,Restart,150,525
    Ben,Restart,160,0
    Ben,Restart,460,1025
    """
  board = """
    1 km
    Place  Member    Time  Per km  Stretch began
        1  Ben     4:52.7  4:52.7  0.000 km, 2:40.0 into Restart
    Broken runs:
      Ann: Twice has a jump of 15 m in 1 s at 0.620 km, and its longest part is 0.600 km.

    """
  compared = """
    1 km
    Member    Laps  Stretch   Change  Stretch began
    Ann     4:26.5        -        -  -
    Ben     7:40.0   4:52.7  -2:47.3  0.000 km, 2:40.0 into Restart

    The record changes hands, from Ann (4:26.5) to Ben (4:52.7).
      Ann: the laps in Twice crossed a jump of 15 m in 1 s at 0.620 km.
      Ben: the laps in Restart crossed a jump of 525 m backward at 0.525 km, but another start saves 2:47.3.
        The winning stretch began at 0.000 km, 2:40.0 into Restart.

    """
  with_tool(() => {
    expect run_command("board - --distance 1km", input) == CommandResult { stdout: board }
    expect run_command("compare - --km 1", input) == CommandResult { stdout: compared }
  })
}

test "a watch that counts in hundredths of a mile each second gives no times" with scenarios {
  var file: Text = "member,run,seconds,meters\n"
  for second in 0..=200 {
    file.add("Ann,Park,{second},{decimal_text(second / 4 * 16_093)}\n")
  }

  stdout = """
    400 m
    Nobody has a time at this distance.
    Broken runs:
      Ann: Park has a jump of 16.093 m in 1 s at 0.016 km, and its longest part is 0.000 km.

    """
  expect_board(file, "--distance 400m", stdout)
}
