// No stretch crosses a jump, be it a paused ride or a lost signal.
import server/scenarios
import ../main { expect_comparison }

test "a paused ride holds no record" with scenarios {
  input = """
    member,run,seconds,meters,paused
    Ann,Park,0,0,no
    Ann,Park,300,1000,yes
    Ann,Park,500,2000,yes
    Ann,Park,700,3000,no
    Ann,Park,1000,4000,no
    Bea,Road,0,0,no
    Bea,Road,230,1000,no
    """
  stdout = """
    1 km
    Member    Laps  Stretch   Change  Stretch began
    Ann     0:00.0   5:00.0  +5:00.0  0.000 km, 0:00.0 into Park
    Bea     3:50.0   3:50.0   0:00.0  0.000 km, 0:00.0 into Road

    The record changes hands, from Ann (0:00.0) to Bea (3:50.0).
      Ann: the laps in Park crossed a jump of 1000 m in 200 s at 1.000 km and left out 3:20.0 of pauses.
      Bea: no change.
        The winning stretch began at 0.000 km, 0:00.0 into Road.

    """
  expect_comparison(input, "--km 1", stdout)
}

test "each pause may drift 50 m, and no more" with scenarios {
  input = """
    member,run,seconds,meters,paused
    Ann,Park,0,0,no
    Ann,Park,120,500,yes
    Ann,Park,150,525,yes
    Ann,Park,180,550,no
    Ann,Park,288,1000,no
    Bea,Park,0,0,no
    Bea,Park,120,500,yes
    Bea,Park,150,525,yes
    Bea,Park,180,550.001,no
    Bea,Park,288,1000,no
    Cy,Park,0,0,no
    Cy,Park,72,300,yes
    Cy,Park,102,340,no
    Cy,Park,150,540,yes
    Cy,Park,180,580,no
    Cy,Park,290,1000,no
    """
  stdout = """
    1 km
    Member    Laps  Stretch   Change  Stretch began
    Ann     3:48.0   4:48.0  +1:00.0  0.000 km, 0:00.0 into Park
    Bea     3:48.0        -        -  -
    Cy      3:50.0   4:50.0  +1:00.0  0.000 km, 0:00.0 into Park

    The record changes hands, from Ann and Bea (3:48.0) to Ann (4:48.0).
      Ann: the laps in Park left out 1:00.0 of pauses.
        The winning stretch began at 0.000 km, 0:00.0 into Park.
      Bea: the laps in Park crossed a jump of 25.001 m in 30 s at 0.525 km and left out 1:00.0 of pauses.
    Other changes:
      Cy: the laps in Park left out 1:00.0 of pauses.

    """
  expect_comparison(input, "--km 1", stdout)
}

test "a lost signal wins no record" with scenarios {
  input = """
    member,run,seconds,meters,paused
    Ann,Park,0,0,no
    Ann,Park,300,1200,no
    Ann,Park,360,1900,no
    Ann,Park,660,3100,no
    Bea,Road,0,0,no
    Bea,Road,230,1000,no
    """
  stdout = """
    1 km
    Member    Laps  Stretch   Change  Stretch began
    Ann     2:15.0   4:10.0  +1:55.0  0.000 km, 0:00.0 into Park
    Bea     3:50.0   3:50.0   0:00.0  0.000 km, 0:00.0 into Road

    The record changes hands, from Ann (2:15.0) to Bea (3:50.0).
      Ann: the laps in Park crossed a jump of 700 m in 60 s at 1.200 km.
      Bea: no change.
        The winning stretch began at 0.000 km, 0:00.0 into Road.

    """
  expect_comparison(input, "--km 1", stdout)
}

test "a step may cover 100 m and 7 m a second, and no more" with scenarios {
  input = """
    member,run,seconds,meters,paused
    Ann,Park,0,0,no
    Ann,Park,60,240,no
    Ann,Park,120,760,no
    Ann,Park,180,1000,no
    Bea,Park,0,0,no
    Bea,Park,60,240,no
    Bea,Park,120,760.001,no
    Bea,Park,180,1000,no
    """
  stdout = """
    1 km
    Member    Laps  Stretch  Change  Stretch began
    Ann     3:00.0   3:00.0  0:00.0  0.000 km, 0:00.0 into Park
    Bea     3:00.0        -       -  -

    The record changes hands, from Ann and Bea (3:00.0) to Ann (3:00.0).
      Ann: no change.
        The winning stretch began at 0.000 km, 0:00.0 into Park.
      Bea: the laps in Park crossed a jump of 520.001 m in 60 s at 0.240 km.

    """
  expect_comparison(input, "--km 1", stdout)
}

test "a restart that leaves no time doesn't say that nobody ran that far" with scenarios {
  input = """
    member,run,seconds,meters,paused
    Ann,Park,0,0,no
    Ann,Park,150,600,no
    Ann,Park,3750,0,no
    Ann,Park,3900,600,no
    """
  stdout = """
    1 km
    Nobody has a time at this distance.

    """
  expect_comparison(input, "--km 1", stdout)
}
