// A wobble is held, and costs nobody a run.
import server/scenarios { CommandResult, run_command }
import ../main { expect_comparison, runs, with_tool }

test "a tiny glitch doesn't void a race" with scenarios {
  input = """
    member,run,seconds,meters,paused
    Ann,Race,0,0,no
    Ann,Race,600,2500,no
    Ann,Race,601,2499.999,no
    Ann,Race,1200,5000,no
    Bea,Race,0,0,no
    Bea,Race,600,2500,no
    Bea,Race,600,2500.4,yes
    Bea,Race,660,2500.4,no
    Bea,Race,1250,5000,no
    """
  stdout = """
    5 km
    Member     Laps  Stretch   Change  Stretch began
    Ann     20:00.0  20:00.0   0:00.0  0.000 km, 0:00.0 into Race
    Bea     19:50.0  20:50.0  +1:00.0  0.000 km, 0:00.0 into Race

    The record changes hands, from Bea (19:50.0) to Ann (20:00.0).
      Ann: no change.
        The winning stretch began at 0.000 km, 0:00.0 into Race.
      Bea: the laps in Race left out 1:00.0 of pauses.

    """
  expect_comparison(input, "--km 5", stdout)
}

test "a wobble is within 10 m of the previous sample, as that was taken" with scenarios {
  input = """
    member,run,seconds,meters,paused
    Ann,Park,0,0,no
    Ann,Park,120,500,no
    Ann,Park,121,490,no
    Ann,Park,240,1000,no
    Bea,Park,0,0,no
    Bea,Park,120,500,no
    Bea,Park,121,494,no
    Bea,Park,122,488,no
    Bea,Park,250,1000,no
    Cy,Park,0,0,no
    Cy,Park,120,500,no
    Cy,Park,120,510,no
    Cy,Park,260,1000,no
    Dee,Park,0,0,no
    Dee,Park,120,500,no
    Dee,Park,120,510.001,no
    Dee,Park,270,1000,no
    """
  stdout = """
    1 km
    Member    Laps  Stretch  Change  Stretch began
    Ann     4:00.0   4:00.0  0:00.0  0.000 km, 0:00.0 into Park
    Bea     4:10.0        -       -  -
    Cy      4:20.0   4:20.0  0:00.0  0.000 km, 0:00.0 into Park

    The record stays with Ann (4:00.0).
      Ann: no change.
        The winning stretch began at 0.000 km, 0:00.0 into Park.
    Other changes:
      Bea: the laps in Park crossed a jump of 12 m backward at 0.500 km.
    Short runs:
      Dee: Park reads 1.000 km, but is 0.989 km without its hops and wobbles.

    """
  expect_comparison(input, "--km 1", stdout)
}

test "a marathon keeps its pauses and survives a wobble" with scenarios {
  input = """
    member,run,seconds,meters,paused
    Ann,Coast,0,0,no
    Ann,Coast,6000,20000,yes
    Ann,Coast,6090,20030,no
    Ann,Coast,6091,20025,no
    Ann,Coast,12750,42195,no
    Ben,Coast,0,0,no
    Ben,Coast,600,1000,no
    Ben,Coast,12600,43195,no
    """
  stdout = """
    Marathon
    Place  Member       Time  Per km  Stretch began
        1  Ben     3:20:00.0  4:44.4  1.000 km, 10:00.0 into Coast
        2  Ann     3:32:30.0  5:02.2  0.000 km, 0:00.0 into Coast

    """
  with_tool(() => {
    expect run_command("board - --distance marathon", input) == CommandResult { stdout }
  })
}
