// The examples that README.md begins with.
import server/scenarios
import ../main { expect_board, expect_comparison }

const file = """
  member,run,seconds,meters,paused
  Ann,Park,0,0,no
  Ann,Park,120,500,yes
  Ann,Park,180,500,no
  Ann,Park,300,1000,no
  Ben,Hill,0,0,no
  Ben,Hill,160,500,no
  Ben,Hill,390,1500,no
  Ben,Hill,550,2000,no
  """

test "README.md's comparison is as shown" with scenarios {
  stdout = """
    1 km
    Member    Laps  Stretch   Change  Stretch began
    Ann     4:00.0   5:00.0  +1:00.0  0.000 km, 0:00.0 into Park
    Ben     4:35.0   3:50.0  -0:45.0  0.500 km, 2:40.0 into Hill

    The record changes hands, from Ann (4:00.0) to Ben (3:50.0).
      Ann: the laps in Park left out 1:00.0 of pauses.
      Ben: another start saves 0:45.0.
        The winning stretch began at 0.500 km, 2:40.0 into Hill.

    """
  expect_comparison(file, "--km 1", stdout)
}

test "README.md's board is as shown" with scenarios {
  stdout = """
    1 km
    Place  Member    Time  Per km  Stretch began
        1  Ben     3:50.0  3:50.0  0.500 km, 2:40.0 into Hill
        2  Ann     5:00.0  5:00.0  0.000 km, 0:00.0 into Park

    Mile
    Place  Member    Time  Per km  Stretch began
        1  Ben     7:05.0  4:24.1  0.000 km, 0:00.0 into Hill

    """
  expect_board(file, "--distance 1km --distance mile", stdout)
}

test "README.md's CSV is as shown" with scenarios {
  stdout = """
    distance,place,member,seconds,run,start_meters,start_seconds
    1 km,1,Ben,230.0,Hill,500,160.0
    1 km,2,Ann,300.0,Park,0,0.0

    """
  expect_board(file, "--distance 1km --csv", stdout)
}
