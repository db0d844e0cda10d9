// Where a stretch began and where a jump was are given as the watch had them.
import server/scenarios
import ../main { expect_board, expect_comparison, runs }

test "a mended hop's meters count toward a start, but not toward a distance" with scenarios {
  file = """
    member,run,seconds,meters
    Ann,Track,0,0
    Ann,Track,100,300
    Ann,Track,101,320
    Ann,Track,131,420
    Ann,Track,211,820
    Ann,Track,271,1010
    """
  stdout = """
    400 m
    Place  Member    Time  Per km  Stretch began
        1  Ann     1:20.0  3:20.0  0.420 km, 2:11.0 into Track

    1 km
    Nobody has a time at this distance.
    Short runs:
      Ann: Track reads 1.010 km, but is 0.990 km without its hops and wobbles.

    """
  expect_board(file, "--distance 400m --distance 1km", stdout)
}

test "a start is the watch's own distance, even after a hop and a restart" with scenarios {
  file = """
    member,run,seconds,meters
    Ann,Park,0,0
    Ann,Park,120,500
    Ann,Park,121,520
    Ann,Park,241,1020
    Ann,Park,250,0
    Ann,Park,450,1000
    Ben,Park,0,0
    Ben,Park,100,300
    Ben,Park,101,320
    Ben,Park,201,620
    Ben,Park,202,635
    Ben,Park,232,700
    Ben,Park,452,1700
    """
  stdout = """
    distance,place,member,seconds,run,start_meters,start_seconds
    1 km,1,Ann,200.0,Park,0,250.0
    1 km,2,Ben,220.0,Park,700,232.0

    """
  expect_board(file, "--distance 1km --csv", stdout)
}

test "the comparison gives a jump and a start at the watch's own distance" with scenarios {
  input = """
    member,run,seconds,meters
    Ann,Park,0,0
    Ann,Park,100,400
    Ann,Park,101,420
    Ann,Park,151,620
    Ann,Park,156,920
    Ann,Park,186,1020
    Ann,Park,426,1920
    """
  stdout = """
    1 km
    Member    Laps  Stretch   Change  Stretch began
    Ann     3:06.0   4:30.0  +1:24.0  0.920 km, 2:36.0 into Park

    The record stays with Ann (4:30.0).
      Ann: the laps in Park crossed a jump of 300 m in 5 s at 0.620 km.
        The winning stretch began at 0.920 km, 2:36.0 into Park.

    """
  expect_comparison(input, "--km 1", stdout)
}

test "a stretch that sets off at a hop begins after it, even if the hop takes no time"
    with scenarios {
  seconds = each(200, 201)
  file = """
    member,run,seconds,meters
    Ann,Park,0,0
    Ann,Park,200,500
    Ann,Park,{seconds},520
    Ann,Park,{seconds + 240},1520
    """
  stdout = """
    distance,place,member,seconds,run,start_meters,start_seconds
    1 km,1,Ann,240.0,Park,520,{seconds}.0

    """
  expect_board(file, "--distance 1km --csv", stdout)
}

test "a start comes after a hop of no time or a wait, even where runs are mixed" with scenarios {
  file = """
    member,run,seconds,meters
    Ann,Park,0,0
    Ann,Park,200,500
    Ann,Park,200,520
    Ann,Park,440,1520
    Ben,Second,50,100
    Ben,First,0,0
    Ben,First,250,1000
    Ben,Second,80,100
    Ben,Second,330,1100
    """
  stdout = """
    distance,place,member,seconds,run,start_meters,start_seconds
    1 km,1,Ann,240.0,Park,520,200.0
    1 km,2,Ben,250.0,Second,100,30.0

    """
  expect_board(file, "--distance 1km --csv", stdout)
}
