// How names are matched, and that none can do harm when it's printed.
import server/scenarios
import ../board
import ../distances { Distance }
import ../helpers { recorded }
import ../intake/recording { RecordedMember, RecordedRun }
import ../intake/runs_file
import ../main { compared_at, expect_board, runs }

test "a member is ranked once, however their name was pasted" with scenarios {
  file = """
    member,run,seconds,meters
    Ann\u{a0}Lee,Park,0,0
    Ann\u{a0}Lee,Park,300,1000
    Ann  Lee,Road,0,0
    Ann  Lee,Road,280,1000
    Ann Lee\u{200b},Hill,0,0
    Ann Lee\u{200b},Hill,290,1000
    O’Neil\u{200e},Town loop,0,0
    O’Neil\u{200e},Town loop,140,500
    O'Neil,Town\u{a0}loop,285,1000
    AnnLee,Park,0,0
    AnnLee,Park,310,1000
    """
  stdout = """
    1 km
    Place  Member     Time  Per km  Stretch began
        1  Ann Lee  4:40.0  4:40.0  0.000 km, 0:00.0 into Road
        2  O’Neil   4:45.0  4:45.0  0.000 km, 0:00.0 into Town loop
        3  AnnLee   5:10.0  5:10.0  0.000 km, 0:00.0 into Park

    """
  expect_board(file, "--distance 1km", stdout)
}

test "a name in the board's CSV can't run as a formula" with scenarios {
  file = """
    member,run,seconds,meters
    \t =1+1,@Park,0,0
    =1+1,@Park,300,1000
    """
  stdout = """
    distance,place,member,seconds,run,start_meters,start_seconds
    1 km,1,'=1+1,300.0,'@Park,0,0.0

    """
  expect_board(file, "--distance 1km --csv", stdout)
}

test "a name can't put a control character in the CSV, or hide a formula behind one"
    with scenarios {
  file = """
    member,run,seconds,meters
    A\u{1b}[2Jnn,Pa\u{7}rk,0,0
    A\u{1b}[2Jnn,Pa\u{7}rk,300,1000
    \u{0}=1+1,Park,0,0
    \u{0}=1+1,Park,301,1000
    \u{200b}=2+2,Park,0,0
    \u{200b}=2+2,Park,302,1000
    """
  stdout = """
    distance,place,member,seconds,run,start_meters,start_seconds
    1 km,1,A\u{fffd}[2Jnn,300.0,Pa\u{fffd}rk,0,0.0
    1 km,2,\u{fffd}=1+1,301.0,Park,0,0.0
    1 km,3,'=2+2,302.0,Park,0,0.0

    """
  expect_board(file, "--distance 1km --csv", stdout)
}

// Every control character is below U+00A0. The others break a line or turn the text around.
type OddCode = Int where 0 <= it < 0xa0
type Odd = code(OddCode) | separator | override | isolate | arabic_mark | other(Char)
type OddName = List<Odd> where it.size <= 6

fn odd_text(name: OddName) -> Text {
  var text = ""
  for odd in name {
    text.push_char(match odd {
      :code(code) => Char(u8(code))
      :separator => '\u{2028}'
      :override => '\u{202e}'
      :isolate => '\u{2066}'
      :arabic_mark => '\u{61c}'
      :other(character) => character
    })
  }

  text
}

// All that the commands print for a member with a paused run, a broken one and a short one.
fn all_output(name: Str) -> Text {
  named_runs = [
    RecordedRun {
      name: "{name}1",
      readings: recorded([(0, 0), (90, 500), (99, 500), (200, 1000)], [1]),
    },
    RecordedRun { name: "{name}2", readings: recorded([(0, 0), (300, 500), (301, 1000)]) },
    RecordedRun { name: "{name}3", readings: recorded([(0, 0), (300, 990), (300, 1000)]) },
  ]
  members =
    runs_file.parse(runs_file.to_csv([RecordedMember { name: "{name}x{name}", runs: named_runs }]))
  one_km = [Distance { length: 1_000_000, heading: "1 km" }]
  compared_at(members, 1) + board.to_text(members, one_km) + board.to_csv(members, one_km)
}

test "no name can put a control character or another line in any output" (name: OddName) {
  printed = all_output(odd_text(name))
  expect printed.chars.all(character => character == '\n' or not character.is_unsafe_to_print())
  expect printed.count("\n") == all_output("Ann").count("\n")
}
