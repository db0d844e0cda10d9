// Runs the real main, and the real Python, on a simulated machine. The tests here are of what main
// does when something else fails. Each rule has a file of its own in cases/.
import server/scenarios { CommandResult, run_command, start_command, write_file }
import ./laps { FastestLaps, Laps }

pub const runs = """
  member,run,seconds,meters,paused
  Ann,Park,0,0,
  Ann,Park,120,500,yes
  Ann,Park,180,500,
  Ann,Park,300,1000,
  Ben,Hill,0,0,
  Ben,Hill,540,2000,
  """

pub fn with_tool(scene: fn()) {
  scenarios.run(main, autostart: false, files: [("runs.csv", runs)], scene)
}

pub fn expect_comparison(input: Str, options: Str, stdout: Str) {
  with_tool(() => {
    expect run_command("compare - {options}", input) == CommandResult { stdout }
  })
}

pub fn expect_board(file: Str, options: Str, stdout: Str) {
  with_tool(() => {
    write_file("runs.csv", file)
    expect run_command("board runs.csv {options}") == CommandResult { stdout }
  })
}

pub fn compared_at(members: [Member], km: Km) -> Text {
  comparison(members, CompareOptions { km: [km] })
}

pub fn refusal(exit_code: u8, message: Str) -> CommandResult {
  CommandResult { exit_code, stderr: "stretch: {message}\n" }
}

test "a wrong answer from Python stops the comparison" {
  Laps.fastest.answer_next(FastestLaps { first_lap: 0, timer_ms: 1 })
  expect compared_at(runs_file.parse(runs), 1) fails Failure { exit_code: 3, .. }
}

test "an exception in Python stops the comparison, and is passed on" {
  Laps.fastest.answer_next(glue.LibraryError { message: "ZeroDivisionError" })
  members = runs_file.parse(runs)
  _ = compared_at(members, 1) catch failure {
    expect failure.exit_code == 3
    expect "{failure.message}" == "the whole-lap function failed: ZeroDivisionError"
    return
  }

  panic("the comparison went on")
}

test "lost output isn't a success" with scenarios {
  with_tool(() => {
    tool = start_command("compare -")
    tool.close_output()
    tool.type_text(runs)
    tool.close_input()
    expect tool.wait_for_exit(1m) == 3
    expect tool.stderr().starts_with("stretch: the output is incomplete: ")
  })
}
