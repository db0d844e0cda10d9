// The made-up club.
import server/scenarios { CommandResult, run_command }
import ../main { with_tool }

test "the demo prints the whole comparison of the made-up club" with scenarios {
  stdout = """
    5 km
    Member     Laps  Stretch   Change  Stretch began
    Amara   19:21.6  20:56.2  +1:34.6  0.166 km, 0:38.9 into Town loop
    Ben     20:23.3  19:40.2  -0:43.1  1.565 km, 8:29.9 into River tempo
    Chloe   24:47.4  24:47.4   0:00.0  0.007 km, 0:02.7 into Track night
    Dev     21:38.8  22:18.2  +0:39.4  0.019 km, 0:05.0 into Park 5K
    Elif    20:26.9  20:25.5  -0:01.4  0.458 km, 2:14.6 into Harbor 10K

    The record changes hands, from Amara (19:21.6) to Ben (19:40.2).
      Amara: the laps in Town loop left out 1:35.0 of pauses, but another start saves 0:00.4.
      Ben: another start saves 0:43.1.
        The winning stretch began at 1.565 km, 8:29.9 into River tempo.
    Other changes:
      Dev: the laps in Tunnel route crossed a jump of 420 m in 5 s at 2.304 km.
      Elif: another start saves 0:01.4.

    """
  with_tool(() => {
    expect run_command("demo --km 5") == CommandResult { stdout }
  })
}

test "the made-up club has records that change hands, and one that stays" with scenarios {
  with_tool(() => {
    verdicts =
      run_command("demo").stdout.lines().filter(line => line.starts_with("The record")).join("\n")
    expect verdicts == """
      The record changes hands, from Dev (2:49.3) to Chloe (3:19.2).
      The record changes hands, from Amara (19:21.6) to Ben (19:40.2).
      The record stays with Elif (40:59.4).
      """
  })
}

test "the sample's CSV gives the same comparison as the demo" with scenarios {
  with_tool(() => {
    expect run_command("compare -", input: run_command("sample").stdout) == run_command("demo")
  })
}
