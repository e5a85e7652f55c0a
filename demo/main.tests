import system { FakeLog, FakeStdout }

test "the demo shows each feature" {
  var stdout = FakeStdout.new()
  code = with Console = edit stdout, Log = FakeLog.new() { main() }
  expect code == 0
  expect stdout.out.utf8_lossy().trim() == """
    Overshoot the scroll bar
      rests on monitor (2559, 720)
    Push on through, and over the gap
      crossed from monitor (2559, 720) to laptop (0, 281)
      rests on laptop (400, 281)
    Shove into the far corner
      crossed from laptop (0, 41) to monitor (2559, 617)
      fired the top_left corner
      rests on monitor (0, 0)
    Shove again without leaving it
      rests on monitor (0, 0)
    Run along the top, above the laptop
      crossed from monitor (2559, 0) to laptop (0, 0)
      rests on laptop (1031, 0)
    Try to leave a game's window
      rests on laptop (500, 1119)
    Close the laptop
      the confinement ended
      rests on monitor (2559, 1079)
    """
}
