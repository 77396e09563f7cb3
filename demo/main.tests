import system { FakeLog, FakeStdout }

test "every track plays without a glitch, and arrives when its latest forecast said" {
  var stdout = FakeStdout.new()
  code = with Console = edit stdout, Log = FakeLog.new() { main() }
  expect code == 0
  expect stdout.out.utf8_lossy().lines() == [
    "   0  voice grows to 2 s where it stands",
    "  10  guitar grows to 6 s and is moving",
    "  10    guitar will be contiguous at 57",
    "  20  drums grows to 3 s and is moving",
    "  20    guitar will be contiguous at 81",
    "  20    drums will be contiguous at 44",
    "  44  drums is contiguous",
    "  81  guitar is contiguous",
    " 120  guitar grows to 17 s and is moving",
    " 120    guitar will be contiguous at 261",
    " 261  guitar is contiguous",
    "1120  0 bytes were played wrong",
  ]
}
