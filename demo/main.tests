import system { FakeLog, FakeStdout }

test "the visible tiles cover about the area within the horizon" {
  board = Board(5, 4)
  covered = F64(walk(board).tiles_within(horizon).size) * hyperbolic.polygon_area(board.corners())
  expect (covered / Circle(Point.center(), horizon).area()).is_near(1.0, 0.1)
}

test "the demo prints a whole picture" {
  var stdout = FakeStdout.new()
  code = with Console = edit stdout, Log = FakeLog.new() { main() }
  svg = stdout.out.utf8_lossy()
  expect code == 0
  expect svg.starts_with("<svg") and svg.ends_with("</svg>\n") and not svg.contains("NaN")
}
