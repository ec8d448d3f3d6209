import system { FakeLog, FakeStdout }

test "the demo rounds a corner, tidies it and morphs it" {
  var stdout = FakeStdout.new()
  code = with Console = edit stdout, Log = FakeLog.new() { main() }
  expect code == 0
  expect stdout.out.utf8_lossy() == """
    edge: degree 2, 7 control points
    middle of the corner: (37.071, 2.929)
    radius there: 10.000
    refined: degree 2, 13 control points
    tidied: degree 2, 7 control points
    it moved by at most 0.00000000000041
    halfway: degree 3, 10 control points
    (0.000, 0.000) (22.407, 3.241) (32.593, 14.259) (40.000, 25.000)
    refused: a knot is less than the one before it (at position 3)

    """
}
