import system { FakeLog, FakeStdout }

test "the demo finds the loop's invariants and the box's conflict" {
  var stdout = FakeStdout.new()
  code = with Console = edit stdout, Log = FakeLog.new() { main() }
  expect code == 0
  expect stdout.out.utf8_lossy().trim_end() == """
    Before the loop: \{i, left, offset, size | i = 0, left - size = 0, offset = 8}
    On every pass:   \{i, left, offset, size | i - 1/4*offset = -2, left + 1/4*offset - size = 2}
    Once left is 0:  \{offset, size | offset - 4*size = 8}

    With center = 50, there's center at 50, and 1 degree of freedom
    With width = 25, there's center at 50, left at 75/2, right at 125/2, width at 25, and 0 degrees of freedom
    Refused left = 10, which conflicts with width's definition, center's definition, center = 50, width = 25:
      1/55 * (left - right + width = 0)
      -2/55 * (center - 1/2*left - 1/2*right = 0)
      2/55 * (center = 50)
      -1/55 * (width = 25)
      -2/55 * (left = 10)
      adds up to 0 = 1
    """
}
