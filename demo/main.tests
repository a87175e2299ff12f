import system { FakeLog, FakeStdout }

test "the demo finds the loop's invariants, and builds, edits and drags a box" {
  var stdout = FakeStdout.new()
  code = with Console = edit stdout, Log = FakeLog.new() { main() }
  expect code == 0
  expect stdout.out.utf8_lossy().trim_end() == """
    Before the loop: \{i, left, offset, size | i = 0, left - size = 0, offset = 8}
    On every pass:   \{i, left, offset, size | i - 1/4*offset = -2, left + 1/4*offset - size = 2}
    Once left is 0:  \{offset, size | offset - 4*size = 8}

    Added edges: \{center, left, right, width | left - right + width = 0}
    Added middle: \{center, left, right, width | center - right + 1/2*width = 0, left - right + width = 0}
    Added centered: \{center, left, right, width | center = 50, left + 1/2*width = 50, right - 1/2*width = 50}
    Kept symmetric, which already held: -2 * (middle: center - 1/2*left - 1/2*right = 0) + 2 * (centered: center = 50) gives left + right = 100
    Added size: \{center, left, right, width | center = 50, left = 40, right = 60, width = 20}
    Changed size: \{center, left, right, width | center = 50, left = 75/2, right = 125/2, width = 25}
    Refused margin:
      1/55 * (left - right + width = 0), from edges
      -2/55 * (center - 1/2*left - 1/2*right = 0), from middle
      2/55 * (center = 50), from centered
      -1/55 * (width = 25), from size
      -2/55 * (left = 10), from margin
      adds up to 0 = 1
    Removed centered, which leaves 0 degrees of freedom
    Removed symmetric, which leaves 1 degree of freedom
    Removed size, which leaves 2 degrees of freedom
    Dragged left to 30: \{center, left, right, width | center = 45, left = 30, right = 60, width = 30}
    """
}
