import system { FakeStdout }

test "the demo prints the pathway, and what it makes of each new stay" {
  var stdout = FakeStdout.new()
  with Console = edit stdout { main() }
  expect stdout.out.utf8_lossy() == """
    sequence
      triage
      concurrent
        bloods
        xray
      loop
        review
        treat
      choice
        admit
        discharge
    Eve followed a known pathway
    Flo still needs bloods, review, admit
    Gus had discharge where review was expected
    Hal isn't ready for review
    Next for Hal: xray

    """
}
