import system { FakeLog, FakeStdout }

test "ignoring the kinds of bond adds the two atoms whose double bonds differ" {
  var stdout = FakeStdout.new()
  code = with Console = edit stdout, Log = FakeLog.new() { main() }
  expect code == 0
  expect stdout.out.utf8_lossy().trim_end() == """
    Exact bonds: 18 atoms are shared, of at most 18
      only in testosterone: O10 C13 O16
      only in cholesterol: C0 C1 C2 C3 C4 C5 C6 C7 C19 O25
    Any bonds: 20 atoms are shared, of at most 20
      only in testosterone: O10
      only in cholesterol: C0 C1 C2 C3 C4 C5 C6 C7
    """
}
