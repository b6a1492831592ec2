import system { FakeLog, FakeStdout }

test "the demo passes a good invoice from a year later, and flags the two bad ones" {
  var stdout = FakeStdout.new()
  code = with Console = edit stdout, Log = FakeLog.new() { main() }
  expect code == 0
  expect stdout.out.utf8_lossy().trim_end() == """
    kind is one of "domestic", "export" (60 samples)
    total = net + tax (60 samples)
    1000 <= net <= 47000 (60 samples)
    0 <= tax <= 9200 (60 samples)
    1000 <= total <= 55200 (60 samples)
    14 <= due - issued <= 60 (60 samples)
    tax < net (60 samples)
    when kind is "domestic": 5*tax = net (40 samples)
    when kind is "domestic": due = issued + 14 (40 samples)
    when kind is "domestic": 3500 <= net <= 46000 (40 samples)
    when kind is "export": tax = 0 (20 samples)
    when kind is "export": 30 <= due - issued <= 60 (20 samples)

    Invoice 1 looks normal.
    Invoice 2 looks unusual.
      It breaks total = net + tax (60 samples)
    Invoice 3 looks unusual.
      It breaks 14 <= due - issued <= 60 (60 samples)
      It breaks when kind is "export": tax = 0 (20 samples)
      It breaks when kind is "export": 30 <= due - issued <= 60 (20 samples)
    """
}
