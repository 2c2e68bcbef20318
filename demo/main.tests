import system { FakeLog, FakeStdout }

test "the demo prints its tour" {
  var stdout = FakeStdout.new()
  code = with Console = edit stdout, Log = FakeLog.new() { main() }
  expect code == 0
  expect stdout.out.utf8_lossy() == """
    2048 plus 10,000 tenths, in 16-bit floats: 3050
    10 cents as one coin: 10 (chance of going up: 0)
    13 cents as one coin: 10 (chance of going up: 1/5)
    40 is out of range: it's above the grid's highest value
    $10 over a week: 1.43 1.42 1.43 1.43 1.43 1.43 1.43 (drift: 0)
    Quotas: 20 (14.6 (6.8 + 4.6 + 3.2) + 5.4 (2.5 + 2.9))
    Seats: 20 (14 (7 + 4 + 3) + 6 (3 + 3))

    """
}
