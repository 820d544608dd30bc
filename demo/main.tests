import system { FakeLog, FakeStdout }

test "the demo answers its four questions" {
  var stdout = FakeStdout.new()
  with Console = edit stdout, Log = FakeLog.new() { main() }
  expect stdout.out.utf8_lossy() == """
    The worst score is 40.
      Without Birch: 40
      Without Alder: 75
      Without Cedar: 40
    Everyone is free from 13 to 17.
      Without Bo: 9 to 17
    41 is a spike: away from it, nothing is above 5.
    Paying 17 needs these coins: [2, 10]

    """
}
