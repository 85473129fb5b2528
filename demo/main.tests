import system { FakeLog, FakeStdout }

test "steering carries on while two faulty add-ons are evicted" {
  var stdout = FakeStdout.new()
  code = with Console = edit stdout, Log = FakeLog.new() { main() }
  expect code == 0
  expect stdout.out.utf8_lossy() == """
    Steering and spraying, with their add-ons:
      tick 9: task 1 finished with 4
      tick 17: task 2 finished with 25
    A bare patch has a density of 0:
      tick 22: task 3 aborted and disabled variable-rate in spray, line 5: it divided by zero
      tick 25: task 3 finished with 40
    The headland turn is stuck, but nobody needs the wheel:
      tick 525: no abort, and the wheel still reads 4
    Now steering needs it:
      tick 556: task 4 aborted and disabled headland-turn in turn, line 4: it kept a task waiting too long for wheel
      tick 564: task 5 finished with 6
      tick 565: task 4 finished with 0
    Disabled: variable-rate, headland-turn

    """
}
