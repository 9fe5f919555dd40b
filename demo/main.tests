import system { FakeLog, FakeStdout }

test "three of the six missing judgments settle the comparison" {
  var stdout = FakeStdout.new()
  code = with Console = edit stdout, Log = FakeLog.new() { main() }
  expect code == 0
  expect stdout.out.utf8_lossy() == """
    undecided: was 2.131 to 4.393, now 2.500 to 5.393
      teapot is undecided: was 1.893 to 4.893, now 3.000 to 6.393
      kettle is undecided: was 1.500 to 3.393, now 3.000 to 6.393
      mug is undecided: was 3.000 to 4.893, now 1.500 to 3.393
    graded "tea cozy" for "teapot": 1
    graded "travel mug" for "mug": 2
    graded "glass teapot" for "teapot": 3
    better: was 2.885 to 3.516, now 3.718 to 4.849
      teapot is better: was 2.893, now 5.393
      mug is worse: was 4.262, now 2.762
      kettle is undecided: was 1.500 to 3.393, now 3.000 to 6.393

    """
}
