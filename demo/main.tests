import system { FakeLog, FakeStdout }

test "the demo prints the season's plan, its refusals and its changes" {
  var stdout = FakeStdout.new()
  code = with Console = edit stdout, Log = FakeLog.new() { main() }
  expect code == 0
  expect stdout.out.utf8_lossy().trim_end() == """
    The plan:
      2027-02-01 new price list starts: price 1000 -> 1100
      2027-03-01 spring sale starts: price 1100 -> 700
      2027-03-15 spring sale ends: price 700 -> 1100
      2027-04-01 organic beans starts: price 1100 -> 1400
      2027-04-01 organic beans starts: cost 600 -> 900
    The price on March 20: 1100
    Refused: "spring sale" would be spoiled at 2027-03-01T00:00:00.000Z: the price of 700 is below cost
    Canceling the new price list would spoil: organic beans
    In force by March 5:
      2027-02-01 new price list starts: price 1000 -> 1100
      2027-03-01 spring sale starts: price 1100 -> 700
    Refused: that change to "spring sale" would rewrite the past or the present
    With the sale cut short:
      2027-03-08 spring sale ends: price 700 -> 1100
      2027-04-01 organic beans starts: price 1100 -> 1400
      2027-04-01 organic beans starts: cost 600 -> 900
    """
}
