import system { FakeLog, FakeStdout }

test "the demo folds, streams and reports its two bad rows" {
  var stdout = FakeStdout.new()
  code = with Console = edit stdout, Log = FakeLog.new() { main() }
  expect code == 0
  expect stdout.out.utf8_lossy().lines() == [
    `{"id":1,"customer":"Ann","items":[{"sku":"nut"},{"sku":"bolt"},{"sku":"washer"}],"payments":[{"cents":500},{"cents":250}]}`,
    `{"id":2,"customer":"Bo","items":[{"sku":"cog"}],"payments":[]}`,
    "Ann paid 750 cents for 3 items",
    `refused: rows 7 and 8 disagree about "sku" of parent [2], items [13]`,
    "refused: row 9 is out of order: parent [1] can't follow [2]",
    "Bo paid 0 cents for 1 item",
  ]
}
