// Reading a decimal, in any of the ways that an export may spell it.

import rowfold { Shape, Stream, Value }

fn decimal(digits: Str) -> Value {
  Value.of_decimal(digits) else panic("\"{digits}\" is refused")
}

test "a plus, leading zeros and a bare point are read, and written as JSON has them" {
  given = [".50", "-.5", "+5", "007", "5.", "00.10", "-00", "+.5e3", "5.E+03"]
  expect given.map(digits => "{decimal(digits)}")
    == ["0.50", "-0.5", "5", "7", "5", "0.10", "-0", "0.5e3", "5E+03"]
}

test "two spellings of one decimal are one parent, but another digit makes another key" {
  shape = Shape.keyed_by(["k"])
  given: List<List<Value>> = [[decimal(".5")], [decimal("0.5")], [decimal(".50")]]
  expect rowfold.fold(shape, ["k"], given).map(parent => parent.key) == given[1..]

  var stream = Stream.new(shape, ["k"])
  expect stream.push(given[0]) is none
  expect stream.push(given[1]) is none
  expect stream.push(given[2]) fails :out_of_order(3, _, _)
  expect stream.finish()?.key == given[1]
}

test "anything else is refused" {
  expect Value.of_decimal(each("", ".", "-", "+", "+-5", ".e3", " 5", "1,5")) is none
  expect Value.of_decimal(each("NaN", "Infinity", "1e9999999999999999", "+.5e9999999999999999"))
    is none
}
