// Values that a database calls equal, or that print alike, but that are different values here.

import rowfold { RowError, Shape, Stream, Value }

fn decimal(digits: Str) -> Value { Value.of_decimal(digits) else panic("not a number") }

// Each pair also ties in `ascending`.
fn ties() -> List<(Value, Value)> {
  [
    (Value.of_float(0.0), Value.of_float(-0.0)),
    (Value.of_float(-0.0), Value.of_float(0.0)),
    (decimal("1.0"), decimal("1.00")),
    (decimal("0"), decimal("-0")),
    (Value.int(1), Value.of_float(1.0)),
    (Value.int(1), decimal("1")),
    (Value.int(0), Value.of_float(-0.0)),
    (Value.of_float(-0.0), decimal("0")),
  ]
}

fn alike() -> List<(Value, Value)> {
  ties() + [
    (Value.text("a"), Value.bytes(['a'])),
    (Value.text("a"), Value.text("a ")),
    (Value.text(""), Value.null),
  ]
}

test "values that are only alike are two keys" {
  (a, b) = each(alike())

  // The child's key has a second column, so that a null in the first doesn't make it absent.
  shape = Shape.keyed_by(["parent"]).list("children", Shape.keyed_by(["child", "version"]))
  given: List<List<Value>> = [[:int(1), a, :int(1)], [:int(1), b, :int(1)], [:int(1), a, :int(1)]]
  parents = rowfold.fold(shape, ["parent", "child", "version"], given)
  expect parents[0].lists[0].map(child => child.key[0]) == [a, b]
}

test "values that are only alike disagree" {
  (a, b) = each(alike())
  shape = Shape.keyed_by(["id"]).field("x")
  expect rowfold.fold(shape, ["id", "x"], [[:int(1), a], [:int(1), b]]) fails RowError.conflict(_)
}

test "a Stream refuses a key that ties with the current one, so that can't be split" {
  (a, b) = each(ties())
  var stream = Stream.new(Shape.keyed_by(["id"]), ["id"])
  expect stream.push([a]) is none
  expect stream.push([b]) fails :out_of_order(2, _, _)
  expect stream.push([a]) is none
  expect stream.finish()?.key == [a]
}
