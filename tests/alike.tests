// Values that a database calls equal, or that print alike, but that are different values here.

import rowfold { Folder, RowError, Shape, Stream, Value }

fn decimal(digits: Str) -> Value { Value.of_decimal(digits) else panic("not a number") }

// Each pair also ties in `ascending`.
fn ties() -> List<(Value, Value)> {
  [
    (Value.of_float(0.0), Value.of_float(-0.0)),
    (Value.of_float(-0.0), Value.of_float(0.0)),
    (decimal("1.0"), decimal("1.00")),
    (decimal("0"), decimal("-0")),
    (Value.int(1), Value.of_float(1.0)),
    (Value.int(1), decimal("1")),
    (Value.int(0), Value.of_float(-0.0)),
    (Value.of_float(-0.0), decimal("0")),
  ]
}

fn alike() -> List<(Value, Value)> {
  ties() + [
    (Value.text("a"), Value.bytes(['a'])),
    (Value.text("a"), Value.text("a ")),
    (Value.text(""), Value.null),
  ]
}

test "values that are only alike are two keys" {
  (a, b) = each(alike())

  // The child's key has a second column, so that a null in the first doesn't make it absent.
  shape = Shape.keyed_by(["parent"]).list("children", Shape.keyed_by(["child", "version"]))
  given: List<List<Value>> = [[:int(1), a, :int(1)], [:int(1), b, :int(1)], [:int(1), a, :int(1)]]
  parents = rowfold.fold(shape, ["parent", "child", "version"], given)
  expect parents[0].lists[0].map(child => child.key[0]) == [a, b]
}

test "values that are only alike disagree" {
  (a, b) = each(alike())
  shape = Shape.keyed_by(["id"]).field("x")
  expect rowfold.fold(shape, ["id", "x"], [[:int(1), a], [:int(1), b]]) fails RowError.conflict(_)
}

test "a Stream refuses a key that ties with the current one, so that can't be split" {
  (a, b) = each(ties())
  var stream = Stream.new(Shape.keyed_by(["id"]), ["id"])
  expect stream.push([a]) is none
  expect stream.push([b]) fails :out_of_order(2, _, _)
  expect stream.push([a]) is none
  expect stream.finish()?.key == [a]
}

fn refusal(edit folder: Folder, row: [Value]) -> Text? {
  folder.push(row) catch error { return "{error}" }
  none
}

fn stream_refusal(edit stream: Stream, row: [Value]) -> Text? {
  _ = stream.push(row) catch error { return "{error}" }
  none
}

test "a child's two keys get their kinds where they would read the same" {
  shape = Shape.keyed_by(["o"]).child("customer", Shape.keyed_by(["r", "c"]))
  var folder = Folder.new(shape, ["o", "r", "c"])
  folder.push([:int(1), :text("east"), :int(7)])
  expect refusal(edit folder, [:int(1), :text("east"), Value.of_float(7.0)])
    == `rows 1 and 2 give "customer" of parent [1] different keys: ["east", int 7] and ["east", float 7]`
  expect refusal(edit folder, [:int(1), :text("west"), decimal("7")])
    == `rows 1 and 3 give "customer" of parent [1] different keys: ["east", 7] and ["west", 7]`
  folder.push([:int(2), :text("YWI="), :int(7)])
  expect refusal(edit folder, [:int(2), :bytes([97, 98]), :int(7)])
    == `rows 4 and 5 give "customer" of parent [2] different keys: [text "YWI=", 7] and [bytes "YWI=", 7]`
}

test "so do those of two parents, but not a taken parent's own key" {
  var stream = Stream.new(Shape.keyed_by(["id"]), ["id"])
  _ = stream.push([:int(1)])
  expect stream_refusal(edit stream, [Value.of_float(1.0)])
    == "row 2 is out of order: parent [float 1] can't follow [int 1]"
  expect stream_refusal(edit stream, [decimal("1.0")])
    == "row 3 is out of order: parent [1.0] can't follow [1]"
  _ = stream.take_parent()
  expect stream_refusal(edit stream, [:int(1)])
    == "row 4 is out of order: parent [1] can't follow [1], which was already taken"
  expect stream_refusal(edit stream, [decimal("1")])
    == "row 5 is out of order: parent [decimal 1] can't follow [int 1]"
}
