// Values that a database calls equal, or that print alike, but that are different values here.

import rowfold { ChildConflict, Folder, RowError, Shape, Stream, Value }
import ./helpers { decimal }

// Each pair also ties in `ascending`.
fn ties() -> List<(Value, Value)> {
  [
    (Value.of_float(0.0), Value.of_float(-0.0)),
    (Value.of_float(-0.0), Value.of_float(0.0)),
    (decimal("1.0"), decimal("1.00")),
    (decimal("0"), decimal("-0")),
    (Value.int(1), Value.of_float(1.0)),
    (Value.int(1), decimal("1")),
    (Value.int(0), Value.of_float(-0.0)),
    (Value.of_float(-0.0), decimal("0")),
  ]
}

fn alike() -> List<(Value, Value)> {
  ties() + [
    (Value.text("a"), Value.bytes(['a'])),
    (Value.text("a"), Value.text("a ")),
    (Value.text(""), Value.null),
  ]
}

test "values that are only alike are two keys" {
  (a, b) = each(alike())

  // The child's key has a second column, so that a null in the first doesn't make it absent.
  shape = Shape.keyed_by(["parent"]).list("children", Shape.keyed_by(["child", "version"]))
  given: List<List<Value>> = [[:int(1), a, :int(1)], [:int(1), b, :int(1)], [:int(1), a, :int(1)]]
  parents = rowfold.fold(shape, ["parent", "child", "version"], given)
  expect parents[0].lists[0].map(child => child.key[0]) == [a, b]
}

test "values that are only alike disagree" {
  (a, b) = each(alike())
  shape = Shape.keyed_by(["id"]).field("x")
  expect rowfold.fold(shape, ["id", "x"], [[:int(1), a], [:int(1), b]]) fails RowError.conflict(_)
}

test "a Stream refuses a key that ties with the current one, so that can't be split" {
  (a, b) = each(ties())
  var stream = Stream.new(Shape.keyed_by(["id"]), ["id"])
  expect stream.push([a]) is none
  expect stream.push([b]) fails :out_of_order(2, _, _)
  expect stream.push([a]) is none
  expect stream.finish()?.key == [a]
}

fn folder_refusal(edit folder: Folder, row: [Value]) -> Text? {
  folder.push(row) catch error { return "{error}" }
  none
}

fn stream_refusal(edit stream: Stream, row: [Value]) -> Text? {
  _ = stream.push(row) catch error { return "{error}" }
  none
}

test "a child's two keys get their kinds where they would read the same" {
  shape = Shape.keyed_by(["o"]).child("customer", Shape.keyed_by(["r", "c"]))
  var folder = Folder.new(shape, ["o", "r", "c"])
  folder.push([:int(1), :text("east"), :int(7)])
  expect folder_refusal(edit folder, [:int(1), :text("east"), Value.of_float(7.0)])
    == `rows 1 and 2 give "customer" of parent [1] different keys: ["east", int 7] and ["east", float 7]`
  expect folder_refusal(edit folder, [:int(1), :text("west"), decimal("7")])
    == `rows 1 and 3 give "customer" of parent [1] different keys: ["east", 7] and ["west", 7]`
  folder.push([:int(2), :text("YWI="), :int(7)])
  expect folder_refusal(edit folder, [:int(2), :bytes([97, 98]), :int(7)])
    == `rows 4 and 5 give "customer" of parent [2] different keys: [text "YWI=", 7] and [bytes "YWI=", 7]`
}

test "two parents' keys get their kinds where they would read the same, but a taken key doesn't" {
  var stream = Stream.new(Shape.keyed_by(["id"]), ["id"])
  _ = stream.push([:int(1)])
  expect stream_refusal(edit stream, [Value.of_float(1.0)])
    == "row 2 is out of order: parent [float 1] can't follow [int 1]"
  expect stream_refusal(edit stream, [decimal("1.0")])
    == "row 3 is out of order: parent [1.0] can't follow [1]"
  _ = stream.take_parent()
  expect stream_refusal(edit stream, [:int(1)])
    == "row 4 is out of order: parent [1] can't follow [1], which was already taken"
  expect stream_refusal(edit stream, [decimal("1")])
    == "row 5 is out of order: parent [decimal 1] can't follow [int 1]"
}

// Values of every kind with the names of their kinds. Many print alike, or are a hair apart.
fn lookalikes(number: Int, bytes: [u8]) -> List<(Text, Value)> {
  float = F64(number)
  moment = Moment.from_ms(number % 500_000_000_000_000)
  var values: List<(Text, Value)> = [
    ("null", :null),
    ("bool", :bool(true)),
    ("int", :int(number)),
    ("decimal", decimal("{number}")),
    ("decimal", decimal("{number}.0")),
    ("bytes", :bytes(bytes)),
    ("time", :time(moment)),
    ("time", :time(moment + 1us)),
  ]

  next_float = F64.from_bits(float.bits() + 1)
  for each_float in [float, -float, next_float, F64.nan(), F64.infinity()] {
    value = Value.of_float(each_float)
    values.push(("float", value))
    if Value.of_decimal("{value}") is some(printed) { values.push(("decimal", printed)) }
  }

  values + values.map(((_, value)) => ("text", Value.text("{value}".trim_chars(`"`))))
}

// How the two messages that set keys side by side show `a` and `b`.
fn shown(a: List<Value>, b: List<Value>) -> (Text, Text) {
  conflict = ChildConflict { path: ["c"], keys: [], first_row: 1, first_key: a, row: 2, key: b }
  keys = "{conflict}".cut_text("different keys: ").1 else panic("it has no keys")
  (left, right) = keys.cut_text("] and [")
  sides = ("{left}]", "[{right else panic("it has only one key")}")
  expect "{RowError.out_of_order(2, a, b)}"
    == "row 2 is out of order: parent {sides.0} can't follow {sides.1}"
  sides
}

test "two different keys never read the same, and get kinds only if they would" (
  number: Int,
  bytes: List<u8>,
) {
  values = lookalikes(each(number, 0), bytes)
  for (a_kind, a) in values {
    for (b_kind, b) in values {
      if a == b { continue }
      (left, right) = shown([a, :null, b], [b, :null, a])
      expect left != right
      if "{a}" == "{b}" {
        expect left == "[{a_kind} {a}, null, {b_kind} {b}]"
        expect right == "[{b_kind} {b}, null, {a_kind} {a}]"
      } else {
        expect (left, right) == ("[{a}, null, {b}]", "[{b}, null, {a}]")
      }
    }
  }
}

test "long keys that differ only at their ends don't read the same" {
  (start, text) = (List.filled(2000, Value.int(1)), "a".repeat(100_000))
  (a, b) = each((Value.int(7), decimal("7")), (Value.text(text + "b"), Value.text(text + "c")))
  (left, right) = shown(start + [a], start + [b])
  expect left != right
}
