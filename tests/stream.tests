import rowfold { RowError, Shape, Stream, Value }
import ./helpers { order_columns, order_shape, outline, row }

// Returns the outline of the parent that this row completes, or "" if there is none.
fn push_for_outline(edit stream: Stream, line: Str) -> Text {
  outline([stream.push(row(line)) else return ""])
}

fn finish_for_outline(take stream: Stream) -> Text { outline([stream.finish() else return ""]) }

test "a parent is handed back as soon as the next one begins" {
  var stream = Stream.new(order_shape(), order_columns)
  expect push_for_outline(edit stream, "9 ann 11 bolt 70 500") == ""
  expect push_for_outline(edit stream, "9 ann 10 nut 70 500") == ""
  expect push_for_outline(edit stream, "10 bo 10 cog - -") == "9 ann [11 bolt, 10 nut] [500]"
  expect push_for_outline(edit stream, "11 cy - - - -") == "10 bo [10 cog] []"
  expect finish_for_outline(stream) == "11 cy [] []"
}

test "a stream with no rows has no parent" {
  expect Stream.new(order_shape(), order_columns).finish() is none
}

test "a parent that is out of order is refused, whether or not it has been seen" {
  var stream = Stream.new(order_shape(), order_columns)
  _ = push_for_outline(edit stream, "1 ann - - - -")
  _ = push_for_outline(edit stream, "3 cy - - - -")
  expect push_for_outline(edit stream, "1 ann 10 nut - -") fails :out_of_order(
    3,
    [:int(1)],
    [:int(3)],
  )
  expect push_for_outline(edit stream, "2 bo - - - -") fails :out_of_order(4, [:int(2)], [:int(3)])
  expect finish_for_outline(stream) == "3 cy [] []"
  expect "{RowError.out_of_order(4, row("2"), row("3"))}"
    == "row 4 is out of order: parent [2] can't follow [3]"
}

test "one stray high key makes a stream refuse the rows after it, until they reach that key" {
  shape = Shape.keyed_by(["o"]).field("o").value_list("items", column: "i")
  var stream = Stream.new(shape, ["o", "i"])
  expect stream.push(row("1 10")) is none
  expect stream.push(row("99 5"))?.json() == `{"o":1,"items":[10]}`
  expect stream.push(row("1 11")) fails :out_of_order(3, _, _)
  expect stream.push(row("2 12")) fails error
    and "{error}" == "row 4 is out of order: parent [2] can't follow [99]"
  expect stream.push(row("99 6")) is none
  expect stream.push(row("100 13"))?.json() == `{"o":99,"items":[5,6]}`
  expect stream.finish()?.json() == `{"o":100,"items":[13]}`
}

test "a refused row doesn't end the parent, and rows are numbered across parents" {
  var stream = Stream.new(order_shape(), order_columns)
  _ = push_for_outline(edit stream, "1 ann - - - -")
  _ = push_for_outline(edit stream, "2 bo - - - -")
  expect push_for_outline(edit stream, "3 cy") fails :wrong_width(3, 6, 2)
  expect push_for_outline(edit stream, "- - 10 nut - -") fails :null_parent_key(4)
  expect push_for_outline(edit stream, "2 cy 10 nut - -") fails :conflict(rowfold.Conflict {
    first_row: 2,
    row: 5,
    ..,
  })

  expect push_for_outline(edit stream, "2 bo 11 cog - -") == ""
  expect finish_for_outline(stream) == "2 bo [11 cog] []"
}

test "a stream can be descending, with nulls first" {
  var stream =
    Stream.new(Shape.keyed_by(["a", "b"]).field("a").field("b"), ["a", "b"], rowfold.descending)
  expect push_for_outline(edit stream, "- 1") == ""
  expect push_for_outline(edit stream, "2 0") == "- 1"
  expect push_for_outline(edit stream, "1 9") == "2 0"
  expect push_for_outline(edit stream, "1 9") == ""
  expect push_for_outline(edit stream, "1 10") fails :out_of_order(5, _, _)
}

// SQLite stores a whole number in a `decimal(3, 1)` column as an integer, and any other as a real.
// These are the rows that it gives for `select size from shoes order by size`.
test "a stream takes a sorted column that holds both ints and floats" {
  sizes: List<Value> = [:int(8), Value.of_float(8.5), :int(9), Value.of_float(9.5), :int(10)]
  var stream = Stream.new(Shape.keyed_by(["size"]), ["size"]), keys = List<Value>()
  for size in sizes {
    if stream.push([size]) is some(shoe) { keys.push(shoe.key[0]) }
  }

  keys.push((try stream.finish()).key[0])
  expect keys == sizes
}

test "a float that is smaller than the int before it is out of order" {
  var stream = Stream.new(Shape.keyed_by(["size"]), ["size"])
  _ = stream.push([:int(9)])
  expect stream.push([Value.of_float(8.5)]) fails :out_of_order(2, _, _)
}
