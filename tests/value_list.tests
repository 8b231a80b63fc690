// Lists of plain values.

import rowfold { Conflict, Folder, Record, Shape, Stream }
import ./helpers { json_of_each, order, outline, row, rows }

const columns: [Str] = ["o", "p", "cents", "tag"]

fn shape() -> Shape {
  order().value_list("paid", column: "cents", keyed_by: ["p"]).value_list("tags", column: "tag")
}

fn orders(lines: [Str]) -> List<Record> { rowfold.fold(shape(), columns, rows(lines)) }

test "a list of values has one for each key, and a key with two values is a conflict" {
  var folder = Folder.new(shape(), columns)
  for line in ["1 70 500 gift", "1 70 500 rush", "1 71 500 gift", "1 72 - rush", "2 - - -"] {
    folder.push(row(line))
  }

  expect folder.push(row("1 71 250 late")) fails :conflict(conflict)
    and "{conflict}" == `rows 3 and 6 disagree about "cents" of parent [1], paid [71]`
    and conflict == Conflict {
      path: ["paid"],
      keys: rows(["1", "71"]),
      field: "cents",
      first_row: 3,
      first_value: :int(500),
      row: 6,
      value: :int(250),
    }

  records = folder.finish()
  expect json_of_each(records)
    == [`{"id":1,"paid":[500,500,null],"tags":["gift","rush"]}`, `{"id":2,"paid":[],"tags":[]}`]
  expect records[0].value_list("paid") == row("500 500 -")
  expect records[1].value_list("paid") == row("")
}

test "an all-null key adds nothing to a list of values, but one that is partly null does" {
  expect json_of_each(orders(["1 - 500 -", "1 - 250 -"])) == [`{"id":1,"paid":[],"tags":[]}`]
  by_two = order().value_list("cents", keyed_by: ["p", "tag"])
  folded = rowfold.fold(by_two, columns, rows(["1 - 5 a", "1 7 5 -", "1 - 6 -", "1 - 5 a"]))
  expect json_of_each(folded) == [`{"id":1,"cents":[5,5]}`]
}

test "a Stream gives each parent its own values, in order of first appearance" {
  var stream = Stream.new(shape(), columns)
  for line in ["1 71 9 rush", "1 70 5 gift", "1 71 9 gift"] {
    expect stream.push(row(line)) is none
  }

  expect stream.push(row("2 70 6 gift"))?.json() == `{"id":1,"paid":[9,5],"tags":["rush","gift"]}`
  expect stream.finish()?.json() == `{"id":2,"paid":[6],"tags":["gift"]}`
}

test "a list of values isn't found as another kind, nor another kind as one" {
  mixed = shape().list("payments", Shape.keyed_by(["p"]).field("cents"))
  record = rowfold.fold(mixed, columns, rows(["1 70 500 gift"]))[0]
  expect record.list("paid") is none and record.field("paid") is none
  expect record.value_list(each("id", "payments", "cents", "other")) is none
  expect outline(try record.list("payments")) == "500"
}
