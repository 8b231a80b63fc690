// Taking a Stream's current parent, and going on with that Stream.

import rowfold { Conflict, RowError, Shape, Stream, Value }
import ./helpers { customer, item, not_descending, order, row }

const columns: [Str] = ["o", "i", "sku"]

fn shape() -> Shape { order().list("items", item()) }

test "a parent that was taken isn't returned again when the next one begins" {
  var stream = Stream.new(shape(), columns)
  expect stream.push(row("1 10 nut")) is none
  expect stream.push(row("1 11 bolt")) is none
  expect stream.take_parent()?.json() == `{"id":1,"items":[{"sku":"nut"},{"sku":"bolt"}]}`
  expect stream.push(row("2 12 cog")) is none
  expect stream.push(row("3 - -"))?.json() == `{"id":2,"items":[{"sku":"cog"}]}`
  expect stream.finish()?.json() == `{"id":3,"items":[]}`
}

test "there's nothing to take from a new stream, or twice running, or to finish with afterward" {
  var stream = Stream.new(shape(), columns)
  expect stream.take_parent() is none
  expect stream.push(row("1 10 nut")) is none
  expect stream.take_parent()?.json() == `{"id":1,"items":[{"sku":"nut"}]}`
  expect stream.take_parent() is none
  expect stream.finish() is none
}

test "row numbers go on from where they were after a parent is taken" {
  var stream = Stream.new(shape(), columns)
  expect stream.push(row("1 10 nut")) is none
  expect stream.push(row("1 10 bolt")) fails :conflict(Conflict { first_row: 1, row: 2, .. })
  expect stream.take_parent()?.json() == `{"id":1,"items":[{"sku":"nut"}]}`
  expect stream.push(row("2 10 cog")) is none
  expect stream.push(row("2 10 pin")) fails :conflict(Conflict { first_row: 3, row: 4, .. })
  expect stream.finish()?.json() == `{"id":2,"items":[{"sku":"cog"}]}`
}

test "parents can be taken from a descending stream" {
  var stream = Stream.new(shape(), columns, rowfold.descending)
  expect stream.push(row("9 10 nut")) is none
  expect stream.take_parent()?.json() == `{"id":9,"items":[{"sku":"nut"}]}`
  expect stream.push(row("5 11 bolt")) is none
  expect stream.push(row("5 12 cog")) is none
  expect stream.take_parent()?.json() == `{"id":5,"items":[{"sku":"bolt"},{"sku":"cog"}]}`
  expect stream.push(row("4 - -")) is none
  expect stream.finish()?.json() == `{"id":4,"items":[]}`
}

test "a taken parent has its children of every kind, and nothing from a refused row" {
  nested = order().required_child("customer", customer()).value_list("tags", column: "tag")

  var stream = Stream.new(nested, ["o", "c", "name", "tag"])
  expect stream.push(row("1 7 Ann gift")) is none
  expect stream.push(row("1 7 Ann rush")) is none
  expect stream.push(row("2 - - -")) fails :missing_child(3, ["customer"], [[:int(2)]])
  expect stream.take_parent()?.json() == `{"id":1,"customer":{"name":"Ann"},"tags":["gift","rush"]}`
  expect stream.push(row("3 8 Bo -")) is none
  expect stream.finish()?.json() == `{"id":3,"customer":{"name":"Bo"},"tags":[]}`
}

test "a row of a taken parent is refused, whether it's new, a repeat or a conflict" {
  var stream = match each(0..3) {
    0 => Stream.new(shape(), columns)
    1 => Stream.new(shape(), columns, rowfold.descending)
    else => Stream.new(shape(), columns, not_descending)
  }

  expect stream.push(row("1 10 nut")) is none
  expect stream.take_parent() is not none
  if each(false, true) { expect stream.take_parent() is none }
  expect stream.push(row(each("1 11 bolt", "1 10 nut", "1 10 bolt"))) fails RowError.out_of_order(
    2,
    [:int(1)],
    [:int(1)],
  )
  expect stream.finish() is none
}

test "a key has to be strictly after the taken one, however many rows are refused in between" {
  var stream = Stream.new(shape(), columns)
  expect stream.push(row("5 10 nut")) is none
  expect stream.take_parent() is not none
  expect stream.push(row("5")) fails :wrong_width(2, 3, 1)
  expect stream.push(row("- 10 nut")) fails :null_parent_key(3)
  expect stream.push(row("3 - -")) fails RowError.out_of_order(4, [:int(3)], [:int(5)])
  expect stream.push(row("4 - -")) fails RowError.out_of_order(5, [:int(4)], [:int(5)])
  expect stream.push([Value.of_float(5.0), :null, :null]) fails :out_of_order(6, _, _)
  expect stream.push(row("7 - -")) is none
  expect stream.push(row("6 - -")) fails RowError.out_of_order(8, [:int(6)], [:int(7)])
  expect stream.finish()?.json() == `{"id":7,"items":[]}`
}

test "the message for a row of a taken parent says that it was taken" {
  expect "{RowError.out_of_order(2, row("1"), row("1"))}"
    == "row 2 is out of order: parent [1] can't follow [1], which was already taken"
}
