// Single children, which may be absent.

import json { Json }
import rowfold { ChildConflict, Conflict, Folder, Record, RowError, Shape, Stream, Value }
import ./helpers { customer, item, json_of_each, order, row, rows }

const columns: [Str] = ["o", "c", "name", "i", "sku"]

fn shape() -> Shape { order().child("customer", customer()).list("items", item()) }

fn orders(lines: [Str]) -> List<Record> { rowfold.fold(shape(), columns, rows(lines)) }

// The error for a row that gives order 1 another customer than row 1 did.
fn other_customer(number: Int, first_key: Str, key: Str) -> ChildConflict {
  ChildConflict {
    path: ["customer"],
    keys: rows(["1"]),
    first_row: 1,
    first_key: row(first_key),
    row: number,
    key: row(key),
  }
}

data Order is Json { id: Int, customer: Customer?, items: List<Item> }
data Customer { name: Text }
data Item { sku: Text }

test "a single child is an object, or null if it's absent" {
  folded = orders(["1 7 Ann 10 nut", "2 - - - -", "1 7 Ann 11 bolt"])
  expect json_of_each(folded) == [
    `{"id":1,"customer":{"name":"Ann"},"items":[{"sku":"nut"},{"sku":"bolt"}]}`,
    `{"id":2,"customer":null,"items":[]}`,
  ]

  expect json.decode<Order>(folded[0].json()).customer == Customer { name: "Ann" }
  expect json.decode<Order>(folded[1].json()) == Order { id: 2, customer: none, items: [] }
  expect folded[0].child("customer") is some(some(ann)) and ann.field("name") == Value.text("Ann")
  expect folded[1].child("customer") is some(none)
  expect folded[1].child(each("items", "id", "other")) is none
  expect folded[1].list("customer") is none and folded[1].value_list("customer") is none
}

test "a single child's other key is refused though its fields match, and another field conflicts" {
  var folder = Folder.new(shape(), columns)
  folder.push(row("1 7 Ann 10 nut"))
  expect folder.push(row("1 8 Ann 11 bolt")) fails :different_child(eight)
    and eight == other_customer(2, "7", "8")
  expect folder.push(row("1 - - 12 cog")) fails :different_child(absent)
    and absent == other_customer(3, "7", "-")
  expect folder.push(row("1 7 Bo 13 pin")) fails :conflict(conflict)
    and conflict == Conflict {
      path: ["customer"],
      keys: rows(["1", "7"]),
      field: "name",
      first_row: 1,
      first_value: :text("Ann"),
      row: 4,
      value: :text("Bo"),
    }

  folder.push(row("2 7 Bo - -"))
  expect json_of_each(folder.finish()) == [
    `{"id":1,"customer":{"name":"Ann"},"items":[{"sku":"nut"}]}`,
    `{"id":2,"customer":{"name":"Bo"},"items":[]}`,
  ]
}

test "an absent child stays absent, and that's reported before a later list's conflict" {
  expect orders(["1 - - 10 nut", "1 7 Ann 10 bolt"]) fails RowError.different_child(conflict)
    and conflict == other_customer(2, "-", "7")
    and "{RowError.different_child(conflict)}"
      == `rows 1 and 2 give "customer" of parent [1] different keys: [null] and [7]`
}

test "a list before a single child has its conflict reported first, and comes first in JSON" {
  items_first = Shape.keyed_by(["o"]).list("items", item()).child("customer", customer()).field("o")
  given = rows(["1 - - 10 nut", "1 7 Ann 10 bolt"])
  expect rowfold.fold(items_first, columns, given) fails RowError.conflict(Conflict {
    field: "sku",
    ..,
  })

  expect json_of_each(rowfold.fold(items_first, columns, given[..1]))
    == [`{"o":1,"items":[{"sku":"nut"}],"customer":null}`]
}

test "a partly null key is a single child, and differs from one that is all null" {
  by_two = order().child("customer", Shape.keyed_by(["c", "name"]))
  expect rowfold.fold(by_two, columns, rows([
    "1 - - - -", "1 - Ann - -",
  ])) fails RowError.different_child(conflict) and conflict == other_customer(2, "- -", "- Ann")
}

test "an absent child's fields and children are ignored" {
  nested = order().child("customer", customer().child("favorite", item()))
  folded = rowfold.fold(nested, columns, rows(["1 - Ann 10 nut", "1 - Bo 11 bolt"]))
  expect json_of_each(folded) == [`{"id":1,"customer":null}`]
}

test "a Stream settles each parent's child afresh" {
  var stream = Stream.new(shape(), columns)
  expect stream.push(row("1 7 Ann - -")) is none
  expect stream.push(row("2 - - - -"))?.json() == `{"id":1,"customer":{"name":"Ann"},"items":[]}`
  expect stream.push(row("2 7 Ann 10 nut")) fails :different_child(ChildConflict {
    first_row: 2,
    row: 3,
    ..,
  })

  expect stream.push(row("1 8 Bo - -")) fails :out_of_order(4, _, _)
  expect stream.push(row("3 8 Bo - -"))?.json() == `{"id":2,"customer":null,"items":[]}`
  expect stream.finish()?.json() == `{"id":3,"customer":{"name":"Bo"},"items":[]}`
}
