// Single children that can't be absent.

import rowfold { ChildConflict, Folder, Record, RowError, Shape, Stream }
import ./helpers { customer, item, json_of_each, order, row, rows }

const columns: [Str] = ["o", "c", "name", "i", "sku"]

fn shape() -> Shape {
  order().required_child("customer", customer()).list("items", item())
}

fn folded(nesting: Shape, lines: [Str]) -> List<Record> {
  rowfold.fold(nesting, columns, rows(lines))
}

test "a row that lacks a required child ends no parent, and is reported so even if out of order" {
  var stream = Stream.new(shape(), columns)
  expect stream.push(row("1 7 Ann 10 nut")) is none
  expect stream.push(row("2 - - 11 bolt")) fails :missing_child(2, ["customer"], [[:int(2)]])
  expect stream.push(row("1 7 Ann 12 cog")) is none
  expect stream.push(row("0 - - - -")) fails :missing_child(4, ["customer"], [[:int(0)]])
  expect stream.push(row("3 8 Bo - -"))?.json()
    == `{"id":1,"customer":{"name":"Ann"},"items":[{"sku":"nut"},{"sku":"cog"}]}`
  expect stream.finish()?.json() == `{"id":3,"customer":{"name":"Bo"},"items":[]}`
}

test "a required child may be deep, have children, and is only needed where its object is" {
  product = Shape.keyed_by(["p"]).field("name").value_list("tags", column: "tag")
  nested = order().list("items", Shape.keyed_by(["i"]).required_child("product", product))
  var folder = Folder.new(nested, ["o", "i", "p", "name", "tag"])
  for line in ["1 10 5 nut m4", "1 11 5 nut m4", "1 10 5 nut steel", "2 - - - -"] {
    folder.push(row(line))
  }

  expect folder.push(row("1 10 6 bolt -")) fails :different_child(conflict)
    and "{conflict}"
      == `rows 1 and 5 give "product" of parent [1], items [10] different keys: [5] and [6]`
    and conflict == ChildConflict {
      path: ["items", "product"],
      keys: rows(["1", "10"]),
      first_row: 1,
      first_key: row("5"),
      row: 5,
      key: row("6"),
    }

  expect folder.push(row("3 12 - - -")) fails :missing_child(
    6,
    ["items", "product"],
    [[:int(3)], [:int(12)]],
  )
  expect json_of_each(folder.finish()) == [
    `{"id":1,"items":[{"product":{"name":"nut","tags":["m4","steel"]}},{"product":{"name":"nut","tags":["m4"]}}]}`,
    `{"id":2,"items":[]}`,
  ]
}

test "nothing is required under an absent object, however far above that is" {
  nested = order()
    .child("customer", customer()
      .list("items", item().required_child("sku_of", Shape.keyed_by(["sku"]))))
  expect json_of_each(folded(nested, ["1 - - 10 -"])) == [`{"id":1,"customer":null}`]
  expect folded(nested, ["1 7 - 10 -"]) fails RowError.missing_child(
    1,
    ["customer", "items", "sku_of"],
    _,
  )
}

test "a missing child comes after the width and the top-level key, and before a disagreement" {
  expect folded(shape(), ["1 - - -"]) fails RowError.wrong_width(1, 5, 4)
  expect folded(shape(), ["- - - - -"]) fails RowError.null_parent_key(1)
  items_first = order().list("items", item()).required_child("customer", customer())
  expect folded(items_first, ["1 7 Ann 10 nut", "1 - - 10 bolt"]) fails RowError.missing_child(
    2,
    ["customer"],
    _,
  )
}

test "of two missing children, the one in or below the earlier child is reported" {
  items = item().required_child("product", Shape.keyed_by(["sku"]))
  items_first = order().list("items", items).required_child("customer", customer())
  expect folded(items_first, ["1 - - 10 -"]) fails RowError.missing_child(
    1,
    ["items", "product"],
    _,
  )
  items_last = order().required_child("customer", customer()).list("items", items)
  expect folded(items_last, ["1 - - 10 -"]) fails RowError.missing_child(1, ["customer"], _)
}

test "the message for a missing child gives the way to it" {
  expect "{RowError.missing_child(6, ["items", "product"], rows(["3", "12"]))}"
    == `row 6 lacks the required "product" of parent [3], items [12]`
}

test "a required child that's keyed by part of its parent's key is missing where that is null" {
  store = Shape.keyed_by(["shop"]).field("name")
  by_shop = Shape.keyed_by(["shop", "o"]).field("o").required_child("store", store)
  var folder = Folder.new(by_shop, ["shop", "o", "name"])
  folder.push(row("5 1 North"))
  expect folder.push(row("- 2 North")) fails lacking
    and "{lacking}" == `row 2 lacks the required "store" of parent [null, 2]`
  folder.push(row("5 - South"))
  expect folder.push(row("5 1 South")) fails conflict
    and "{conflict}" == `rows 1 and 4 disagree about "name" of parent [5, 1], store [5]`
  expect json_of_each(folder.finish())
    == [`{"o":1,"store":{"name":"North"}}`, `{"o":null,"store":{"name":"South"}}`]
}
