// Folds a join that SQLite ran, and compares the result with SQLite's own nesting of the tables.

import json
import rowfold { Shape, Stream, Value }

const joined: [u8] = embed "sqlite/joined.jsonl"
const nested: [u8] = embed "sqlite/nested.jsonl"
const columns: [Str] = ["order", "customer", "item", "sku", "tag", "payment", "cents"]

fn shop() -> Shape {
  tags = Shape.keyed_by(["tag"]).field("tag")
  Shape.keyed_by(["order"])
    .field("id", column: "order")
    .field("customer")
    .list("items", Shape.keyed_by(["item"]).field("sku").list("tags", tags))
    .list("payments", Shape.keyed_by(["payment"]).field("cents"))
}

fn value_of(cell: json.Tree) -> Value {
  if cell.as_int() is some(number) { return :int(number) }
  if cell.as_text() is some(text) { :text(text) } else { :null }
}

fn joined_rows() -> List<List<Value>> {
  joined.utf8_lossy().lines().map(line => json.decode<List<json.Tree>>(line).map(value_of))
}

test "fold nests a real join as SQLite does" {
  lines = rowfold.fold(shop(), columns, joined_rows()).map(order => "{order.json()}\n")
  expect lines.join("") == nested.utf8_lossy()
}

test "a Stream nests a real join as SQLite does" {
  var stream = Stream.new(shop(), columns, rowfold.ascending), out = ""
  for row in joined_rows() {
    if stream.push(row) is some(order) { out.add("{order.json()}\n") }
  }

  out.add("{(try stream.finish()).json()}\n")
  expect out == nested.utf8_lossy()
}
