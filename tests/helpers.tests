// Short ways to write values, rows, records and shapes in tests.

import rowfold { Record, Shape, Value }

pub fn decimal(digits: Str) -> Value {
  Value.of_decimal(digits) else panic("\"{digits}\" is refused")
}

// Reads a row such as "1 ann -", in which "-" is null.
pub fn row(line: Str) -> List<Value> {
  line.words().map(word => {
    if word == "-" { return Value.null }
    if word.to_int() is some(number) { :int(number) } else { :text(word) }
  })
}

pub fn rows(lines: [Str]) -> List<List<Value>> { lines.map(row) }

// Writes records as "1 ann [10 nut, 11 bolt] [], 2 bo [] []": the fields and then the lists of
// each.
pub fn outline(records: [Record]) -> Text {
  records
    .map(record => {
      (record.values.map(word) + record.lists.map(list => "[{outline(list)}]")).join(" ")
    })
    .join(", ")
}

fn word(value: Value) -> Text {
  match value {
    :null => "-"
    :int(number) => "{number}"
    :text(text) => text
    else => panic("the tests' rows have no other kinds")
  }
}

pub fn json_of_each(records: [Record]) -> List<Text> { records.map(record => record.json()) }

pub fn keyed(column: Str) -> Shape { Shape.keyed_by([column]) }

// Levels with no children, for a test to nest as it needs.
pub fn order() -> Shape { keyed("o").field("id", column: "o") }
pub fn customer() -> Shape { keyed("c").field("name") }
pub fn item() -> Shape { keyed("i").field("sku") }

pub const order_columns: [Str] = ["order", "customer", "item", "sku", "payment", "cents"]

// A whole order, with its items and payments, for rows that have `order_columns`.
pub fn order_shape() -> Shape {
  Shape.keyed_by(["order"])
    .field("id", column: "order")
    .field("customer")
    .list("items", Shape.keyed_by(["item"]).field("id", column: "item").field("sku"))
    .list("payments", Shape.keyed_by(["payment"]).field("cents"))
}

// `ascending`, but written like `<=`.
pub fn not_descending(a: [Value], b: [Value]) -> Bool { not rowfold.descending(a, b) }
