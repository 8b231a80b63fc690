import rowfold { Conflict, Folder, RowError, Shape, Value }
import ./helpers { order_columns, order_shape, outline, row, rows }

fn conflict_in(shape: Shape, columns: [Str], given: [List<Value>]) -> Conflict? {
  _ = rowfold.fold(shape, columns, given) catch RowError.conflict(conflict) { return conflict }
  none
}

fn order_conflict(lines: [Str]) -> Conflict? {
  conflict_in(order_shape(), order_columns, rows(lines))
}

test "rows that disagree about a parent are reported, however far apart they are" {
  conflict = try order_conflict([
    "2 bo - - - -", "1 ann - - - -", "1 ann - - - -", "2 bo - - - -", "1 cy - - - -",
  ])
  expect conflict == Conflict {
    path: [],
    keys: rows(["1"]),
    field: "customer",
    first_row: 2,
    first_value: :text("ann"),
    row: 5,
    value: :text("cy"),
  }

  expect "{conflict}" == `rows 2 and 5 disagree about "customer" of parent [1]`
}

test "a conflict in a grandchild gives the way to it" {
  tags = Shape.keyed_by(["tag", "language"]).field("tag").field("title", column: "text")
  items = Shape.keyed_by(["item"]).list("tags", tags)
  shape = Shape.keyed_by(["order"]).list("others", Shape.keyed_by(["item"])).list("items", items)
  given = rows(["1 10 new en New", "1 11 new en Fresh", "1 10 new en Fresh"])
  conflict = try conflict_in(shape, ["order", "item", "tag", "language", "text"], given)
  expect conflict.path == ["items", "tags"] and conflict.keys == rows(["1", "10", "new en"])
  expect "{RowError.conflict(conflict)}"
    == `rows 1 and 3 disagree about "title" of parent [1], items [10], tags ["new", "en"]`
}

test "null disagrees with a value, whichever comes first" {
  expect order_conflict(["1 ann 10 - - -", "1 ann 10 nut - -"])?.field == "sku"
  expect order_conflict(["1 ann 10 nut - -", "1 ann 10 - - -"])?.field == "sku"
}

test "of a row's several conflicts, the first in the shape is reported" {
  expect order_conflict(["1 ann 10 nut 70 5", "1 bo 10 cog 70 6"])?.field == "customer"
  expect order_conflict(["1 ann 10 nut 70 5", "1 ann 10 cog 70 6"])?.field == "sku"
}

test "a repeat agrees with itself, even if it holds NaN" {
  repeated: List<Value> = [:int(1), Value.of_float(F64.nan())]
  expect conflict_in(Shape.keyed_by(["id"]).field("x"), ["id", "x"], [repeated, repeated]) is none
}

test "a column that the shape doesn't use may differ" {
  expect conflict_in(Shape.keyed_by(["id"]), ["id", "x"], rows(["1 a", "1 b"])) is none
}

test "a row with a conflict adds none of its other children" {
  var folder = Folder.new(order_shape(), order_columns)
  folder.push(row("1 ann 10 nut 70 500"))
  expect folder.push(row("1 ann 11 bolt 70 999")) fails :conflict(_)
  folder.push(row("1 ann 12 cog 70 500"))
  expect outline(folder.finish()) == "1 ann [10 nut, 12 cog] [500]"
}
