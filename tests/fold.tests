import rowfold { Folder, Record, RowError, Shape, Value }
import ./helpers { order_columns, order_shape, outline, row, rows }

fn orders(lines: [Str]) -> List<Record> { rowfold.fold(order_shape(), order_columns, rows(lines)) }

test "three items and two payments come back from their six rows" {
  folded = orders([
    "1 ann 10 nut    70 500",
    "1 ann 10 nut    71 250",
    "1 ann 11 bolt   70 500",
    "1 ann 11 bolt   71 250",
    "1 ann 12 washer 70 500",
    "1 ann 12 washer 71 250",
  ])

  expect outline(folded) == "1 ann [10 nut, 11 bolt, 12 washer] [500, 250]"
}

test "no rows give no records" { expect orders([]).is_empty() }

test "parents and children are in the order of their first rows" {
  folded = orders(["2 bo 12 cog - -", "1 ann 11 bolt - -", "2 bo 10 nut - -", "2 bo 12 cog - -"])
  expect outline(folded) == "2 bo [12 cog, 10 nut] [], 1 ann [11 bolt] []"
}

test "children that look alike are told apart by their keys" {
  expect outline(orders(["1 ann - - 70 500", "1 ann - - 71 500"])) == "1 ann [] [500, 500]"
}

test "one key under two parents is two children" {
  folded = orders(["1 ann 1 nut - -", "2 bo 1 bolt - -"])
  expect outline(folded) == "1 ann [1 nut] [], 2 bo [1 bolt] []"
}

test "a child with a null key creates nothing, whatever its other columns hold" {
  expect outline(orders(["1 ann - - - -"])) == "1 ann [] []"
  expect outline(orders(["1 ann - nut - 0", "1 ann - bolt - 5"])) == "1 ann [] []"
}

test "a child whose fields are all null is still there" {
  expect outline(orders(["1 - - - 70 -"])) == "1 - [] [-]"
}

test "a key that is only partly null identifies a child" {
  stock = Shape.keyed_by(["color", "size"]).field("color").field("size")
  shape = Shape.keyed_by(["shirt"]).list("stock", stock)
  given = rows(["1 red -", "1 - red", "1 - -", "1 red -", "1 red 9"])
  expect outline(rowfold.fold(shape, ["shirt", "color", "size"], given)) == "[red -, - red, red 9]"
}

test "keys of different kinds are different, and so are keys that would read the same if joined" {
  given: List<List<Value>> = [
    [:int(1), :text("")],
    [:text("1"), :text("")],
    [:text(""), :text("1")],
    [:text("1"), :null],
  ]

  expect rowfold.fold(Shape.keyed_by(["a", "b"]), ["a", "b"], given).size == 4
}

fn three_levels(lines: [Str]) -> Text {
  items = Shape.keyed_by(["item"]).field("item").list("tags", Shape.keyed_by(["tag"]).field("tag"))
  shape = Shape.keyed_by(["order"]).field("order").list("items", items)
  outline(rowfold.fold(shape, ["order", "item", "tag"], rows(lines)))
}

test "a grandchild goes under its own parent" {
  folded = three_levels(["1 10 new", "2 10 old", "1 11 new", "1 10 red", "1 12 -", "1 10 new"])
  expect folded == "1 [10 [new, red], 11 [new], 12 []], 2 [10 [old]]"
}

test "an absent child has no children" {
  expect three_levels(["1 10 new", "1 - red"]) == "1 [10 [new]]"
}

test "a record's fields and lists are found by name" {
  order = orders(["1 - 10 nut - -"])[0]
  expect order.key == row("1")
  expect order.field("id") == Value.int(1) and order.field("customer") == Value.null
  expect outline(try order.list("items")) == "10 nut" and (try order.list("payments")).is_empty()
  expect order.field("items") is none and order.list("id") is none
}

test "a row with no parent, or of the wrong width, is refused" {
  expect orders(["1 ann - - - -", "- - 10 nut - -"]) fails RowError.null_parent_key(2)
  expect orders(["1 ann - - -"]) fails RowError.wrong_width(1, 6, 5)
  expect orders(["1 ann - - - - -"]) fails RowError.wrong_width(1, 6, 7)
  expect "{RowError.wrong_width(3, 6, 1)}" == "row 3 has 1 value, and should have 6"
  expect "{RowError.null_parent_key(2)}"
    == "row 2 has no parent, since its key columns are all null"
}

test "fold reports the first bad row, whatever is wrong with the later ones" {
  expect orders([
    "1 ann - - - -", "- - - - - -", "1 bo - - - -", "1",
  ]) fails RowError.null_parent_key(2)
  expect orders(["1 ann - - - -", "1 bo - - - -", "- - - - - -"]) fails RowError.conflict(_)
}

test "a Folder goes on after a refused row, and counts it" {
  var folder = Folder.new(order_shape(), order_columns)
  expect folder.push([]) fails :wrong_width(1, 6, 0)
  folder.push(row("1 ann - - - -"))
  expect folder.push(row("- - 10 nut - -")) fails :null_parent_key(3)
  expect outline(folder.finish()) == "1 ann [] []"
}
