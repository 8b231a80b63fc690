// Shapes that are refused, what their messages say, and those like them that are accepted.

import rowfold { Folder, Shape, ShapeError, Stream }
import ./helpers { customer, item, json_of_each, keyed, order, row, rows }

// The message that a shape is refused with, or none if it's accepted.
fn shape_refusal(shape: Shape, columns: [Str]) -> Text? {
  _ = Folder.new(shape, columns) catch error { return "{error}" }
  none
}

test "a column that the rows don't have is refused" {
  expect Folder.new(keyed("ID"), ["id"]) fails :unknown_column("ID")
  named = keyed("id").field("name", column: "n")
  expect Folder.new(named, ["id", "name"]) fails :unknown_column("n")
  expect Folder.new(keyed("id").list("items", keyed("item")), ["id"]) fails :unknown_column("item")
}

test "two columns may share a name, unless the shape uses it" {
  expect Folder.new(keyed("order"), ["id", "order", "id"]) succeeds
  expect Folder.new(keyed("id"), ["id", "order", "id"]) fails :ambiguous_column("id")
}

test "a level can't use one name twice, but another level can use it again" {
  child = keyed("id").field("id")
  expect Folder.new(child.field("id"), ["id"]) fails :repeated_name([], "id")
  expect Folder.new(child.list("id", child), ["id"]) fails :repeated_name([], "id")
  expect Folder.new(child.list("a", child).list("a", child), ["id"]) fails :repeated_name([], "a")
  expect Folder.new(child.list("a", child.list("a", child)), ["id"]) succeeds
}

test "every level needs a key" {
  keyless = Shape.keyed_by([])
  expect Folder.new(keyless, ["id"]) fails :empty_key([])
  nested = keyed("id").list("items", keyed("id").list("tags", keyless))
  expect Folder.new(nested, ["id"]) fails :empty_key(["items", "tags"])
}

test "a ShapeError's message says what to mend" {
  expect "{ShapeError.unknown_column("n")}" == `the rows have no column named "n"`
  expect "{ShapeError.ambiguous_column("id")}" == `the rows have more than one column named "id"`
  expect "{ShapeError.repeated_name([], "a")}"
    == `the top level has two fields or children named "a"`
  expect "{ShapeError.empty_key(["items", "tags"])}" == `the child "items.tags" has no key columns`
}

test "a bad single child gets the errors that a list does" {
  columns: List<Str> = ["o", "c", "name", "i", "sku"]
  with_items = order().child("customer", customer()).list("items", item())
  expect Folder.new(order().child("id", customer()), columns) fails :repeated_name([], "id")
  expect Folder.new(with_items.child("items", item()), columns) fails :repeated_name([], "items")

  keyless = order().child("customer", Shape.keyed_by([]))
  expect Folder.new(keyless, columns) fails :empty_key(["customer"])

  with_age = order().child("customer", customer().field("age"))
  expect Folder.new(with_age, columns) fails :unknown_column("age")
}

test "a bad list of values gets the errors that any list does" {
  columns: List<Str> = ["o", "p", "cents", "tag"]
  expect Folder.new(order().value_list("labels", "label"), columns) fails :unknown_column("label")
  expect Folder.new(order().value_list("tag", keyed_by: ["q"]), columns) fails :unknown_column("q")
  expect Folder.new(order().value_list("tag"), ["o", "tag", "tag"]) fails :ambiguous_column("tag")
  expect Folder.new(order().value_list("tag", keyed_by: []), columns) fails :empty_key(["tag"])
  expect Folder.new(order().value_list("id", "tag"), columns) fails :repeated_name([], "id")

  with_tags = order().value_list("paid", "cents", keyed_by: ["p"]).value_list("tags", "tag")
  expect Folder.new(with_tags.list("tags", order()), columns) fails :repeated_name([], "tags")
}

test "a message about a shape calls a single child a child, and a list too" {
  keyless = Shape.keyed_by([])
  expect shape_refusal(keyed("o").child("customer", keyless), ["o"])
    == `the child "customer" has no key columns`
  expect shape_refusal(keyed("o").list("items", keyed("i").list("tags", keyless)), ["o", "i"])
    == `the child "items.tags" has no key columns`
  expect shape_refusal(keyed("o").field("o").child("o", keyed("c")), ["o", "c"])
    == `the top level has two fields or children named "o"`
}

type Kind = list | child | required_child

fn with_child(shape: Shape, kind: Kind, name: Str, child: Shape) -> Shape {
  match kind {
    :list => shape.list(name, child)
    :child => shape.child(name, child)
    :required_child => shape.required_child(name, child)
  }
}

test "a message about a shape is the same whatever the kinds of its children" {
  (outer, inner) = (each(Kind.all), each(Kind.all))
  (level, message) = each(
    (Shape.keyed_by([]), `the child "a" has no key columns`),
    (with_child(keyed("o"), inner, "b", Shape.keyed_by([])), `the child "a.b" has no key columns`),
    (keyed("o").value_list("b", "o", keyed_by: []), `the child "a.b" has no key columns`),
    (
      with_child(keyed("o").value_list("o"), inner, "o", keyed("o")),
      `the child "a" has two fields or children named "o"`,
    ),
  )

  expect shape_refusal(with_child(keyed("o"), outer, "a", level), ["o"]) == message
}

test "a level's faults come in the order key, names, key columns, fields and then children" {
  columns: List<Str> = ["o", "d", "d"]
  keyless = Shape.keyed_by([])
  expect shape_refusal(keyless.field("a", column: "x").field("a", column: "x"), columns)
    == "the top level has no key columns"
  expect shape_refusal(keyed("y").field("a", column: "x").field("a", column: "x"), columns)
    == `the top level has two fields or children named "a"`
  expect shape_refusal(keyed("d").field("a", column: "x").list("c", keyless), columns)
    == `the rows have more than one column named "d"`
  expect shape_refusal(keyed("o").field("a", column: "x").list("c", keyless), columns)
    == `the rows have no column named "x"`
  expect shape_refusal(keyed("o").field("a", column: "o").list("c", keyless), columns)
    == `the child "c" has no key columns`
}

const shop_columns: [Str] = ["shop", "o", "line", "sku", "c", "name"]

fn shop_order(item_key: [Str], customer_key: [Str]) -> Shape {
  Shape.keyed_by(["shop", "o"])
    .field("id", column: "o")
    .list("items", Shape.keyed_by(item_key).field("sku"))
    .required_child("customer", Shape.keyed_by(customer_key).field("name"))
}

test "a child's key can't have both its own columns and those of a key above it" {
  expect shape_refusal(shop_order(["o", "shop", "line"], ["shop", "c"]), shop_columns)
    == `the child "items" repeats the key column "o" of a level above it, so leave that out`
  expect shape_refusal(shop_order(["line"], ["shop", "c"]), shop_columns)
    == `the child "customer" repeats the key column "shop" of a level above it, so leave that out`
}

test "each way of folding refuses a key that repeats a column from above, even with no rows" {
  shape = shop_order(["o", "shop", "line"], ["shop", "c"])
  expect rowfold.fold(shape, shop_columns, []) fails ShapeError.repeated_key_column(["items"], "o")
  expect Folder.new(shape, shop_columns) fails :repeated_key_column(["items"], "o")
  expect Stream.new(shape, shop_columns) fails :repeated_key_column(["items"], "o")
}

test "with its key columns left out of its children's keys, an order gets no blank child" {
  var folder = Folder.new(shop_order(["line"], ["c"]), shop_columns)
  folder.push(row("5 1 1 nut 7 Ann"))
  expect folder.push(row("5 2 - - - -")) fails :missing_child(2, ["customer"], _)
  expect json_of_each(folder.finish())
    == [`{"id":1,"items":[{"sku":"nut"}],"customer":{"name":"Ann"}}`]
}

test "a key can't repeat a column from any level above, and any other fault is reported first" {
  columns: List<Str> = ["o", "i", "n", "tag"]
  shape = keyed("o").list("items", keyed("i").value_list("tags", "tag", keyed_by: ["n", "o"]))
  expect shape_refusal(shape, columns)
    == `the child "items.tags" repeats the key column "o" of a level above it, so leave that out`
  expect shape_refusal(shape.list("notes", keyed("x")), columns)
    == `the rows have no column named "x"`
}

test "a child may be keyed only from above, and siblings may share key columns" {
  shape = keyed("o")
    .child("ship", keyed("o").field("city"))
    .list("items", Shape.keyed_by(["w", "i"]).field("i"))
    .list("packs", Shape.keyed_by(["w", "p"]).field("p"))

  given = rows(["1 Oslo 3 10 20", "2 - - - -"])
  expect json_of_each(rowfold.fold(shape, ["o", "city", "w", "i", "p"], given)) == [
    `{"ship":{"city":"Oslo"},"items":[{"i":10}],"packs":[{"p":20}]}`,
    `{"ship":{"city":null},"items":[],"packs":[]}`,
  ]
}

test "a column that's only a field above may be in a child's key" {
  shape = keyed("o").field("shop").list("items", Shape.keyed_by(["shop", "line"]).field("sku"))
  expect json_of_each(rowfold.fold(shape, shop_columns, rows(["5 2 - - - -"])))
    == [`{"shop":5,"items":[{"sku":null}]}`]
}

test "a key column that siblings share gives a blank child where only one of them is there" {
  shape = keyed("o")
    .list("items", Shape.keyed_by(["w", "i"]).field("i"))
    .list("packs", Shape.keyed_by(["w", "p"]).field("p"))

  expect json_of_each(rowfold.fold(shape, ["o", "w", "i", "p"], rows(["1 3 - 20"])))
    == [`{"items":[{"i":null}],"packs":[{"p":20}]}`]
}
