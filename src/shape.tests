import /tests/helpers { keyed }

test "each level knows its parent, and where its columns are" {
  shape = keyed("order")
    .field("id", column: "order")
    .list("items", Shape.keyed_by(["sku", "size"]).field("size").list("tags", keyed("tag")))
    .list("payments", keyed("payment"))

  levels = levels_of(shape, ["payment", "tag", "size", "sku", "order"])
  expect levels.map(level => level.key_columns) == [[4], [3, 2], [1], [0]]
  expect levels.map(level => level.field_columns) == [[4], [2], [], []]
  expect levels[0].names.fields == ["id"]
  expect levels[0].names.slots.map(label => label.name) == ["items", "payments"]
  expect levels[0].parent is none
  expect levels[1].parent == Parent { level: 0, slot: 0 }
  expect levels[2].parent == Parent { level: 1, slot: 0 }
  expect levels[3].parent == Parent { level: 0, slot: 1 }
}

test "a column that the rows don't have is refused" {
  expect levels_of(keyed("ID"), ["id"]) fails :unknown_column("ID")
  expect levels_of(keyed("id").field("name", column: "n"), ["id", "name"]) fails :unknown_column(
    "n"
  )
  expect levels_of(keyed("id").list("items", keyed("item")), ["id"]) fails :unknown_column("item")
}

test "two columns may share a name, unless the shape uses it" {
  expect levels_of(keyed("order"), ["id", "order", "id"]) succeeds
  expect levels_of(keyed("id"), ["id", "order", "id"]) fails :ambiguous_column("id")
}

test "a level can't use one name twice, but another level can use it again" {
  child = keyed("id").field("id")
  expect levels_of(child.field("id"), ["id"]) fails :repeated_name([], "id")
  expect levels_of(child.list("id", child), ["id"]) fails :repeated_name([], "id")
  expect levels_of(child.list("a", child).list("a", child), ["id"]) fails :repeated_name([], "a")
  expect levels_of(child.list("a", child.list("a", child)), ["id"]) succeeds
}

test "every level needs a key" {
  keyless = Shape.keyed_by([])
  expect levels_of(keyless, ["id"]) fails :empty_key([])
  nested = keyed("id").list("items", keyed("id").list("tags", keyless))
  expect levels_of(nested, ["id"]) fails :empty_key(["items", "tags"])
}

test "an error says what to mend" {
  expect "{ShapeError.unknown_column("n")}" == `the rows have no column named "n"`
  expect "{ShapeError.ambiguous_column("id")}" == `the rows have more than one column named "id"`
  expect "{ShapeError.repeated_name([], "a")}"
    == `the top level has two fields or children named "a"`
  expect "{ShapeError.empty_key(["items", "tags"])}" == `the child "items.tags" has no key columns`
}
