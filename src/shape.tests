test "each level knows its parent, and where its columns are" {
  tags = Shape.keyed_by(["tag"])
  shape = Shape.keyed_by(["order"])
    .field("id", column: "order")
    .list("items", Shape.keyed_by(["sku", "size"]).field("size").list("tags", tags))
    .list("payments", Shape.keyed_by(["payment"]))

  levels = levels_of(shape, ["payment", "tag", "size", "sku", "order"])
  expect levels.map(level => level.key_columns) == [[4], [3, 2], [1], [0]]
  expect levels.map(level => level.field_columns) == [[4], [2], [], []]
  expect levels[0].names.fields == ["id"]
  expect levels[0].names.slots.map(label => label.name) == ["items", "payments"]
  expect levels[0].parent is none
  expect levels[1].parent == Parent { level: 0, slot: 0 }
  expect levels[2].parent == Parent { level: 1, slot: 0 }
  expect levels[3].parent == Parent { level: 0, slot: 1 }
}
