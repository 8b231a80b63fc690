// Shapes that are refused, and what their messages say.

import rowfold { Folder, Shape }

// The message that a shape is refused with, or none if it's accepted.
fn refusal(shape: Shape, columns: [Str]) -> Text? {
  _ = Folder.new(shape, columns) catch error { return "{error}" }
  none
}

fn keyed(column: Str) -> Shape { Shape.keyed_by([column]) }

test "a single child is called a child, and so is a list" {
  keyless = Shape.keyed_by([])
  expect refusal(keyed("o").child("customer", keyless), ["o"])
    == `the child "customer" has no key columns`
  expect refusal(keyed("o").list("items", keyed("i").list("tags", keyless)), ["o", "i"])
    == `the child "items.tags" has no key columns`
  expect refusal(keyed("o").field("o").child("o", keyed("c")), ["o", "c"])
    == `the top level has two fields or children named "o"`
}
