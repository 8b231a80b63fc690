// Shapes that are refused, and what their messages say.

import rowfold { Folder, Shape }

// The message that a shape is refused with, or none if it's accepted.
fn refusal(shape: Shape, columns: [Str]) -> Text? {
  _ = Folder.new(shape, columns) catch error { return "{error}" }
  none
}

fn keyed(column: Str) -> Shape { Shape.keyed_by([column]) }

test "a single child is called a child, and so is a list" {
  keyless = Shape.keyed_by([])
  expect refusal(keyed("o").child("customer", keyless), ["o"])
    == `the child "customer" has no key columns`
  expect refusal(keyed("o").list("items", keyed("i").list("tags", keyless)), ["o", "i"])
    == `the child "items.tags" has no key columns`
  expect refusal(keyed("o").field("o").child("o", keyed("c")), ["o", "c"])
    == `the top level has two fields or children named "o"`
}

type Kind = list | child | required_child

fn with_child(shape: Shape, kind: Kind, name: Str, child: Shape) -> Shape {
  match kind {
    :list => shape.list(name, child)
    :child => shape.child(name, child)
    :required_child => shape.required_child(name, child)
  }
}

test "a message about a shape is the same whatever the kinds of its children" {
  (outer, inner) = (each(Kind.all), each(Kind.all))
  (level, message) = each(
    (Shape.keyed_by([]), `the child "a" has no key columns`),
    (with_child(keyed("o"), inner, "b", Shape.keyed_by([])), `the child "a.b" has no key columns`),
    (keyed("o").value_list("b", "o", keyed_by: []), `the child "a.b" has no key columns`),
    (
      with_child(keyed("o").value_list("o"), inner, "o", keyed("o")),
      `the child "a" has two fields or children named "o"`,
    ),
  )

  expect refusal(with_child(keyed("o"), outer, "a", level), ["o"]) == message
}
