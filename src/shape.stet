// The nesting that a user asks for, and how it's matched to the columns of their rows.

part shape_spec

must only panic explicitly

// One level of the nesting: the columns that identify an object, the columns that fill it, and the
// slots for its children.
pub type Shape { key: List<Text>, fields: List<Field>, internal readonly slots: List<Slot> }

type Field { name: Text, column: Text }

// A named place in an object, for its children of one shape and kind.
internal data Slot { name: Text, kind: Kind, shape: Shape }

// Each kind of slot is named after the method of Shape that adds it. They're all folded alike, and
// the kind says how many children the slot may have, and how it's read.
pub table Kind   | is_single: Bool {
  list           | false
  value_list     | false
  child          | true
  required_child | true
}

// Starts a level whose objects are identified by these columns. A child's key only has to be unique
// under its parent. It can't have both columns of its own and those of a key above it.
pub fn Shape.keyed_by(columns: [Str]) -> Shape {
  claim result.key == columns and result.fields == [] and result.slots == []

  Shape { key: columns.map(column => Text(column)), fields: [], slots: [] }
}

// Adds a field, which is filled from the column of the same name unless `column` names another.
pub fn Shape.field(take self, name: Str, column: Str? = none) -> Shape {
  claim result.key == old @key and result.slots == old @slots
  claim result.fields == old @fields + [Field { name, column: column else name }]

  var shape = self
  shape.fields.push(Field { name, column: column else name })
  shape
}

// Adds a list of children.
pub fn Shape.list(take self, name: Str, take children: Shape) -> Shape {
  claim result.key == old @key and result.fields == old @fields
  claim result.slots == old @slots + [Slot { name, kind: :list, shape: old children }]

  var shape = self
  shape.slots.push(Slot { name, kind: :list, shape: children })
  shape
}

// Adds a single child, which is absent if its key columns are all null. All the rows of one object
// have to give it the same key.
pub fn Shape.child(take self, name: Str, take child: Shape) -> Shape {
  claim result.key == old @key and result.fields == old @fields
  claim result.slots == old @slots + [Slot { name, kind: :child, shape: old child }]

  var shape = self
  shape.slots.push(Slot { name, kind: :child, shape: child })
  shape
}

// Adds a single child that can't be absent. A row is refused if it has the object and not the
// child.
pub fn Shape.required_child(take self, name: Str, take child: Shape) -> Shape {
  claim result.key == old @key and result.fields == old @fields
  claim result.slots == old @slots + [Slot { name, kind: :required_child, shape: old child }]

  var shape = self
  shape.slots.push(Slot { name, kind: :required_child, shape: child })
  shape
}

// Adds a list of plain values, which is filled from the column of the same name unless `column`
// names another. It has one value for each key, and the key is that column unless `keyed_by` names
// others.
pub fn Shape.value_list(
  take self,
  name: Str,
  column: Str? = none,
  keyed_by: [Str]? = none,
) -> Shape {
  claim result.key == old @key and result.fields == old @fields
  claim result.slots.last() is some(added)
    and result.slots == old @slots + [added]
    and added.name == name
    and added.kind is :value_list
    and (if keyed_by is some(key) {
      added.shape.key == key
    } else {
      added.shape.key == [column else name]
    })
    and added.shape.fields == [Field { name: column else name, column: column else name }]
    and added.shape.slots == []

  source = column else name
  entries = if keyed_by is some(key) { Shape.keyed_by(key) } else { Shape.keyed_by([source]) }
  var shape = self
  shape.slots.push(Slot { name, kind: :value_list, shape: entries.field(source) })
  shape
}

// Why a shape can't be used. A path is the names of the children that lead to a level.
pub type ShapeError =
  | unknown_column(Text)
  | ambiguous_column(Text)
  | repeated_name(path: List<Text>, name: Text)
  | empty_key(path: List<Text>)
  | repeated_key_column(path: List<Text>, column: Text)

ShapeError is Shown {
  fn text(self) -> Text {
    match self {
      :unknown_column(column) => "the rows have no column named \"{column}\""
      :ambiguous_column(column) => "the rows have more than one column named \"{column}\""
      :repeated_name(path, name) => "{describe(path)} has two fields or children named \"{name}\""
      :empty_key(path) => "{describe(path)} has no key columns"
      :repeated_key_column(path, column) => "{describe(path)} repeats the key column \"{column}\" "
        + "of a level above it, so leave that out"
    }
  }
}

fn describe(path: [Text]) -> Text {
  if path.is_empty() { "the top level" } else { "the child \"{path.join(".")}\"" }
}

// What the fields and slots of a level are called. All of the level's records share one copy.
pub data Names { fields: List<Text>, slots: List<Label> }
pub data Label { name: Text, kind: Kind }

// The level above another, and which of its slots that other one fills.
pub data Parent { level: Size, slot: Size }

// A level of a shape, with each column's name replaced by its position in a row.
pub data Level {
  parent: Parent?,
  kind: Kind,
  key_columns: List<Size>,
  field_columns: List<Size>,
  names: Frozen<Names>,
  shape: ProofOnly<Shape>,
}

pub fn levels_of(shape: Shape, columns: [Str]) -> List<Level> fails ShapeError {
  claim succeeds == shape.fits(columns)
  claim if succeeds { is_layout(result, columns) and result[0].shape == shape }

  var levels = List<Level>()
  add_levels(edit levels, shape, :list, none, [], columns)

  // This has its own pass, so that any other fault in the whole shape is reported first.
  if first_mixed_key(shape, []) is some((path, column)) { fail :repeated_key_column(path, column) }
  levels
}

// A key that adds its own columns to some from a key above isn't all null where its own are, so a
// row with no such child would give a blank one. This returns the path to the first such key, and
// its first column that's in `above`, which has the key columns of the levels above this one.
fn first_mixed_key(shape: Shape, above: [Text]) -> (List<Text>, Text)? {
  claim (result is none) == shape.has_no_mixed_key(above)

  if shape.key.first_where(column => above.has(column)) is some(repeated)
      and shape.key.any(column => not above.has(column)) {
    return ([], repeated)
  }

  if shape.slots.is_empty() { return none }
  keys = above + shape.key
  for slot in shape.slots {
    (path, column) = first_mixed_key(slot.shape, keys) else continue
    return ([slot.name] + path, column)
  }

  none
}

fn add_levels(
  edit levels: List<Level>,
  shape: Shape,
  kind: Kind,
  parent: Parent?,
  path: [Text],
  columns: [Str],
) fails ShapeError {
  spec start = old levels.size

  proved require is_partial_layout(levels, columns)
  proved require if parent is some(above) {
    fills(levels, above, shape, kind) and not has_level_under(levels, above.level, above.slot)
  } else {
    levels.is_empty() and kind is :list
  }

  claim succeeds == shape.has_levels(columns)
  claim if succeeds {
    is_partial_layout(levels, columns)
      and levels.size > start
      and identical(levels[..start], old levels)
      and levels[start].parent == parent
      and levels[start].shape == shape
      and is_branch(levels, start)
  }

  if shape.key.is_empty() { fail :empty_key(path) }

  names = Names {
    fields: shape.fields.map(field => field.name),
    slots: shape.slots.map(slot => Label { name: slot.name, kind: slot.kind }),
  }

  if first_repeat(names.fields + shape.slots.map(slot => slot.name)) is some(name) {
    fail :repeated_name(path, name)
  }

  level = levels.size
  levels.push(Level {
    parent,
    kind,
    key_columns: shape.key.map(column => position_of(column, columns)),
    field_columns: shape.fields.map(field => position_of(field.column, columns)),
    names: Frozen.of(names),
    shape: proof_only(shape),
  })

  for at, slot in shape.slots {
    // Adding a slot's levels keeps the layout.
    invariant is_partial_layout(levels, columns) and levels.size > level

    // It leaves this level's own parent and shape alone.
    invariant levels[level].parent == parent and levels[level].shape == shape
    invariant every done in 0..at { has_level_under(levels, level, done) }
    invariant every below in level + 1..levels.size {
      has_its_slots(levels, below)
        and levels[below].parent is some(above)
        and (above.level > level or (above.level == level and above.slot < at))
    }

    add_levels(
      edit levels,
      slot.shape,
      slot.kind,
      Parent { level, slot: at },
      path + [slot.name],
      columns,
    )
  }
}

fn first_repeat(names: [Text]) -> Text? {
  claim (result is none) == has_no_repeats(names)

  var seen = Set<Text>()
  for at, name in names {
    invariant every other: Text { seen.has(other) == names[..at].has(other) }

    if seen.has(name) { return name }
    seen.add(name)
  }

  none
}

// A join often has several columns named "id". That's only refused if the shape uses one, since
// picking either could fill a child with its parent's values.
fn position_of(column: Str, columns: [Str]) -> Size fails ShapeError {
  claim succeeds == is_named_once(column, columns)
  claim if succeeds { result == column_number(column, columns) }

  position = columns.find(column) else fail :unknown_column(column)
  if columns[position + 1..].has(column) { fail :ambiguous_column(column) }
  position
}
