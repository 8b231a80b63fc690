// The nesting that a user asks for, and how it's matched to the columns of their rows.

// One level of the nesting: the columns that identify an object, the columns that fill it, and the
// shapes of its child lists.
pub type Shape { key: List<Text>, fields: List<Field>, lists: List<ChildList> }

type Field { name: Text, column: Text }
type ChildList { name: Text, shape: Shape }

// Starts a level whose objects are identified by these columns. A child's key only has to be unique
// under its parent. Leave the parent's columns out of it, or it will never be all null.
pub fn Shape.keyed_by(columns: [Str]) -> Shape {
  Shape { key: columns.map(column => Text(column)), fields: [], lists: [] }
}

// Adds a field, which is filled from the column of the same name unless `column` names another.
pub fn Shape.field(take self, name: Str, column: Str? = none) -> Shape {
  var shape = self
  shape.fields.push(Field { name, column: column else name })
  shape
}

// Adds a list of children.
pub fn Shape.list(take self, name: Str, take children: Shape) -> Shape {
  var shape = self
  shape.lists.push(ChildList { name, shape: children })
  shape
}

// Why a shape can't be used. A path is the names of the lists that lead to a level.
pub type ShapeError =
  | unknown_column(Text)
  | ambiguous_column(Text)
  | repeated_name(path: List<Text>, name: Text)
  | empty_key(path: List<Text>)

ShapeError is Shown {
  fn text(self) -> Text {
    match self {
      :unknown_column(column) => "the rows have no column named \"{column}\""
      :ambiguous_column(column) => "the rows have more than one column named \"{column}\""
      :repeated_name(path, name) => "{describe(path)} has two fields or lists named \"{name}\""
      :empty_key(path) => "{describe(path)} has no key columns"
    }
  }
}

fn describe(path: [Text]) -> Text {
  if path.is_empty() { "the top level" } else { "the list \"{path.join(".")}\"" }
}

// What the fields and lists of a level are called. All of the level's records share one copy.
pub data Names { fields: List<Text>, lists: List<Text> }

// The level above another, and which of its lists that other one fills.
pub data Parent { level: Size, list: Size }

// A level of a shape, with each column's name replaced by its position in a row.
pub data Level {
  parent: Parent?,
  key_columns: List<Size>,
  field_columns: List<Size>,
  names: Frozen<Names>,
}

// The top level is first, and every other comes after its parent.
pub spec fn is_top_down(levels: [Level]) -> Bool {
  every index, level in levels {
    if level.parent is some(above) { above.level < index } else { index == 0 }
  }
}

pub fn levels_of(shape: Shape, columns: [Str]) -> List<Level> fails ShapeError {
  claim if succeeds { result.size > 0 and is_top_down(result) }

  var levels = List<Level>()
  add_levels(edit levels, shape, none, [], columns)
  levels
}

fn add_levels(edit levels: List<Level>, shape: Shape, parent: Parent?, path: [Text], columns: [Str])
    fails ShapeError {
  proved require is_top_down(levels)
  proved require if parent is some(above) { above.level < levels.size } else { levels.is_empty() }
  claim if succeeds { levels.size > old levels.size and is_top_down(levels) }

  if shape.key.is_empty() { fail :empty_key(path) }

  names = Names {
    fields: shape.fields.map(field => field.name),
    lists: shape.lists.map(list => list.name),
  }

  var seen = Set<Text>()
  for name in names.fields + names.lists {
    if seen.has(name) { fail :repeated_name(path, name) }
    seen.add(name)
  }

  level = levels.size
  levels.push(Level {
    parent,
    key_columns: shape.key.map(column => position_of(column, columns)),
    field_columns: shape.fields.map(field => position_of(field.column, columns)),
    names: Frozen.of(names),
  })

  for list, child in shape.lists {
    add_levels(edit levels, child.shape, Parent { level, list }, path + [child.name], columns)
  }
}

// A join often has several columns named "id". That's only refused if the shape uses one, since
// picking either could fill a child with its parent's values.
fn position_of(column: Str, columns: [Str]) -> Size fails ShapeError {
  position = columns.find(column) else fail :unknown_column(column)
  if columns[position + 1..].has(column) { fail :ambiguous_column(column) }
  position
}
