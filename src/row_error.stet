// Why a row was refused.

import ./value { Value }

// Rows are numbered from 1, and those that were refused are counted too.
pub type RowError =
  | wrong_width(row: Int, expected: Size, found: Size)
  | null_parent_key(row: Int)
  // `path` names the children that lead to the required one, and `keys` has those of the objects
  // above it, starting at the top level.
  | missing_child(row: Int, path: List<Text>, keys: List<List<Value>>)
  | conflict(Conflict)
  | different_child(ChildConflict)
  // The two keys are the same only if that parent was taken from the Stream.
  | out_of_order(row: Int, key: List<Value>, previous: List<Value>)

// Two rows give different values for one field of the same object. `path` names the children that
// lead to the object, and `keys` has the top-level parent's key and then one for each of those.
pub data Conflict {
  path: List<Text>,
  keys: List<List<Value>>,
  field: Text,
  first_row: Int,
  first_value: Value,
  row: Int,
  value: Value,
}

// Two rows of one object give different keys to its single child. `path` names the children that
// lead to that child, and `keys` has those of the objects above it, starting at the top level.
// `first_row` is the object's first, and one of the child's two keys may be all null.
pub data ChildConflict {
  path: List<Text>,
  keys: List<List<Value>>,
  first_row: Int,
  first_key: List<Value>,
  row: Int,
  key: List<Value>,
}

RowError is Shown {
  fn text(self) -> Text {
    match self {
      :wrong_width(row, expected, found) =>
        "row {row} has {found.with_noun("value", "values")}, and should have {expected}"
      :null_parent_key(row) => "row {row} has no parent, since its key columns are all null"
      :missing_child(row, path, keys) => "row {row} lacks the required {describe_child(path, keys)}"
      :conflict(conflict) => conflict.text()
      :different_child(conflict) => conflict.text()
      :out_of_order(row, key, previous) => {
        reason = if key == previous { ", which was already taken" } else { "" }
        (refused, current) = side_by_side(key, previous)
        "row {row} is out of order: parent {refused} can't follow {current}{reason}"
      }
    }
  }
}

// The two values are left out, since a field may hold what a log mustn't.
Conflict is Shown {
  fn text(self) -> Text {
    "rows {@first_row} and {@row} disagree about \"{@field}\" of {describe(@path, @keys)}"
  }
}

ChildConflict is Shown {
  fn text(self) -> Text {
    child = describe_child(@path, @keys)
    (first_key, key) = side_by_side(@first_key, @key)
    "rows {@first_row} and {@row} give {child} different keys: {first_key} and {key}"
  }
}

// Writes two keys for one message. If they would read the same, as the int 7 and the float 7.0 do,
// each value that differs gets its kind. That's enough, since no two of one kind print alike.
fn side_by_side(a: [Value], b: [Value]) -> (Text, Text) {
  (left, right) = ("{a}", "{b}")
  if left == right { (with_kinds(a, b), with_kinds(b, a)) } else { (left, right) }
}

fn with_kinds(key: [Value], other: [Value]) -> Text {
  var values = List<Text>()
  for column, value in key {
    values.push(if value == other[column] { "{value}" } else { "{kind_of(value)} {value}" })
  }

  "[{values.join(", ")}]"
}

table kind_of(value: Value) -> Str {
  :null       => "null"
  :bool(_)    => "bool"
  :int(_)     => "int"
  :float(_)   => "float"
  :decimal(_) => "decimal"
  :text(_)    => "text"
  :bytes(_)   => "bytes"
  :time(_)    => "time"
}

fn describe(path: [Text], keys: [List<Value>]) -> Text {
  var object = "parent"
  for depth, key in keys {
    if depth > 0 { object.add(", {path[depth - 1]}") }
    object.add(" {key}")
  }

  object
}

fn describe_child(path: [Text], keys: [List<Value>]) -> Text {
  "\"{path[path.size - 1]}\" of {describe(path, keys)}"
}
