// Why a row was refused.

import ./value { Value }

// Rows are numbered from 1, and those that were refused are counted too.
pub type RowError =
  | wrong_width(row: Int, expected: Size, found: Size)
  | null_parent_key(row: Int)
  | conflict(Conflict)
  | out_of_order(row: Int, key: List<Value>, previous: List<Value>)

// Two rows give different values for one field of the same object. `path` names the lists that lead
// to the object, and `keys` has the top-level parent's key and then one for each of those lists.
pub data Conflict {
  path: List<Text>,
  keys: List<List<Value>>,
  field: Text,
  first_row: Int,
  first_value: Value,
  row: Int,
  value: Value,
}

RowError is Shown {
  fn text(self) -> Text {
    match self {
      :wrong_width(row, expected, found) =>
        "row {row} has {found.with_noun("value", "values")}, and should have {expected}"
      :null_parent_key(row) => "row {row} has no parent, since its key columns are all null"
      :conflict(conflict) => conflict.text()
      :out_of_order(row, key, previous) =>
        "row {row} is out of order: parent {key} can't follow {previous}"
    }
  }
}

// The two values are left out, since a field may hold what a log mustn't.
Conflict is Shown {
  fn text(self) -> Text {
    var object = "parent"
    for depth, key in @keys {
      if depth > 0 { object.add(", {@path[depth - 1]}") }
      object.add(" {key}")
    }

    "rows {@first_row} and {@row} disagree about \"{@field}\" of {object}"
  }
}
