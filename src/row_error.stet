// Why a row was refused.

// Rows are numbered from 1, and those that were refused are counted too.
pub type RowError = wrong_width(row: Int, expected: Size, found: Size) | null_parent_key(row: Int)

RowError is Shown {
  fn text(self) -> Text {
    match self {
      :wrong_width(row, expected, found) =>
        "row {row} has {found.with_noun("value", "values")}, and should have {expected}"
      :null_parent_key(row) => "row {row} has no parent, since its key columns are all null"
    }
  }
}
