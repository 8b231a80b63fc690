// Folds the repetitive rows of a database join into nested records.

pub module

import ./src/folder
import ./src/record
import ./src/row_error
import ./src/shape as shapes
import ./src/value

pub type Value = value.Value
pub type Float = value.Float
pub type Numeric = value.Numeric

pub type Shape = shapes.Shape
pub type ShapeError = shapes.ShapeError

pub type Record = record.Record
pub type RowError = row_error.RowError
pub type Conflict = row_error.Conflict
pub type Folder = folder.Folder

// Folds rows that may be in any order, and fails at the first that's refused. `columns` names the
// values of each row. To carry on past a bad row, or to avoid holding all the rows, use a Folder.
pub fn fold(shape: Shape, columns: [Str], rows: [List<Value>]) -> List<Record>
    fails ShapeError | RowError {
  var folding = Folder.new(shape, columns)
  for row in rows { folding.push(row) }
  folding.finish()
}
