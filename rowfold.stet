// Folds the repetitive rows of a database join into nested records.

pub module

import ./src/folder
import ./src/record
import ./src/row_error
import ./src/rules
import ./src/shape as shapes
import ./src/stream
import ./src/value

pub type Value = value.Value
pub type Float = value.Float
pub type Numeric = value.Numeric

pub type Shape = shapes.Shape
pub type ShapeError = shapes.ShapeError

pub type Record = record.Record
pub type RowError = row_error.RowError
pub type Conflict = row_error.Conflict
pub type ChildConflict = row_error.ChildConflict
pub type Folder = folder.Folder
pub type Stream = stream.Stream

// Folds rows that may be in any order, and fails at the first that's refused. `columns` names the
// values of each row. To carry on past a bad row, or to avoid holding all the rows, use a Folder.
pub fn fold(shape: Shape, columns: [Str], rows: [List<Value>]) -> List<Record>
    fails ShapeError | RowError {
  claim succeeds
    == (shape.fits(columns)
      and every at, row in rows { rules.may_follow(shape, columns, rows[..at], row) })
  claim if succeeds { rules.is_fold(shape, columns, rows, result) }
  claim if succeeds { rules.have_single_children(shape, columns, rows, result) }

  var folding = Folder.new(shape, columns)
  for done, row in rows {
    invariant folding.shape == shape and folding.columns == columns and folding.rows == rows[..done]

    folding.push(row)
  }

  folding.finish()
}

// Whether key `a` is strictly before key `b` in `order by k1, k2, …`, with nulls last and text in
// the order of its bytes. It's what a Stream expects, unless it's given another order.
pub fn ascending(a: [Value], b: [Value]) -> Bool {
  claim result == value.key_sorts_before(a, b)

  value.ascending(a, b)
}

// The reverse of `ascending`, as in `order by k1 desc, k2 desc, …`, with nulls first.
pub fn descending(a: [Value], b: [Value]) -> Bool {
  claim result == value.key_sorts_before(b, a)

  value.ascending(b, a)
}
