// Folds rows that are sorted by parent, and holds only one parent at a time.

import ./folder { Folder }
import ./record { Record }
import ./row_error { RowError }
import ./shape { Shape, ShapeError }
import ./value { Value, ascending }

// Takes rows that are sorted by the top-level key, and hands each parent back once it's complete.
// The rows of one parent may be in any order.
pub unique type Stream { folder: Folder, comes_before: fn([Value], [Value]) -> Bool }
  claim @folder.parent_keys().size <= 1

// `columns` names the values of each row, in order. `comes_before` says whether one parent's key
// is strictly before another's, and has to match the query's `order by`.
pub fn Stream.new(
  shape: Shape,
  columns: [Str],
  take comes_before: fn([Value], [Value]) -> Bool = ascending,
) -> Stream fails ShapeError {
  Stream { folder: Folder.new(shape, columns), comes_before }
}

// Adds a row. If it begins a new parent, returns the previous one. A row that's refused adds
// nothing and ends no parent, so the caller may note the error and go on.
pub fn Stream.push(edit self, row: [Value]) -> Record? fails RowError {
  spec held = (old @folder).parent_keys()
  spec next = (old @folder).key_in(row)
  spec begins_another = held.size == 1 and held[0] != next

  claim fails
    == (not (old @folder).admits(row)
      or if begins_another {
        not @comes_before(held[0], next)
      } else {
        (old @folder).conflicts_with(row)
      })

  claim if fails { @folder.has_same_objects(old @folder) }
  claim if succeeds { @folder.parent_keys() == [next] }
  claim if succeeds {
    if begins_another { result is some(parent) and parent.key == held[0] } else { result is none }
  }

  @folder.admit(row)
  key = @folder.parent_key(row)
  var finished: Record? = none
  if @folder.last_parent_key() is some(previous) and previous != key {
    // Keys that differ but tie are refused too, since the database may interleave their rows.
    if not @comes_before(previous, key) {
      fail :out_of_order(row: @folder.row_count, key, previous)
    }

    finished = @take_parent()
  }

  // If a parent was just taken, the folder is empty, so this can't fail and lose it.
  @folder.merge(row)
  finished
}

// Returns the last parent, or none if no row was accepted.
pub fn Stream.finish(take self) -> Record? {
  claim if (old @folder).parent_keys() is [key] {
    result is some(parent) and parent.key == key
  } else {
    result is none
  }

  var stream = self
  stream.take_parent()
}

fn Stream.take_parent(edit self) -> Record? {
  var records = @folder.take_records()
  records.pop()
}
