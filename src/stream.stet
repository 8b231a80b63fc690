// Folds rows that are sorted by parent, and holds only one parent at a time.

import ./folder { Folder }
import ./record { Record }
import ./row_error { RowError }
import ./rules { Row, contradicts, have_single_children, is_fold, keys_of }
import ./shape { Shape, ShapeError, has_no_repeats }
import ./value { Value, ascending }

// Takes rows that are sorted by the top-level key, and hands each parent back once it's complete.
// The rows of one parent may be in any order.
pub unique type Stream {
  internal readonly folder: Folder,
  internal readonly comes_before: fn([Value], [Value]) -> Bool,
  // The key of the current parent, or else of the one that was just taken. The next parent's key
  // has to follow it.
  internal readonly latest_key: List<Value>? = none,
  // The parents that have been handed back and their rows, which only claims can read.
  internal readonly returned: ProofOnly<List<Record>> = proof_only([]),
  internal readonly returned_rows: ProofOnly<List<Row>> = proof_only([]),
}
  claim @folder.parent_keys().size <= 1
  claim every row in @folder.rows { @folder.parent_keys() == [@folder.key_in(row)] }
  claim @latest_key == if @folder.parent_keys() is [key] { key } else { keys_of(@returned).last() }
  // `ascending` only compares keys of one size.
  claim every key in keys_of(@returned) + @folder.parent_keys() {
    key.size == @folder.shape.key_names().size
  }
  // Each parent's key is strictly after the one before it. Unless the order goes round in a circle,
  // that means that none repeats.
  claim is_rising(keys_of(@returned) + @folder.parent_keys(), @comes_before)
  claim if has_no_repeats(keys_of(@returned)) {
    is_fold(@folder.shape, @folder.columns, @returned_rows, @returned)
  }

internal spec fn is_rising(
  keys: [List<Value>],
  comes_before: fn([Value], [Value]) -> Bool,
) -> Bool {
  every at in 1..keys.size {
    comes_before(keys[at - 1], keys[at]) and not comes_before(keys[at], keys[at - 1])
  }
}

// Every row that has been accepted.
internal spec fn Stream.rows(self) -> [Row] { @returned_rows + @folder.rows }

// The key of each parent so far, including the current one.
internal spec fn Stream.keys(self) -> [List<Value>] { keys_of(@returned) + @folder.parent_keys() }

internal spec fn listed(parent: Record?) -> [Record] {
  if parent is some(record) { [record] } else { [] }
}

// `columns` names the values of each row, in order. `comes_before` says whether one parent's key
// is before another's, and has to match the query's `order by`. It may be like `<` or like `<=`:
// two different keys tie if it puts neither first, or each before the other.
pub fn Stream.new(
  shape: Shape,
  columns: [Str],
  take comes_before: fn([Value], [Value]) -> Bool = ascending,
) -> Stream fails ShapeError {
  claim succeeds == shape.fits(columns)
  claim if succeeds {
    result.folder.shape == shape
      and result.folder.columns == columns
      and result.rows() == []
      and result.returned == []
      and result.folder.row_count == 0
  }

  Stream { folder: Folder.new(shape, columns), comes_before }
}

// Adds a row. If it begins a new parent, returns the previous one, unless that was taken. A row
// that's refused adds nothing and ends no parent, so the caller may note the error and go on.
pub fn Stream.push(edit self, row: [Value]) -> Record? fails RowError {
  spec held = (old @folder).parent_keys()
  spec next = (old @folder).key_in(row)
  spec latest = (old @latest_key) else []
  spec begins_another = (old @latest_key) is not none and held != [next]

  claim fails
    == (not (old @folder).admits(row)
      or if begins_another {
        not @comes_before(latest, next) or @comes_before(next, latest)
      } else {
        contradicts(@folder.shape, @folder.columns, old @folder.rows, row)
      })

  claim @folder.row_count == old @folder.row_count + 1
  claim if fails error {
    if (old @folder).admits(row) and begins_another {
      error is :out_of_order(number, refused, current)
        and number == @folder.row_count
        and refused == next
        and current == latest
    } else {
      rules.is_reason(error, @folder.shape, @folder.columns, row, @folder.row_count)
    }
  }

  claim if fails { @folder.has_same_objects(old @folder) }
  claim if succeeds { @folder.parent_keys() == [next] }
  claim if succeeds {
    if begins_another and held is [key] {
      result is some(parent) and parent.key == key
    } else {
      result is none
    }
  }

  // An accepted row joins the current parent's, and a parent is returned with all that its rows
  // had.
  claim @folder.rows
    == if fails {
      old @folder.rows
    } else if begins_another {
      [row]
    } else {
      old @folder.rows + [row]
    }

  claim if succeeds and result is some(parent) {
    is_fold(@folder.shape, @folder.columns, old @folder.rows, [parent])
      and have_single_children(@folder.shape, @folder.columns, old @folder.rows, [parent])
  }

  claim @rows() == if succeeds { (old self).rows() + [row] } else { (old self).rows() }
  claim @returned == if succeeds { old @returned + listed(result) } else { old @returned }

  @folder.admit(row)
  key = @folder.parent_key(row)
  if @folder.has_parents() and @latest_key == key {
    @folder.merge(row)
    return none
  }

  // This refuses a taken parent's own key too, or that parent would come in two pieces.
  if @latest_key is some(previous) { @check_order(previous, key) }
  finished = @take_parent()

  // The folder is now empty, so this can't fail and lose the parent that has just ended.
  @folder.merge(row)
  @latest_key = key
  finished
}

// Refuses the latest row unless its key is strictly after the previous parent's. Keys that differ
// but tie are refused too, since the database may interleave their rows.
fn Stream.check_order(self, previous: [Value], key: [Value]) fails RowError {
  if not @comes_before(previous, key) or @comes_before(key, previous) {
    fail :out_of_order(row: @folder.row_count, key, previous)
  }
}

// Returns what `finish` would, but leaves the stream to go on from the next parent. Any more rows
// of this one are then out of order, so only take a parent that has had all its rows.
pub fn Stream.take_parent(edit self) -> Record? {
  claim keys_of(listed(result)) == (old @folder).parent_keys()
  claim is_fold(@folder.shape, @folder.columns, old @folder.rows, listed(result))
  claim have_single_children(@folder.shape, @folder.columns, old @folder.rows, listed(result))
  claim @folder.rows == [] and @folder.parent_keys() == []
  claim @rows() == (old self).rows() and @returned == old @returned + listed(result)

  // The next row has the number that it would have had, and has to follow the same key.
  claim @folder.row_count == old @folder.row_count and @latest_key == old @latest_key

  if not @folder.has_parents() { return none }

  spec rows = @folder.rows
  var records = @folder.take_records()
  taken = records.pop()
  proof if has_no_repeats(keys_of(@returned + listed(taken))) {
    rules.folds_join(@folder.shape, @folder.columns, @returned_rows, @returned, rows, listed(taken))
  }

  @returned = proof_only(@returned + listed(taken))
  @returned_rows = proof_only(@returned_rows + rows)
  taken
}

// Returns the last parent, or none if that was taken or no row was accepted.
pub fn Stream.finish(take self) -> Record? {
  claim if (old @folder).parent_keys() is [key] {
    result is some(parent) and parent.key == key
  } else {
    result is none
  }

  claim is_fold(old @folder.shape, old @folder.columns, old @folder.rows, listed(result))
  claim have_single_children(
    old @folder.shape,
    old @folder.columns,
    old @folder.rows,
    listed(result),
  )

  // Unless a key came twice, all the parents together are what all the rows fold into.
  claim if has_no_repeats(keys_of(old @returned + listed(result))) {
    is_fold(
      old @folder.shape,
      old @folder.columns,
      (old self).rows(),
      old @returned + listed(result),
    )
  }

  var stream = self
  stream.take_parent()
}
