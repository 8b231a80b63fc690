// The rules of SPEC.md and NOTES.md as definitions for claims. They speak only of what a caller
// has: a shape, the columns' names, rows and records. None of them is compiled.
//
// They name the kinds of slot that are single. If they read the code's `is_single`, a slip in that
// would change the rules to match.

import ./record { Record }
import ./row_error { RowError }
import ./shape { Shape, Slot, has_no_repeats }
import ./value { Value }

pub type Row = List<Value>

// Whether `records` is what these rows fold into. There's one record for each key, in order of
// first appearance. It has the values that every row with its key has, and each of its slots has
// what just those rows fold into.
pub spec fn is_fold(shape: Shape, columns: [Str], rows: [Row], records: [Record]) -> Bool {
  keys_of(records) == first_keys(rows, shape.key_columns(columns)) and every record in records {
    own_rows = rows_with(rows, shape.key_columns(columns), record.key)
    is_filled_from(shape, columns, own_rows, record)
      and every at, slot in shape.slots { is_fold(slot.shape, columns, own_rows, record.lists[at]) }
  }
}

pub spec fn is_filled_from(shape: Shape, columns: [Str], rows: [Row], record: Record) -> Bool {
  record.names.fields == shape.field_names()
    and record.names.slots == shape.labels()
    and record.lists.size == shape.slots.size
    and every row in rows { record.values == cells(row, shape.field_columns(columns)) }
}

pub spec fn is_in_one_of(shape: Shape, columns: [Str], row: [Value], records: [Record]) -> Bool {
  any record in records { is_in(shape, columns, row, record) }
}

// Whether a record has the row's key and values, and each of the row's children at any depth.
spec fn is_in(shape: Shape, columns: [Str], row: [Value], record: Record) -> Bool {
  record.key == cells(row, shape.key_columns(columns))
    and record.values == cells(row, shape.field_columns(columns))
    and every at, slot in shape.slots {
      all_null(row, slot.shape.key_columns(columns))
        or any child in (record.lists.get(at) else []) { is_in(slot.shape, columns, row, child) }
    }
}

// Whether each record, at any depth, has all its required children, and each of its single children
// is the one that every one of its rows names, or is absent in them all.
pub spec fn have_single_children(
  shape: Shape,
  columns: [Str],
  rows: [Row],
  records: [Record],
) -> Bool {
  opaque

  every record in records {
    own_rows = rows_with(rows, shape.key_columns(columns), record.key)
    every at, slot in shape.slots {
      record.lists.get(at) is some(children)
        and has_single_child(slot, columns, own_rows, children)
        and have_single_children(slot.shape, columns, own_rows, children)
    }
  }
}

spec fn has_single_child(slot: Slot, columns: [Str], rows: [Row], children: [Record]) -> Bool {
  (slot.kind is not :required_child or children.size == 1)
    and (slot.kind is :list | :value_list
      or is_only_child(children, rows, slot.shape.key_columns(columns)))
}

spec fn is_only_child(children: [Record], rows: [Row], key_columns: [Int]) -> Bool {
  children.size <= 1 and every row in rows {
    if children is [child] {
      child.key == cells(row, key_columns)
    } else {
      all_null(row, key_columns)
    }
  }
}

// Whether no record, at any depth, comes from a row in which its own key columns are all null.
// Those are the ones that no level above has in its key, and `above` names the others. A level
// that has none of its own only groups its parent's columns.
pub spec fn are_real(
  shape: Shape,
  columns: [Str],
  above: [Text],
  rows: [Row],
  records: [Record],
) -> Bool {
  own_key = shape.own_key_columns(columns, above)
  every record in records {
    own_rows = rows_with(rows, shape.key_columns(columns), record.key)
    not own_rows.is_empty()
      and (own_key.is_empty() or every row in own_rows { not all_null(row, own_key) })
      and every at, slot in shape.slots {
        record.lists.get(at) is some(children)
          and are_real(slot.shape, columns, above + shape.key_names(), own_rows, children)
      }
  }
}

// Whether a row may be added to those that were accepted before it.
pub spec fn may_follow(shape: Shape, columns: [Str], earlier: [Row], row: [Value]) -> Bool {
  is_well_formed(shape, columns, row) and not contradicts(shape, columns, earlier, row)
}

// Whether an error gives the row's number, and the first thing that's wrong with the row. It leaves
// out which object, child or field it names, and `:out_of_order` is for Stream.push to claim.
pub spec fn is_reason(
  error: RowError,
  shape: Shape,
  columns: [Str],
  row: [Value],
  number: Int,
) -> Bool {
  match error {
    :wrong_width(at, expected, found) =>
      at == number and expected == columns.size and found == row.size and found != expected
    :null_parent_key(at) =>
      at == number and row.size == columns.size and all_null(row, shape.key_columns(columns))
    :missing_child(at, _, _) =>
      at == number and row.size == columns.size and lacks_child(shape, columns, row)
    :conflict(conflict) => conflict.row == number
      and is_well_formed(shape, columns, row)
      and conflict.value != conflict.first_value
    :different_child(conflict) => conflict.row == number
      and is_well_formed(shape, columns, row)
      and conflict.key != conflict.first_key
    :out_of_order(_, _, _) => false
  }
}

pub spec fn is_well_formed(shape: Shape, columns: [Str], row: [Value]) -> Bool {
  row.size == columns.size
    and not all_null(row, shape.key_columns(columns))
    and not lacks_child(shape, columns, row)
}

// Whether a row has this object, but lacks a required child of it or of an object below it.
pub spec fn lacks_child(shape: Shape, columns: [Str], row: [Value]) -> Bool {
  not all_null(row, shape.key_columns(columns)) and any slot in shape.slots {
    (slot.kind is :required_child and all_null(row, slot.shape.key_columns(columns)))
      or lacks_child(slot.shape, columns, row)
  }
}

pub spec fn contradicts(shape: Shape, columns: [Str], earlier: [Row], row: [Value]) -> Bool {
  any other in earlier { disagree(shape, columns, other, row) }
}

// Whether two rows have the same object, and differ in its fields or disagree about a child of it.
pub spec fn disagree(shape: Shape, columns: [Str], a: [Value], b: [Value]) -> Bool {
  not all_null(a, shape.key_columns(columns))
    and cells(a, shape.key_columns(columns)) == cells(b, shape.key_columns(columns))
    and (cells(a, shape.field_columns(columns)) != cells(b, shape.field_columns(columns))
      or any slot in shape.slots {
        name_two_children(slot, columns, a, b) or disagree(slot.shape, columns, a, b)
      })
}

// Whether this is a single child, and two rows give it different keys.
internal spec fn name_two_children(slot: Slot, columns: [Str], a: [Value], b: [Value]) -> Bool {
  slot.kind is :child | :required_child
    and cells(a, slot.shape.key_columns(columns)) != cells(b, slot.shape.key_columns(columns))
}

// Whether no two of these rows disagree, whichever is taken first, and none lacks a required child.
pub spec fn are_consistent(shape: Shape, columns: [Str], rows: [Row]) -> Bool {
  opaque

  every row in rows {
    not lacks_child(shape, columns, row) and not contradicts(shape, columns, rows, row)
  }
}

// The keys that aren't all null, once each, in order of first appearance.
pub spec fn first_keys(rows: [Row], key_columns: [Int]) -> [List<Value>] {
  last = rows.last() else return []
  earlier = first_keys(rows[..rows.size - 1], key_columns)
  key = cells(last, key_columns)
  if all_null(last, key_columns) or earlier.has(key) { earlier } else { earlier + [key] }
}

pub spec fn rows_with(rows: [Row], key_columns: [Int], key: [Value]) -> [Row] {
  rows.filter(row => cells(row, key_columns) == key)
}

pub spec fn keys_of(records: [Record]) -> [List<Value>] { records.map(record => record.key) }

pub spec fn cells(row: [Value], columns: [Int]) -> [Value] {
  columns.map(column => row.get(column) else :null)
}

pub spec fn all_null(row: [Value], columns: [Int]) -> Bool {
  every cell in cells(row, columns) { cell is :null }
}

pub proof fn first_keys_are_the_keys(rows: [Row], key_columns: [Int]) {
  claim every key in first_keys(rows, key_columns) {
    any row in rows {
      cells(row, key_columns) == key and not all_null(row, key_columns)
    }
  }

  claim every row in rows {
    all_null(row, key_columns) or first_keys(rows, key_columns).has(cells(row, key_columns))
  }

  claim has_no_repeats(first_keys(rows, key_columns))
}

// Two runs of rows that share no key can be folded apart.
pub proof fn folds_join(
  shape: Shape,
  columns: [Str],
  left_rows: [Row],
  left: [Record],
  right_rows: [Row],
  right: [Record],
) {
  require if has_no_repeats(keys_of(left)) { is_fold(shape, columns, left_rows, left) }
  require is_fold(shape, columns, right_rows, right), has_no_repeats(keys_of(left + right))
  claim is_fold(shape, columns, left_rows + right_rows, left + right)

  key_columns = shape.key_columns(columns)
  prove keys_of(left + right) == keys_of(left) + keys_of(right)
  first_keys_join(left_rows, right_rows, key_columns)
  prove every record in left {
    rows_with(left_rows + right_rows, key_columns, record.key)
      == rows_with(left_rows, key_columns, record.key)
  } by {
    has_no_rows_there(left_rows, right_rows, key_columns, record.key)
  }

  prove every record in right {
    rows_with(left_rows + right_rows, key_columns, record.key)
      == rows_with(right_rows, key_columns, record.key)
  } by {
    has_no_rows_there(right_rows, left_rows, key_columns, record.key)
  }
}

proof fn first_keys_join(left: [Row], right: [Row], key_columns: [Int]) {
  require every key in first_keys(right, key_columns) { not first_keys(left, key_columns).has(key) }
  decreases right.size
  claim first_keys(left + right, key_columns)
    == first_keys(left, key_columns) + first_keys(right, key_columns)

  if right.size > 0 { first_keys_join(left, right[..right.size - 1], key_columns) }
}

proof fn has_no_rows_there(here: [Row], there: [Row], key_columns: [Int], key: List<Value>) {
  require first_keys(here, key_columns).has(key), not first_keys(there, key_columns).has(key)
  claim rows_with(there, key_columns, key) == []

  first_keys_are_the_keys(here, key_columns)
  first_keys_are_the_keys(there, key_columns)
}

// `is_fold` leaves nothing open: only one list of records meets it.
pub proof fn fold_is_unique(shape: Shape, columns: [Str], rows: [Row], a: [Record], b: [Record]) {
  require is_fold(shape, columns, rows, a), is_fold(shape, columns, rows, b)
  claim a == b

  key_columns = shape.key_columns(columns)
  first_keys_are_the_keys(rows, key_columns)
  prove every at in 0..a.size { a[at] == b[at] } by {
    prove a[at].key == b[at].key
    own_rows = rows_with(rows, key_columns, a[at].key)
    prove every slot in 0..shape.slots.size { a[at].lists[slot] == b[at].lists[slot] } by {
      fold_is_unique(
        shape.slots[slot].shape,
        columns,
        own_rows,
        a[at].lists[slot],
        b[at].lists[slot],
      )
    }
  }
}

pub proof fn fold_has_every_row(shape: Shape, columns: [Str], rows: [Row], records: [Record]) {
  require is_fold(shape, columns, rows, records)
  claim every row in rows {
    all_null(row, shape.key_columns(columns)) or is_in_one_of(shape, columns, row, records)
  } by {
    key_columns = shape.key_columns(columns)
    first_keys_are_the_keys(rows, key_columns)
    if keys_of(records).find(cells(row, key_columns)) is some(place) {
      record = records[place]
      own_rows = rows_with(rows, key_columns, record.key)
      prove every at, slot in shape.slots {
        all_null(row, slot.shape.key_columns(columns))
          or is_in_one_of(slot.shape, columns, row, record.lists[at])
      } by {
        fold_has_every_row(slot.shape, columns, own_rows, record.lists[at])
      }
    }
  }
}

pub proof fn fold_is_real(
  shape: Shape,
  columns: [Str],
  above: [Text],
  rows: [Row],
  records: [Record],
) {
  require shape.has_no_mixed_key(above), is_fold(shape, columns, rows, records)
  claim are_real(shape, columns, above, rows, records)

  key_columns = shape.key_columns(columns)
  own_key = shape.own_key_columns(columns, above)

  // A level's own key columns are none or all of its key, and no record's whole key is null.
  prove own_key.is_empty() or own_key == key_columns
  first_keys_are_the_keys(rows, key_columns)
  prove every record in records {
    every at, slot in shape.slots {
      are_real(
        slot.shape,
        columns,
        above + shape.key_names(),
        rows_with(rows, key_columns, record.key),
        record.lists[at],
      )
    }
  } by {
    own_rows = rows_with(rows, key_columns, record.key)
    fold_is_real(slot.shape, columns, above + shape.key_names(), own_rows, record.lists[at])
  }
}

pub proof fn stays_consistent(shape: Shape, columns: [Str], rows: [Row], row: Row) {
  require are_consistent(shape, columns, rows), may_follow(shape, columns, rows, row)
  claim are_consistent(shape, columns, rows + [row])

  disagreement_is_mutual(shape, columns, row, row)
}

proof fn disagreement_is_mutual(shape: Shape, columns: [Str], a: Row, b: Row) {
  claim if disagree(shape, columns, a, b) { a != b and disagree(shape, columns, b, a) }

  prove every slot in shape.slots {
    if disagree(slot.shape, columns, a, b) { a != b and disagree(slot.shape, columns, b, a) }
  } by {
    disagreement_is_mutual(slot.shape, columns, a, b)
  }
}

pub proof fn fold_has_single_children(
  shape: Shape,
  columns: [Str],
  rows: [Row],
  records: [Record],
) {
  require is_fold(shape, columns, rows, records), are_consistent(shape, columns, rows)
  claim have_single_children(shape, columns, rows, records)

  prove every record in records {
    every at, slot in shape.slots {
      has_single_child(
        slot,
        columns,
        rows_with(rows, shape.key_columns(columns), record.key),
        record.lists[at],
      )
        and have_single_children(
          slot.shape,
          columns,
          rows_with(rows, shape.key_columns(columns), record.key),
          record.lists[at],
        )
    }
  } by {
    own_rows = rows_with(rows, shape.key_columns(columns), record.key)
    own_rows_agree(shape, columns, rows, record.key, at)
    fold_has_single_children(slot.shape, columns, own_rows, record.lists[at])
    if slot.kind is :child | :required_child {
      one_key_is_one_child(own_rows, slot.shape.key_columns(columns), record.lists[at])
    }
  }
}

// What follows for one of an object's slots, from its rows' being consistent.
proof fn own_rows_agree(shape: Shape, columns: [Str], rows: [Row], key: List<Value>, at: Int) {
  require are_consistent(shape, columns, rows), 0 <= at < shape.slots.size
  require first_keys(rows, shape.key_columns(columns)).has(key)

  spec own_rows = rows_with(rows, shape.key_columns(columns), key)
  spec slot = shape.slots[at]
  claim own_rows.size > 0 and are_consistent(slot.shape, columns, own_rows)
  claim every a in own_rows {
    every b in own_rows { not name_two_children(slot, columns, a, b) }
  }

  claim if slot.kind is :required_child {
    not all_null(own_rows[0], slot.shape.key_columns(columns))
  }

  first_keys_are_the_keys(rows, shape.key_columns(columns))
  prove every row in own_rows {
    rows.has(row) and not all_null(row, shape.key_columns(columns))
  }

  prove every a in own_rows {
    every b in own_rows { not disagree(shape, columns, a, b) }
  }
}

proof fn one_key_is_one_child(rows: [Row], key_columns: [Int], children: [Record]) {
  require rows.size > 0, keys_of(children) == first_keys(rows, key_columns)
  require every row in rows { cells(row, key_columns) == cells(rows[0], key_columns) }
  claim is_only_child(children, rows, key_columns)
}
