// The rules of SPEC.md and NOTES.md as definitions for claims. They speak only of what a caller
// has: a shape, the columns' names, rows and records. None of them is compiled.
//
// They name the kinds of slot that are single. If they read the code's `is_single`, a slip in that
// would change the rules to match.

part rules_lemmas

import ./record { Record }
import ./row_error { RowError }
import ./shape { Shape, Slot, has_no_repeats }
import ./value { Value }

pub type Row = List<Value>

// Whether `records` is what these rows fold into. There's one record for each key, in order of
// first appearance. It has the values that every row with its key has, and each of its slots has
// what just those rows fold into.
pub spec fn is_fold(shape: Shape, columns: [Str], rows: [Row], records: [Record]) -> Bool {
  keys_of(records) == first_keys(rows, shape.key_columns(columns)) and every record in records {
    own_rows = rows_with(rows, shape.key_columns(columns), record.key)
    is_filled_from(shape, columns, own_rows, record)
      and every at, slot in shape.slots { is_fold(slot.shape, columns, own_rows, record.lists[at]) }
  }
}

pub spec fn is_filled_from(shape: Shape, columns: [Str], rows: [Row], record: Record) -> Bool {
  record.names.fields == shape.field_names()
    and record.names.slots == shape.labels()
    and record.lists.size == shape.slots.size
    and every row in rows { record.values == cells(row, shape.field_columns(columns)) }
}

pub spec fn is_in_one_of(shape: Shape, columns: [Str], row: [Value], records: [Record]) -> Bool {
  any record in records { is_in(shape, columns, row, record) }
}

// Whether a record has the row's key and values, and each of the row's children at any depth.
spec fn is_in(shape: Shape, columns: [Str], row: [Value], record: Record) -> Bool {
  record.key == cells(row, shape.key_columns(columns))
    and record.values == cells(row, shape.field_columns(columns))
    and every at, slot in shape.slots {
      all_null(row, slot.shape.key_columns(columns))
        or any child in (record.lists.get(at) else []) { is_in(slot.shape, columns, row, child) }
    }
}

// Whether each record, at any depth, has all its required children, and each of its single children
// is the one that every one of its rows names, or is absent in them all.
pub spec fn have_single_children(
  shape: Shape,
  columns: [Str],
  rows: [Row],
  records: [Record],
) -> Bool {
  opaque

  every record in records {
    own_rows = rows_with(rows, shape.key_columns(columns), record.key)
    every at, slot in shape.slots {
      record.lists.get(at) is some(children)
        and has_single_child(slot, columns, own_rows, children)
        and have_single_children(slot.shape, columns, own_rows, children)
    }
  }
}

spec fn has_single_child(slot: Slot, columns: [Str], rows: [Row], children: [Record]) -> Bool {
  (slot.kind is not :required_child or children.size == 1)
    and (slot.kind is :list | :value_list
      or is_only_child(children, rows, slot.shape.key_columns(columns)))
}

spec fn is_only_child(children: [Record], rows: [Row], key_columns: [Int]) -> Bool {
  children.size <= 1 and every row in rows {
    if children is [child] {
      child.key == cells(row, key_columns)
    } else {
      all_null(row, key_columns)
    }
  }
}

// Whether no record, at any depth, comes from a row in which its own key columns are all null.
// Those are the ones that no level above has in its key, and `above` names the others. A level
// that has none of its own only groups its parent's columns.
pub spec fn are_real(
  shape: Shape,
  columns: [Str],
  above: [Text],
  rows: [Row],
  records: [Record],
) -> Bool {
  own_key = shape.own_key_columns(columns, above)
  every record in records {
    own_rows = rows_with(rows, shape.key_columns(columns), record.key)
    not own_rows.is_empty()
      and (own_key.is_empty() or every row in own_rows { not all_null(row, own_key) })
      and every at, slot in shape.slots {
        record.lists.get(at) is some(children)
          and are_real(slot.shape, columns, above + shape.key_names(), own_rows, children)
      }
  }
}

// Whether a row may be added to those that were accepted before it.
pub spec fn may_follow(shape: Shape, columns: [Str], earlier: [Row], row: [Value]) -> Bool {
  is_well_formed(shape, columns, row) and not contradicts(shape, columns, earlier, row)
}

// Whether an error gives the row's number, and the first thing that's wrong with the row. It leaves
// out which object, child or field it names, and `:out_of_order` is for Stream.push to claim.
pub spec fn is_reason(
  error: RowError,
  shape: Shape,
  columns: [Str],
  row: [Value],
  number: Int,
) -> Bool {
  match error {
    :wrong_width(at, expected, found) =>
      at == number and expected == columns.size and found == row.size and found != expected
    :null_parent_key(at) =>
      at == number and row.size == columns.size and all_null(row, shape.key_columns(columns))
    :missing_child(at, _, _) =>
      at == number and row.size == columns.size and lacks_child(shape, columns, row)
    :conflict(conflict) => conflict.row == number
      and is_well_formed(shape, columns, row)
      and conflict.value != conflict.first_value
    :different_child(conflict) => conflict.row == number
      and is_well_formed(shape, columns, row)
      and conflict.key != conflict.first_key
    :out_of_order(_, _, _) => false
  }
}

pub spec fn is_well_formed(shape: Shape, columns: [Str], row: [Value]) -> Bool {
  row.size == columns.size
    and not all_null(row, shape.key_columns(columns))
    and not lacks_child(shape, columns, row)
}

// Whether a row has this object, but lacks a required child of it or of an object below it.
pub spec fn lacks_child(shape: Shape, columns: [Str], row: [Value]) -> Bool {
  not all_null(row, shape.key_columns(columns)) and any slot in shape.slots {
    (slot.kind is :required_child and all_null(row, slot.shape.key_columns(columns)))
      or lacks_child(slot.shape, columns, row)
  }
}

pub spec fn contradicts(shape: Shape, columns: [Str], earlier: [Row], row: [Value]) -> Bool {
  any other in earlier { disagree(shape, columns, other, row) }
}

// Whether two rows have the same object, and differ in its fields or disagree about a child of it.
pub spec fn disagree(shape: Shape, columns: [Str], a: [Value], b: [Value]) -> Bool {
  not all_null(a, shape.key_columns(columns))
    and cells(a, shape.key_columns(columns)) == cells(b, shape.key_columns(columns))
    and (cells(a, shape.field_columns(columns)) != cells(b, shape.field_columns(columns))
      or any slot in shape.slots {
        name_two_children(slot, columns, a, b) or disagree(slot.shape, columns, a, b)
      })
}

// Whether this is a single child, and two rows give it different keys.
internal spec fn name_two_children(slot: Slot, columns: [Str], a: [Value], b: [Value]) -> Bool {
  slot.kind is :child | :required_child
    and cells(a, slot.shape.key_columns(columns)) != cells(b, slot.shape.key_columns(columns))
}

// Whether no two of these rows disagree, whichever is taken first, and none lacks a required child.
pub spec fn are_consistent(shape: Shape, columns: [Str], rows: [Row]) -> Bool {
  opaque

  every row in rows {
    not lacks_child(shape, columns, row) and not contradicts(shape, columns, rows, row)
  }
}

// The keys that aren't all null, once each, in order of first appearance.
pub spec fn first_keys(rows: [Row], key_columns: [Int]) -> [List<Value>] {
  last = rows.last() else return []
  earlier = first_keys(rows[..rows.size - 1], key_columns)
  key = cells(last, key_columns)
  if all_null(last, key_columns) or earlier.has(key) { earlier } else { earlier + [key] }
}

pub spec fn rows_with(rows: [Row], key_columns: [Int], key: [Value]) -> [Row] {
  rows.filter(row => cells(row, key_columns) == key)
}

pub spec fn keys_of(records: [Record]) -> [List<Value>] { records.map(record => record.key) }

pub spec fn cells(row: [Value], columns: [Int]) -> [Value] {
  columns.map(column => row.get(column) else :null)
}

pub spec fn all_null(row: [Value], columns: [Int]) -> Bool {
  every cell in cells(row, columns) { cell is :null }
}
