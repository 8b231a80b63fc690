// What follows from the definitions in rules.stet. These are only steps for other proofs.

part of rules

pub proof fn first_keys_are_the_keys(rows: [Row], key_columns: [Int]) {
  claim every key in first_keys(rows, key_columns) {
    any row in rows {
      cells(row, key_columns) == key and not all_null(row, key_columns)
    }
  }

  claim every row in rows {
    all_null(row, key_columns) or first_keys(rows, key_columns).has(cells(row, key_columns))
  }

  claim has_no_repeats(first_keys(rows, key_columns))
}

// Two runs of rows that share no key can be folded apart.
pub proof fn folds_join(
  shape: Shape,
  columns: [Str],
  left_rows: [Row],
  left: [Record],
  right_rows: [Row],
  right: [Record],
) {
  require if has_no_repeats(keys_of(left)) { is_fold(shape, columns, left_rows, left) }
  require is_fold(shape, columns, right_rows, right), has_no_repeats(keys_of(left + right))
  claim is_fold(shape, columns, left_rows + right_rows, left + right)

  key_columns = shape.key_columns(columns)
  prove keys_of(left + right) == keys_of(left) + keys_of(right)
  first_keys_join(left_rows, right_rows, key_columns)
  prove every record in left {
    rows_with(left_rows + right_rows, key_columns, record.key)
      == rows_with(left_rows, key_columns, record.key)
  } by {
    has_no_rows_there(left_rows, right_rows, key_columns, record.key)
  }

  prove every record in right {
    rows_with(left_rows + right_rows, key_columns, record.key)
      == rows_with(right_rows, key_columns, record.key)
  } by {
    has_no_rows_there(right_rows, left_rows, key_columns, record.key)
  }
}

proof fn first_keys_join(left: [Row], right: [Row], key_columns: [Int]) {
  require every key in first_keys(right, key_columns) { not first_keys(left, key_columns).has(key) }
  decreases right.size
  claim first_keys(left + right, key_columns)
    == first_keys(left, key_columns) + first_keys(right, key_columns)

  if right.size > 0 { first_keys_join(left, right[..right.size - 1], key_columns) }
}

proof fn has_no_rows_there(here: [Row], there: [Row], key_columns: [Int], key: List<Value>) {
  require first_keys(here, key_columns).has(key), not first_keys(there, key_columns).has(key)
  claim rows_with(there, key_columns, key) == []

  first_keys_are_the_keys(here, key_columns)
  first_keys_are_the_keys(there, key_columns)
}

// `is_fold` leaves nothing open: only one list of records meets it.
pub proof fn fold_is_unique(shape: Shape, columns: [Str], rows: [Row], a: [Record], b: [Record]) {
  require is_fold(shape, columns, rows, a), is_fold(shape, columns, rows, b)
  claim a == b

  key_columns = shape.key_columns(columns)
  first_keys_are_the_keys(rows, key_columns)
  prove every at in 0..a.size { a[at] == b[at] } by {
    prove a[at].key == b[at].key
    own_rows = rows_with(rows, key_columns, a[at].key)
    prove every slot in 0..shape.slots.size { a[at].lists[slot] == b[at].lists[slot] } by {
      fold_is_unique(
        shape.slots[slot].shape,
        columns,
        own_rows,
        a[at].lists[slot],
        b[at].lists[slot],
      )
    }
  }
}

pub proof fn fold_has_every_row(shape: Shape, columns: [Str], rows: [Row], records: [Record]) {
  require is_fold(shape, columns, rows, records)
  claim every row in rows {
    all_null(row, shape.key_columns(columns)) or is_in_one_of(shape, columns, row, records)
  } by {
    key_columns = shape.key_columns(columns)
    first_keys_are_the_keys(rows, key_columns)
    if keys_of(records).find(cells(row, key_columns)) is some(place) {
      record = records[place]
      own_rows = rows_with(rows, key_columns, record.key)
      prove every at, slot in shape.slots {
        all_null(row, slot.shape.key_columns(columns))
          or is_in_one_of(slot.shape, columns, row, record.lists[at])
      } by {
        fold_has_every_row(slot.shape, columns, own_rows, record.lists[at])
      }
    }
  }
}

pub proof fn fold_is_real(
  shape: Shape,
  columns: [Str],
  above: [Text],
  rows: [Row],
  records: [Record],
) {
  require shape.has_no_mixed_key(above), is_fold(shape, columns, rows, records)
  claim are_real(shape, columns, above, rows, records)

  key_columns = shape.key_columns(columns)
  own_key = shape.own_key_columns(columns, above)

  // A level's own key columns are none or all of its key, and no record's whole key is null.
  prove own_key.is_empty() or own_key == key_columns
  first_keys_are_the_keys(rows, key_columns)
  prove every record in records {
    every at, slot in shape.slots {
      are_real(
        slot.shape,
        columns,
        above + shape.key_names(),
        rows_with(rows, key_columns, record.key),
        record.lists[at],
      )
    }
  } by {
    own_rows = rows_with(rows, key_columns, record.key)
    fold_is_real(slot.shape, columns, above + shape.key_names(), own_rows, record.lists[at])
  }
}

pub proof fn stays_consistent(shape: Shape, columns: [Str], rows: [Row], row: Row) {
  require are_consistent(shape, columns, rows), may_follow(shape, columns, rows, row)
  claim are_consistent(shape, columns, rows + [row])

  disagreement_is_mutual(shape, columns, row, row)
}

proof fn disagreement_is_mutual(shape: Shape, columns: [Str], a: Row, b: Row) {
  claim if disagree(shape, columns, a, b) { a != b and disagree(shape, columns, b, a) }

  prove every slot in shape.slots {
    if disagree(slot.shape, columns, a, b) { a != b and disagree(slot.shape, columns, b, a) }
  } by {
    disagreement_is_mutual(slot.shape, columns, a, b)
  }
}

pub proof fn fold_has_single_children(
  shape: Shape,
  columns: [Str],
  rows: [Row],
  records: [Record],
) {
  require is_fold(shape, columns, rows, records), are_consistent(shape, columns, rows)
  claim have_single_children(shape, columns, rows, records)

  prove every record in records {
    every at, slot in shape.slots {
      has_single_child(
        slot,
        columns,
        rows_with(rows, shape.key_columns(columns), record.key),
        record.lists[at],
      )
        and have_single_children(
          slot.shape,
          columns,
          rows_with(rows, shape.key_columns(columns), record.key),
          record.lists[at],
        )
    }
  } by {
    own_rows = rows_with(rows, shape.key_columns(columns), record.key)
    own_rows_agree(shape, columns, rows, record.key, at)
    fold_has_single_children(slot.shape, columns, own_rows, record.lists[at])
    if slot.kind is :child | :required_child {
      one_key_is_one_child(own_rows, slot.shape.key_columns(columns), record.lists[at])
    }
  }
}

// What follows for one of an object's slots, from its rows' being consistent.
proof fn own_rows_agree(shape: Shape, columns: [Str], rows: [Row], key: List<Value>, at: Int) {
  require are_consistent(shape, columns, rows), 0 <= at < shape.slots.size
  require first_keys(rows, shape.key_columns(columns)).has(key)

  spec own_rows = rows_with(rows, shape.key_columns(columns), key)
  spec slot = shape.slots[at]
  claim own_rows.size > 0 and are_consistent(slot.shape, columns, own_rows)
  claim every a in own_rows {
    every b in own_rows { not name_two_children(slot, columns, a, b) }
  }

  claim if slot.kind is :required_child {
    not all_null(own_rows[0], slot.shape.key_columns(columns))
  }

  first_keys_are_the_keys(rows, shape.key_columns(columns))
  prove every row in own_rows {
    rows.has(row) and not all_null(row, shape.key_columns(columns))
  }

  prove every a in own_rows {
    every b in own_rows { not disagree(shape, columns, a, b) }
  }
}

proof fn one_key_is_one_child(rows: [Row], key_columns: [Int], children: [Record]) {
  require rows.size > 0, keys_of(children) == first_keys(rows, key_columns)
  require every row in rows { cells(row, key_columns) == cells(rows[0], key_columns) }
  claim is_only_child(children, rows, key_columns)
}
