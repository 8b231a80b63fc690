// Laws about a whole stream. Each is the claims at the top of a function, whose body makes a
// caller's calls. The lemmas that they use are in stream_lemmas.stet.

part of proved

// Taking a parent gives exactly what finishing would have, and leaves nothing to hand back.
pub fn taking_matches_finishing(edit asked: Stream, take finished: Stream) -> Bool {
  proved require identical(asked, finished)
  claim result

  spec folder = asked.folder
  taken = asked.take_parent()
  last = finished.finish()
  proof rules.fold_is_unique(folder.shape, folder.columns, folder.rows, listed(taken), listed(last))
  taken == last and asked.take_parent() is none
}

// Taking parents loses nothing. This returns the rows that were accepted and the records that were
// handed back, in any order at all: even one that goes round in a circle.
pub fn accepted_and_given(
  shape: Shape,
  columns: [Str],
  steps: [Step],
  pairs: List<KeyPair>,
) -> (List<Row>, List<Record>) fails ShapeError {
  claim if succeeds {
    every row in result.0 { rules.is_in_one_of(shape, columns, row, result.1) }
  }

  var stream = Stream.new(shape, columns, is_listed(_, _, pairs))
  var accepted = List<Row>(), parents = List<Record>()
  for step in steps {
    invariant every row in accepted { not rules.all_null(row, shape.key_columns(columns)) }
    invariant every row in accepted {
      stream.folder.rows.has(row) or rules.is_in_one_of(shape, columns, row, parents)
    }

    spec held = stream.folder.rows
    finished = match step {
      :push(row) => stream.push(row) catch _ { continue }
      :take_parent => stream.take_parent()
    }

    if finished is some(parent) {
      proof parent_has_held_rows(shape, columns, accepted, held, parents, parent)
      parents.push(parent)
    }

    if step is :push(row) { accepted.push(row) }
  }

  spec held = stream.folder.rows
  if stream.finish() is some(parent) {
    proof parent_has_held_rows(shape, columns, accepted, held, parents, parent)
    parents.push(parent)
  }

  (accepted, parents)
}

// Whatever rows arrive, and even if the caller goes on past those that are refused or takes the
// current parent, a Stream never returns one parent in two pieces.
pub fn streamed_parents(
  shape: Shape,
  columns: [Str],
  steps: [Step],
  is_descending: Bool,
) -> List<Record> fails ShapeError {
  claim if succeeds and is_sortable(keys_of(result)) { has_no_repeats(keys_of(result)) }

  var stream = new_stream(shape, columns, is_descending), parents = List<Record>()
  for step in steps {
    invariant parents == stream.returned

    finished = match step {
      :push(row) => stream.push(row) catch _ { continue }
      :take_parent => stream.take_parent()
    }

    if finished is some(parent) { parents.push(parent) }
  }

  spec keys = stream.keys()
  prove every at in 1..keys.size { keys[at - 1].size == keys[at].size }
  prove are_sorted(keys, is_descending) by { cases is_descending }
  if stream.finish() is some(parent) { parents.push(parent) }
  prove keys_of(parents) == keys
  proof if is_sortable(keys) { sorted_keys_differ(keys, is_descending) }
  parents
}

// A stored function is only proved for those that the package gives it. This one stands for a
// caller's own order, since `pairs` can say anything about any keys, so Stream's claims cover that.
pub fn streamed_in_own_order(
  shape: Shape,
  columns: [Str],
  steps: [Step],
  pairs: List<KeyPair>,
) -> List<Record> fails ShapeError {
  // A Stream never moves on to a key that the order also puts before the current one.
  claim if succeeds {
    every at in 1..result.size { not is_listed(result[at].key, result[at - 1].key, pairs) }
  }

  // Whether the order is like `<` or like `<=`, no parent comes in two pieces.
  claim if succeeds and is_transitive(pairs) { has_no_repeats(keys_of(result)) }

  var stream = Stream.new(shape, columns, is_listed(_, _, pairs)), parents = List<Record>()
  for step in steps {
    invariant parents == stream.returned

    finished = match step {
      :push(row) => stream.push(row) catch _ { continue }
      :take_parent => stream.take_parent()
    }

    if finished is some(parent) { parents.push(parent) }
  }

  spec keys = stream.keys()
  prove is_rising(keys, (x, y) => is_listed(x, y, pairs))
  if stream.finish() is some(parent) { parents.push(parent) }
  prove keys_of(parents) == keys
  proof if is_transitive(pairs) { rising_keys_differ(keys, pairs) }
  parents
}

// A row that comes again never splits its parent in a stream.
pub fn repeat_ends_parent(edit stream: Stream, row: [Value]) -> Bool {
  claim succeeds and not result

  _ = stream.push(row) catch _ { return false }
  stream.push(row) is not none
}

// A Stream accepts all the rows exactly when `fold` would and they're sorted. It then gives what
// they fold into.
pub fn streamed(shape: Shape, columns: [Str], rows: [Row], is_descending: Bool) -> List<Record>
    fails ShapeError | RowError {
  spec key_columns = shape.key_columns(columns)
  spec all_keys = keys_in(rows, key_columns)

  proved require is_sortable(all_keys)
  claim succeeds
    == (shape.fits(columns) and every at, row in rows {
      may_follow(shape, columns, rows[..at], row)
        and is_sorted_at(rows, key_columns, at, is_descending)
    })

  claim if succeeds { is_fold(shape, columns, rows, result) }

  var stream = new_stream(shape, columns, is_descending), parents = List<Record>()
  for done, row in rows {
    invariant parents == stream.returned and stream.rows() == rows[..done]
    invariant every key in stream.keys() { all_keys.has(key) }
    invariant are_sorted(stream.keys(), is_descending)
    invariant stream.folder.parent_keys()
      == if done == 0 { [] } else { [cells(rows[done - 1], key_columns)] }
    invariant if done == 0 { stream.latest_key is none }
    invariant every at in 0..done {
      may_follow(shape, columns, rows[..at], rows[at])
        and is_sorted_at(rows, key_columns, at, is_descending)
    }

    spec next = stream.folder.key_in(row)
    prove next == cells(row, key_columns) and next == all_keys[done]
    proof some_keys_are_sortable(stream.keys() + [next], all_keys)
    finished = push_sorted(edit stream, row, is_descending)
    if finished is some(parent) { parents.push(parent) }
  }

  proof some_keys_are_sortable(stream.keys(), all_keys)
  proof sorted_keys_differ(stream.keys(), is_descending)
  if stream.finish() is some(parent) { parents.push(parent) }
  parents
}

// So whenever a Stream accepts all the rows, `fold` does too, and their records are equal.
pub fn stream_matches_fold(shape: Shape, columns: [Str], rows: [Row], is_descending: Bool) -> Bool {
  proved require is_sortable(keys_in(rows, shape.key_columns(columns)))
  claim succeeds and result

  from_stream = streamed(shape, columns, rows, is_descending) catch _ { return true }
  from_fold = rowfold.fold(shape, columns, rows)
  proof rules.fold_is_unique(shape, columns, rows, from_stream, from_fold)
  from_stream == from_fold
}
