// The steps that prove the laws in stream_laws.stet.

part of proved

proof fn parent_has_held_rows(
  shape: Shape,
  columns: [Str],
  accepted: [Row],
  held: [Row],
  parents: [Record],
  parent: Record,
) {
  require is_fold(shape, columns, held, [parent])
  require every row in accepted { not rules.all_null(row, shape.key_columns(columns)) }
  require every row in accepted {
    held.has(row) or rules.is_in_one_of(shape, columns, row, parents)
  }

  claim every row in accepted { rules.is_in_one_of(shape, columns, row, parents + [parent]) } by {
    rules.fold_has_every_row(shape, columns, held, [parent])
  }
}

// Whether each key goes strictly before the next.
spec fn are_sorted(keys: [List<Value>], is_descending: Bool) -> Bool {
  every at in 1..keys.size { goes_before(keys[at - 1], keys[at], is_descending) }
}

proof fn sorted_keys_differ(keys: [List<Value>], is_descending: Bool) {
  require are_sorted(keys, is_descending), is_sortable(keys)
  claim has_no_repeats(keys)

  prove every later in 0..keys.size {
    every earlier in 0..later { keys[earlier] != keys[later] }
  } by {
    order_reaches(keys, is_descending, earlier, later)
    value.no_key_sorts_before_itself(keys[later])
  }
}

proof fn order_reaches(keys: [List<Value>], is_descending: Bool, earlier: Int, later: Int) {
  require are_sorted(keys, is_descending), is_sortable(keys)
  require 0 <= earlier < later < keys.size
  decreases later
  claim goes_before(keys[earlier], keys[later], is_descending)

  if earlier < later - 1 {
    order_reaches(keys, is_descending, earlier, later - 1)
    if is_descending {
      value.key_order_is_transitive(keys[later], keys[later - 1], keys[earlier])
    } else {
      // The same step, the other way round.
      value.key_order_is_transitive(keys[earlier], keys[later - 1], keys[later])
    }
  }
}

proof fn rising_keys_differ(keys: [List<Value>], pairs: List<KeyPair>) {
  require is_transitive(pairs), is_rising(keys, (x, y) => is_listed(x, y, pairs))
  claim has_no_repeats(keys)

  prove every later in 0..keys.size {
    every earlier in 0..later { keys[earlier] != keys[later] }
  } by {
    if earlier < later - 1 { own_order_reaches(keys, pairs, earlier, later - 1) }
  }
}

proof fn own_order_reaches(keys: [List<Value>], pairs: List<KeyPair>, earlier: Int, later: Int) {
  require is_transitive(pairs), is_rising(keys, (x, y) => is_listed(x, y, pairs))
  require 0 <= earlier < later < keys.size
  decreases later
  claim is_listed(keys[earlier], keys[later], pairs)

  if earlier < later - 1 { own_order_reaches(keys, pairs, earlier, later - 1) }
}

// This is just `Stream.push`, with the steps that say when it succeeds in a built-in order.
fn push_sorted(edit stream: Stream, row: Row, is_descending: Bool) -> Record? fails RowError {
  spec folder = old stream.folder
  spec next = folder.key_in(row)
  spec is_sorted = (old stream.latest_key) is not some(latest)
    or folder.parent_keys() == [next]
    or goes_before(latest, next, is_descending)

  proved require stream.comes_before == built_in_order(is_descending)
  proved require are_sorted(stream.keys(), is_descending), is_sortable(stream.keys() + [next])
  claim succeeds
    == (is_sorted and may_follow(folder.shape, folder.columns, (old stream).rows(), row))
  claim if succeeds { are_sorted(stream.keys(), is_descending) }

  proof if is_sorted { only_the_current_parent_matters(stream, row, is_descending) }
  prove folder.admits(row) == rules.is_well_formed(folder.shape, folder.columns, row)

  // A later key doesn't tie with the latest one, so the Stream has no cause to refuse it.
  proof if stream.latest_key is some(latest) {
    prove stream.keys().has(latest)
    prove latest.size == next.size
    value.key_order_is_one_way(latest, next)
  }

  stream.push(row)
}

// A Stream forgets the parents that it has returned, but a row in order can't disagree with those.
proof fn only_the_current_parent_matters(stream: Stream, row: Row, is_descending: Bool) {
  spec next = stream.folder.key_in(row)

  require are_sorted(stream.keys(), is_descending)
  require is_sortable(stream.keys() + [next])
  require if stream.latest_key is some(latest) {
    stream.folder.parent_keys() == [next] or goes_before(latest, next, is_descending)
  }

  claim contradicts(stream.folder.shape, stream.folder.columns, stream.rows(), row)
    == (stream.folder.parent_keys() == [next]
      and contradicts(stream.folder.shape, stream.folder.columns, stream.folder.rows, row))

  sorted_keys_differ(stream.keys(), is_descending)
  if stream.folder.parent_keys() != [next] {
    sorted_keys_differ(stream.keys() + [next], is_descending)
  }

  rules.first_keys_are_the_keys(
    stream.returned_rows,
    stream.folder.shape.key_columns(stream.folder.columns),
  )
}

proof fn some_keys_are_sortable(keys: [List<Value>], all_keys: [List<Value>]) {
  require is_sortable(all_keys), every key in keys { all_keys.has(key) }
  claim is_sortable(keys)
}
