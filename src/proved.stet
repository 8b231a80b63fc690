// Laws about several calls. This file is only here for its proofs.

import ../rowfold
import ./folder { Folder }
import ./record { Record }
import ./row_error { RowError }
import ./rules { Row, cells, contradicts, is_fold, keys_of, may_follow }
import ./shape as shapes { Shape, ShapeError, has_no_repeats }
import ./stream { Stream, is_rising, listed }
import ./value { Value, is_sortable, key_sorts_before }

// A caller gets back exactly the float that they gave, and a NaN for a NaN.
pub proof fn float_reads_back(number: F64) {
  claim Value.of_float(number) is :float(float)
    and if number.is_nan() { float.number().is_nan() } else { identical(float.number(), number) }
}

// `fold`, a Folder and a Stream each accept only a shape that fits, and give what their rows fold
// into. So none of them gives a child that the rows don't have.
pub proof fn no_child_is_invented(shape: Shape, columns: [Str], rows: [Row], records: [Record]) {
  require shape.fits(columns), is_fold(shape, columns, rows, records)
  claim rules.are_real(shape, columns, [], rows, records)

  rules.fold_is_real(shape, columns, [], rows, records)
}

// A list of values has exactly one entry for each child's key, and that's the value in each of the
// child's rows. `is_fold` holds of the children in each slot, so this does at any depth.
pub proof fn value_list_has_each_child_once(
  shape: Shape,
  columns: [Str],
  rows: [Row],
  records: [Record],
  record: Record,
  at: Int,
) {
  require shape.fits(columns), is_fold(shape, columns, rows, records), records.has(record)
  require 0 <= at < shape.slots.size, shape.slots[at].kind is :value_list

  spec slot = shape.slots[at]
  spec own_rows = rules.rows_with(rows, shape.key_columns(columns), record.key)
  spec key_columns = slot.shape.key_columns(columns)
  spec keys = rules.first_keys(own_rows, key_columns)
  claim has_no_repeats(keys)
  claim every row in own_rows {
    rules.all_null(row, key_columns) or keys.has(cells(row, key_columns))
  }

  claim if record.value_list(slot.name) returns found {
    found is some(values) and values.size == keys.size and every place, key in keys {
      every row in rules.rows_with(own_rows, key_columns, key) {
        cells(row, slot.shape.field_columns(columns)) == [values[place]]
      }
    }
  }

  rules.first_keys_are_the_keys(own_rows, key_columns)
  prove record.names.slots == shape.labels()
    and is_fold(slot.shape, columns, own_rows, record.lists[at])
  prove record.names.slots[at].name == slot.name and record.names.slots[at].kind is :value_list
  shapes.names_one_slot(shape, columns, at)
  prove every other, label in record.names.slots { other == at or label.name != slot.name }
}

// A join's repeats do no harm: an accepted row may come again, and the second time it adds nothing.
pub fn push_once_and_twice(edit once: Folder, edit twice: Folder, row: [Value]) {
  proved require identical(once, twice)
  claim succeeds and twice.has_same_objects(once)

  once.push(row) catch _ { return }
  twice.push(row)
  prove identical(once, twice)
  twice.push(row)
}

// Nor does a repeat ever split its parent in a stream.
pub fn repeat_ends_parent(edit stream: Stream, row: [Value]) -> Bool {
  claim succeeds and not result

  _ = stream.push(row) catch _ { return false }
  stream.push(row) is not none
}

// What a caller may do with a Stream before finishing it.
pub type Step = push(Row) | take_parent

// Whatever rows arrive, and even if the caller goes on past those that are refused or takes the
// current parent, a Stream never returns one parent in two pieces.
pub fn streamed_parents(
  shape: Shape,
  columns: [Str],
  steps: [Step],
  is_descending: Bool,
) -> List<Record> fails ShapeError {
  claim if succeeds and is_sortable(keys_of(result)) { has_no_repeats(keys_of(result)) }

  var stream = new_stream(shape, columns, is_descending), parents = List<Record>()
  for step in steps {
    invariant parents == stream.returned

    finished = match step {
      :push(row) => stream.push(row) catch _ { continue }
      :take_parent => stream.take_parent()
    }

    if finished is some(parent) { parents.push(parent) }
  }

  spec keys = stream.keys()
  prove every at in 1..keys.size { keys[at - 1].size == keys[at].size }
  prove are_sorted(keys, is_descending) by { cases is_descending }
  if stream.finish() is some(parent) { parents.push(parent) }
  prove keys_of(parents) == keys
  proof if is_sortable(keys) { sorted_keys_differ(keys, is_descending) }
  parents
}

// A Stream accepts all the rows exactly when `fold` would and they're sorted. It then gives what
// they fold into.
pub fn streamed(shape: Shape, columns: [Str], rows: [Row], is_descending: Bool) -> List<Record>
    fails ShapeError | RowError {
  spec key_columns = shape.key_columns(columns)
  spec all_keys = keys_in(rows, key_columns)

  proved require is_sortable(all_keys)
  claim succeeds
    == (shape.fits(columns) and every at, row in rows {
      may_follow(shape, columns, rows[..at], row)
        and is_sorted_at(rows, key_columns, at, is_descending)
    })

  claim if succeeds { is_fold(shape, columns, rows, result) }

  var stream = new_stream(shape, columns, is_descending), parents = List<Record>()
  for done, row in rows {
    invariant parents == stream.returned and stream.rows() == rows[..done]
    invariant every key in stream.keys() { all_keys.has(key) }
    invariant are_sorted(stream.keys(), is_descending)
    invariant stream.folder.parent_keys()
      == if done == 0 { [] } else { [cells(rows[done - 1], key_columns)] }
    invariant if done == 0 { stream.latest_key is none }
    invariant every at in 0..done {
      may_follow(shape, columns, rows[..at], rows[at])
        and is_sorted_at(rows, key_columns, at, is_descending)
    }

    spec next = stream.folder.key_in(row)
    prove next == cells(row, key_columns) and next == all_keys[done]
    proof some_keys_are_sortable(stream.keys() + [next], all_keys)
    finished = push_sorted(edit stream, row, is_descending)
    if finished is some(parent) { parents.push(parent) }
  }

  proof some_keys_are_sortable(stream.keys(), all_keys)
  proof sorted_keys_differ(stream.keys(), is_descending)
  if stream.finish() is some(parent) { parents.push(parent) }
  parents
}

// So whenever a Stream accepts all the rows, `fold` does too, and their records are equal.
pub fn stream_matches_fold(shape: Shape, columns: [Str], rows: [Row], is_descending: Bool) -> Bool {
  proved require is_sortable(keys_in(rows, shape.key_columns(columns)))
  claim succeeds and result

  from_stream = streamed(shape, columns, rows, is_descending) catch _ { return true }
  from_fold = rowfold.fold(shape, columns, rows)
  proof rules.fold_is_unique(shape, columns, rows, from_stream, from_fold)
  from_stream == from_fold
}

// A stored function is only proved for those that the package gives it. This one stands for a
// caller's own order, since `pairs` can say anything about any keys, so Stream's claims cover that.
pub fn streamed_in_own_order(
  shape: Shape,
  columns: [Str],
  steps: [Step],
  pairs: List<KeyPair>,
) -> List<Record> fails ShapeError {
  // A Stream never moves on to a key that the order also puts before the current one.
  claim if succeeds {
    every at in 1..result.size { not is_listed(result[at].key, result[at - 1].key, pairs) }
  }

  // Whether the order is like `<` or like `<=`, no parent comes in two pieces.
  claim if succeeds and is_transitive(pairs) { has_no_repeats(keys_of(result)) }

  var stream = Stream.new(shape, columns, is_listed(_, _, pairs)), parents = List<Record>()
  for step in steps {
    invariant parents == stream.returned

    finished = match step {
      :push(row) => stream.push(row) catch _ { continue }
      :take_parent => stream.take_parent()
    }

    if finished is some(parent) { parents.push(parent) }
  }

  spec keys = stream.keys()
  prove is_rising(keys, (x, y) => is_listed(x, y, pairs))
  if stream.finish() is some(parent) { parents.push(parent) }
  prove keys_of(parents) == keys
  proof if is_transitive(pairs) { rising_keys_differ(keys, pairs) }
  parents
}

// Taking a parent gives exactly what finishing would have, and leaves nothing to hand back.
pub fn taking_matches_finishing(edit asked: Stream, take finished: Stream) -> Bool {
  proved require identical(asked, finished)
  claim result

  spec folder = asked.folder
  taken = asked.take_parent()
  last = finished.finish()
  proof rules.fold_is_unique(folder.shape, folder.columns, folder.rows, listed(taken), listed(last))
  taken == last and asked.take_parent() is none
}

// Taking parents loses nothing. This returns the rows that were accepted and the records that were
// handed back, in any order at all: even one that goes round in a circle.
pub fn accepted_and_given(
  shape: Shape,
  columns: [Str],
  steps: [Step],
  pairs: List<KeyPair>,
) -> (List<Row>, List<Record>) fails ShapeError {
  claim if succeeds {
    every row in result.0 { rules.is_in_one_of(shape, columns, row, result.1) }
  }

  var stream = Stream.new(shape, columns, is_listed(_, _, pairs))
  var accepted = List<Row>(), parents = List<Record>()
  for step in steps {
    invariant every row in accepted { not rules.all_null(row, shape.key_columns(columns)) }
    invariant every row in accepted {
      stream.folder.rows.has(row) or rules.is_in_one_of(shape, columns, row, parents)
    }

    spec held = stream.folder.rows
    finished = match step {
      :push(row) => stream.push(row) catch _ { continue }
      :take_parent => stream.take_parent()
    }

    if finished is some(parent) {
      proof parent_has_held_rows(shape, columns, accepted, held, parents, parent)
      parents.push(parent)
    }

    if step is :push(row) { accepted.push(row) }
  }

  spec held = stream.folder.rows
  if stream.finish() is some(parent) {
    proof parent_has_held_rows(shape, columns, accepted, held, parents, parent)
    parents.push(parent)
  }

  (accepted, parents)
}

proof fn parent_has_held_rows(
  shape: Shape,
  columns: [Str],
  accepted: [Row],
  held: [Row],
  parents: [Record],
  parent: Record,
) {
  require is_fold(shape, columns, held, [parent])
  require every row in accepted { not rules.all_null(row, shape.key_columns(columns)) }
  require every row in accepted {
    held.has(row) or rules.is_in_one_of(shape, columns, row, parents)
  }

  claim every row in accepted { rules.is_in_one_of(shape, columns, row, parents + [parent]) } by {
    rules.fold_has_every_row(shape, columns, held, [parent])
  }
}

pub type KeyPair = (List<Value>, List<Value>)

fn is_listed(a: [Value], b: [Value], pairs: [KeyPair]) -> Bool {
  pairs.any(pair => pair.0 == a and pair.1 == b)
}

spec fn is_transitive(pairs: [KeyPair]) -> Bool {
  every first in pairs {
    every second in pairs {
      if first.1 == second.0 { pairs.has((first.0, second.1)) }
    }
  }
}

proof fn rising_keys_differ(keys: [List<Value>], pairs: List<KeyPair>) {
  require is_transitive(pairs), is_rising(keys, (x, y) => is_listed(x, y, pairs))
  claim has_no_repeats(keys)

  prove every later in 0..keys.size {
    every earlier in 0..later { keys[earlier] != keys[later] }
  } by {
    if earlier < later - 1 { own_order_reaches(keys, pairs, earlier, later - 1) }
  }
}

proof fn own_order_reaches(keys: [List<Value>], pairs: List<KeyPair>, earlier: Int, later: Int) {
  require is_transitive(pairs), is_rising(keys, (x, y) => is_listed(x, y, pairs))
  require 0 <= earlier < later < keys.size
  decreases later
  claim is_listed(keys[earlier], keys[later], pairs)

  if earlier < later - 1 { own_order_reaches(keys, pairs, earlier, later - 1) }
}

fn new_stream(shape: Shape, columns: [Str], is_descending: Bool) -> Stream fails ShapeError {
  claim if succeeds { result.comes_before == built_in_order(is_descending) }

  if is_descending {
    Stream.new(shape, columns, rowfold.descending)
  } else {
    Stream.new(shape, columns)
  }
}

fn built_in_order(is_descending: Bool) -> fn([Value], [Value]) -> Bool {
  if is_descending { rowfold.descending } else { value.ascending }
}

// This is just `Stream.push`, with the steps that say when it succeeds in a built-in order.
fn push_sorted(edit stream: Stream, row: Row, is_descending: Bool) -> Record? fails RowError {
  spec folder = old stream.folder
  spec next = folder.key_in(row)
  spec is_sorted = (old stream.latest_key) is not some(latest)
    or folder.parent_keys() == [next]
    or goes_before(latest, next, is_descending)

  proved require stream.comes_before == built_in_order(is_descending)
  proved require are_sorted(stream.keys(), is_descending), is_sortable(stream.keys() + [next])
  claim succeeds
    == (is_sorted and may_follow(folder.shape, folder.columns, (old stream).rows(), row))
  claim if succeeds { are_sorted(stream.keys(), is_descending) }

  proof if is_sorted { only_the_current_parent_matters(stream, row, is_descending) }
  prove folder.admits(row) == rules.is_well_formed(folder.shape, folder.columns, row)

  // A later key doesn't tie with the latest one, so the Stream has no cause to refuse it.
  proof if stream.latest_key is some(latest) {
    prove stream.keys().has(latest)
    prove latest.size == next.size
    value.key_order_is_one_way(latest, next)
  }

  stream.push(row)
}

spec fn keys_in(rows: [Row], key_columns: [Int]) -> [List<Value>] {
  rows.map(row => cells(row, key_columns))
}

proof fn some_keys_are_sortable(keys: [List<Value>], all_keys: [List<Value>]) {
  require is_sortable(all_keys), every key in keys { all_keys.has(key) }
  claim is_sortable(keys)
}

// Whether the row at `at` has the same parent as the row before it, or one that goes after that.
spec fn is_sorted_at(rows: [Row], key_columns: [Int], at: Int, is_descending: Bool) -> Bool {
  if not 0 < at < rows.size { return true }
  (previous, key) = (cells(rows[at - 1], key_columns), cells(rows[at], key_columns))
  previous == key or goes_before(previous, key, is_descending)
}

// A Stream forgets the parents that it has returned, but a row in order can't disagree with those.
proof fn only_the_current_parent_matters(stream: Stream, row: Row, is_descending: Bool) {
  spec next = stream.folder.key_in(row)

  require are_sorted(stream.keys(), is_descending)
  require is_sortable(stream.keys() + [next])
  require if stream.latest_key is some(latest) {
    stream.folder.parent_keys() == [next] or goes_before(latest, next, is_descending)
  }

  claim contradicts(stream.folder.shape, stream.folder.columns, stream.rows(), row)
    == (stream.folder.parent_keys() == [next]
      and contradicts(stream.folder.shape, stream.folder.columns, stream.folder.rows, row))

  sorted_keys_differ(stream.keys(), is_descending)
  if stream.folder.parent_keys() != [next] {
    sorted_keys_differ(stream.keys() + [next], is_descending)
  }

  rules.first_keys_are_the_keys(
    stream.returned_rows,
    stream.folder.shape.key_columns(stream.folder.columns),
  )
}

spec fn goes_before(a: [Value], b: [Value], is_descending: Bool) -> Bool {
  if is_descending { key_sorts_before(b, a) } else { key_sorts_before(a, b) }
}

// Whether each key goes strictly before the next.
spec fn are_sorted(keys: [List<Value>], is_descending: Bool) -> Bool {
  every at in 1..keys.size { goes_before(keys[at - 1], keys[at], is_descending) }
}

proof fn sorted_keys_differ(keys: [List<Value>], is_descending: Bool) {
  require are_sorted(keys, is_descending), is_sortable(keys)
  claim has_no_repeats(keys)

  prove every later in 0..keys.size {
    every earlier in 0..later { keys[earlier] != keys[later] }
  } by {
    order_reaches(keys, is_descending, earlier, later)
    value.no_key_sorts_before_itself(keys[later])
  }
}

proof fn order_reaches(keys: [List<Value>], is_descending: Bool, earlier: Int, later: Int) {
  require are_sorted(keys, is_descending), is_sortable(keys)
  require 0 <= earlier < later < keys.size
  decreases later
  claim goes_before(keys[earlier], keys[later], is_descending)

  if earlier < later - 1 {
    order_reaches(keys, is_descending, earlier, later - 1)
    if is_descending {
      value.key_order_is_transitive(keys[later], keys[later - 1], keys[earlier])
    } else {
      // The same step, the other way round.
      value.key_order_is_transitive(keys[earlier], keys[later - 1], keys[later])
    }
  }
}
