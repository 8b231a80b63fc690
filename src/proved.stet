// Laws about several calls. This file is only here for its proofs.

import ../rowfold
import ./folder { Folder }
import ./record { Record }
import ./rules { Row, cells, is_fold, keys_of }
import ./shape { Shape, ShapeError, has_no_repeats }
import ./stream { Stream, is_rising }
import ./value { Value, is_sortable, key_sorts_before }

// A join's repeats do no harm: an accepted row may come again, and the second time it adds nothing.
pub fn push_once_and_twice(edit once: Folder, edit twice: Folder, row: [Value]) {
  proved require identical(once, twice)
  claim succeeds and twice.has_same_objects(once)

  once.push(row) catch _ { return }
  twice.push(row)
  twice.push(row)
}

// Nor does a repeat ever split its parent in a stream.
pub fn repeat_ends_parent(edit stream: Stream, row: [Value]) -> Bool {
  claim succeeds and not result

  _ = stream.push(row) catch _ { return false }
  stream.push(row) is not none
}

// Whatever rows arrive, and even if the caller goes on past those that are refused, a Stream never
// returns one parent in two pieces.
pub fn streamed_parents(
  shape: Shape,
  columns: [Str],
  rows: [Row],
  is_descending: Bool,
) -> List<Record> fails ShapeError {
  claim if succeeds and every key in keys_of(result) { is_sortable(key) } {
    has_no_repeats(keys_of(result))
  }

  var stream = if is_descending {
    Stream.new(shape, columns, rowfold.descending)
  } else {
    Stream.new(shape, columns)
  }

  var parents = List<Record>()
  for row in rows {
    invariant parents == stream.returned

    finished = stream.push(row) catch _ { continue }
    if finished is some(parent) { parents.push(parent) }
  }

  spec keys = keys_of(stream.returned) + stream.folder.parent_keys()
  prove is_in_order(keys, is_descending)
  if stream.finish() is some(parent) { parents.push(parent) }
  prove keys_of(parents) == keys
  proof if every key in keys { is_sortable(key) } { keys_in_order_differ(keys, is_descending) }
  parents
}

spec fn goes_before(a: [Value], b: [Value], is_descending: Bool) -> Bool {
  if is_descending { key_sorts_before(b, a) } else { key_sorts_before(a, b) }
}

spec fn is_in_order(keys: [List<Value>], is_descending: Bool) -> Bool {
  every at in 1..keys.size { goes_before(keys[at - 1], keys[at], is_descending) }
}

proof fn keys_in_order_differ(keys: [List<Value>], is_descending: Bool) {
  require is_in_order(keys, is_descending), every key in keys { is_sortable(key) }
  claim has_no_repeats(keys)

  prove every later in 0..keys.size {
    every earlier in 0..later { keys[earlier] != keys[later] }
  } by {
    order_reaches(keys, is_descending, earlier, later)
    value.no_key_sorts_before_itself(keys[later])
  }
}

proof fn order_reaches(keys: [List<Value>], is_descending: Bool, earlier: Int, later: Int) {
  require is_in_order(keys, is_descending), every key in keys { is_sortable(key) }
  require 0 <= earlier < later < keys.size
  decreases later
  claim goes_before(keys[earlier], keys[later], is_descending)

  if earlier < later - 1 {
    order_reaches(keys, is_descending, earlier, later - 1)
    if is_descending {
      value.key_order_is_transitive(keys[later], keys[later - 1], keys[earlier])
    } else {
      value.key_order_is_transitive(keys[earlier], keys[later - 1], keys[later])
    }
  }
}
