// The terms that the laws in stream_laws.stet are written in, besides those of rules.stet.

part of proved

// What a caller may do with a Stream before finishing it.
pub type Step = push(Row) | take_parent

// A Stream in the default order, or else in `descending`.
fn new_stream(shape: Shape, columns: [Str], is_descending: Bool) -> Stream fails ShapeError {
  claim if succeeds { result.comes_before == built_in_order(is_descending) }

  if is_descending {
    Stream.new(shape, columns, rowfold.descending)
  } else {
    Stream.new(shape, columns)
  }
}

fn built_in_order(is_descending: Bool) -> fn([Value], [Value]) -> Bool {
  if is_descending { rowfold.descending } else { value.ascending }
}

spec fn goes_before(a: [Value], b: [Value], is_descending: Bool) -> Bool {
  if is_descending { key_sorts_before(b, a) } else { key_sorts_before(a, b) }
}

// Whether the row at `at` has the same parent as the row before it, or one that goes after that.
spec fn is_sorted_at(rows: [Row], key_columns: [Int], at: Int, is_descending: Bool) -> Bool {
  if not 0 < at < rows.size { return true }
  (previous, key) = (cells(rows[at - 1], key_columns), cells(rows[at], key_columns))
  previous == key or goes_before(previous, key, is_descending)
}

spec fn keys_in(rows: [Row], key_columns: [Int]) -> [List<Value>] {
  rows.map(row => cells(row, key_columns))
}

// An order of a caller's own is a list of these, each of which puts its first key before its
// second.
pub type KeyPair = (List<Value>, List<Value>)

fn is_listed(a: [Value], b: [Value], pairs: [KeyPair]) -> Bool {
  pairs.any(pair => pair.0 == a and pair.1 == b)
}

spec fn is_transitive(pairs: [KeyPair]) -> Bool {
  every first in pairs {
    every second in pairs {
      if first.1 == second.0 { pairs.has((first.0, second.1)) }
    }
  }
}
