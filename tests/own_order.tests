// A Stream in a caller's own order, which may let ties through, as `<=` does.

import rowfold { Record, RowError, Shape, Stream, Value }
import ./helpers { not_descending, row, rows }

const columns: [Str] = ["k", "i"]

fn shape() -> Shape {
  Shape.keyed_by(["k"]).field("k").list("items", Shape.keyed_by(["i"]).field("i"))
}

// Returns the JSON of the parent that this row completes, or "" if there is none.
fn push_for_json(edit stream: Stream, cells: [Value]) -> Text { stream.push(cells)?.json() else "" }

fn lowercased(key: [Value]) -> Text {
  :text(name) = key[0] else panic("the key is a name")
  name.lower_ascii()
}

fn name_is_less(a: [Value], b: [Value]) -> Bool { lowercased(a) < lowercased(b) }
fn name_is_at_most(a: [Value], b: [Value]) -> Bool { lowercased(a) <= lowercased(b) }
fn differs(a: [Value], b: [Value]) -> Bool { a != b }

test "a stream can follow the database's collation, and refuses different keys that tie in it" {
  var stream = Stream.new(Shape.keyed_by(["name"]).field("name"), ["name"], name_is_less)
  expect push_for_json(edit stream, row("ann")) == ""
  expect push_for_json(edit stream, row("Bo")) == `{"name":"ann"}`
  expect push_for_json(edit stream, row("bo")) fails :out_of_order(3, _, _)
}

test "names that tie are refused, whether the order is written with <= or with <" {
  var stream = if each(true, false) {
    Stream.new(shape(), columns, name_is_at_most)
  } else {
    Stream.new(shape(), columns, name_is_less)
  }

  expect push_for_json(edit stream, row("Bo 1")) == ""
  expect push_for_json(edit stream, row("bo 2")) fails :out_of_order(
    2,
    [:text("bo")],
    [:text("Bo")],
  )
  expect push_for_json(edit stream, row("Bo 3")) == ""
  expect push_for_json(edit stream, row("Cy 4")) == `{"k":"Bo","items":[{"i":1},{"i":3}]}`
  expect stream.finish()?.json() == `{"k":"Cy","items":[{"i":4}]}`
}

test "decimals that tie are refused in an order like <=" {
  (short, long) = (try Value.of_decimal("1.0"), try Value.of_decimal("1.00"))
  var stream = Stream.new(shape(), columns, not_descending)
  expect push_for_json(edit stream, [short, :int(1)]) == ""
  expect push_for_json(edit stream, [long, :int(2)]) fails :out_of_order(2, _, _)
  expect push_for_json(edit stream, [short, :int(3)]) == ""
  expect stream.finish()?.json() == `{"k":1.0,"items":[{"i":1},{"i":3}]}`
}

test "an order like <= takes the same key and a later one, and refuses an earlier one" {
  var stream = Stream.new(shape(), columns, not_descending)
  expect push_for_json(edit stream, row("1 1")) == ""
  expect push_for_json(edit stream, row("1 2")) == ""
  expect push_for_json(edit stream, row("2 3")) == `{"k":1,"items":[{"i":1},{"i":2}]}`
  expect push_for_json(edit stream, row("1 4")) fails :out_of_order(4, [:int(1)], [:int(2)])
  expect push_for_json(edit stream, row("3 5")) == `{"k":2,"items":[{"i":3}]}`
  expect stream.finish()?.json() == `{"k":3,"items":[{"i":5}]}`
}

test "!= ties every pair of keys, so it never gets past the first parent" {
  var stream = Stream.new(shape(), columns, differs)
  expect push_for_json(edit stream, row("1 1")) == ""
  expect push_for_json(edit stream, row("2 2")) fails :out_of_order(2, [:int(2)], [:int(1)])
  expect push_for_json(edit stream, row("1 3")) == ""
  expect stream.finish()?.json() == `{"k":1,"items":[{"i":1},{"i":3}]}`
}

test "names that tie are two parents to fold" {
  parents = rowfold.fold(shape(), columns, rows(["Bo 1", "bo 2", "Bo 3", "Cy 4"]))
  expect parents.map(parent => parent.json()) == [
    `{"k":"Bo","items":[{"i":1},{"i":3}]}`,
    `{"k":"bo","items":[{"i":2}]}`,
    `{"k":"Cy","items":[{"i":4}]}`,
  ]
}

// This goes round in a circle: "9" is before "10", which is before "1a", which is before "9".
fn as_numbers_or_bytes(a: [Value], b: [Value]) -> Bool {
  (:text(left), :text(right)) = (a[0], b[0]) else panic("the keys are texts")
  if left.to_int() is some(x) and right.to_int() is some(y) { x < y } else { left < right }
}

test "an order that goes round in a circle splits a parent that fold keeps whole" {
  listed = Shape.keyed_by(["k"]).field("k").value_list("items", column: "i")
  given: List<List<Value>> = [
    [:text("9"), :int(1)],
    [:text("10"), :int(2)],
    [:text("1a"), :int(3)],
    [:text("9"), :int(4)],
  ]

  var stream = Stream.new(listed, columns, as_numbers_or_bytes)
  expect push_for_json(edit stream, given[0]) == ""
  expect push_for_json(edit stream, given[1]) == `{"k":"9","items":[1]}`
  expect push_for_json(edit stream, given[2]) == `{"k":"10","items":[2]}`
  expect push_for_json(edit stream, given[3]) == `{"k":"1a","items":[3]}`
  expect stream.finish()?.json() == `{"k":"9","items":[4]}`

  parents = rowfold.fold(listed, columns, given)
  var out = "["
  parents[0].write_json(edit out)
  expect parents.size == 3 and out == `[{"k":"9","items":[1,4]}`
}

// With so few keys and ranks, rows often tie or go back to an earlier parent.
type Key = Int where 0 <= it <= 3
type Rank = Int where 0 <= it <= 2
type Index = Int where 0 <= it <= 12

fn key_in(cells: [Value]) -> Int {
  :int(key) = cells[0] else panic("the key is an int")
  key
}

data Outcome {
  accepted: List<List<Value>> = [],
  errors: List<RowError> = [],
  parents: List<Record> = [],
}

// Streams a row for each key, and goes on past errors. It takes the current parent before each row
// whose index is in `takes`.
fn outcome_of(
  keys: [Key],
  take comes_before: fn([Value], [Value]) -> Bool,
  takes: [Index] = [],
) -> Outcome {
  var stream = Stream.new(shape(), columns, comes_before), outcome = Outcome {}
  for item, key in keys {
    if takes.any(at => at == item) and stream.take_parent() is some(parent) {
      outcome.parents.push(parent)
    }

    cells = row("{key} {item}")
    finished = stream.push(cells) catch error {
      outcome.errors.push(error)
      continue
    }

    outcome.accepted.push(cells)
    if finished is some(parent) { outcome.parents.push(parent) }
  }

  if stream.finish() is some(parent) { outcome.parents.push(parent) }
  outcome
}

fn by_rank(a: [Value], b: [Value], ranks: [Rank; 4], lets_ties_through: Bool) -> Bool {
  (left, right) = (ranks[key_in(a)], ranks[key_in(b)])
  if lets_ties_through { left <= right } else { left < right }
}

test "an order like <= gives just what one like < does, and each parent comes whole" (
  keys: List<Key>,
  ranks: [Rank; 4],
  some_takes: List<Index>,
) {
  takes: List<Index> = if each(false, true) { some_takes } else { [] }
  outcome = outcome_of(keys, by_rank(_, _, ranks, true), takes)
  expect outcome.parents == rowfold.fold(shape(), columns, outcome.accepted)
  expect outcome == outcome_of(keys, by_rank(_, _, ranks, false), takes)
}

fn by_table(a: [Value], b: [Value], is_before: [[Bool; 4]; 4]) -> Bool {
  is_before[key_in(a)][key_in(b)]
}

test "in any order at all, a key is refused if it goes back, ties or was just taken" (
  keys: List<Key>,
  is_before: [[Bool; 4]; 4],
  some_takes: List<Index>,
) {
  takes: List<Index> = if each(false, true) { some_takes } else { [] }
  var current = keys.first() else return
  var errors = List<RowError>(), is_taken = false
  for index, key in keys {
    if index > 0 and takes.any(at => at == index) { is_taken = true }
    ties = is_before[current][key] == is_before[key][current]
    is_refused = if key == current { is_taken } else { ties or is_before[key][current] }
    if is_refused {
      errors.push(:out_of_order(index + 1, [:int(key)], [:int(current)]))
    } else {
      current = key
      is_taken = false
    }
  }

  expect outcome_of(keys, by_table(_, _, is_before), takes).errors == errors
}
