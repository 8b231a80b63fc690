// Compares the package with a slow model that is written from SPEC.md: group the rows by key, and
// then do the same for each slot inside each group. Shapes and rows are generated.

import random
import rowfold {
  ChildConflict, Conflict, Folder, Record, RowError, Shape, ShapeError, Stream, Value,
}

// With so few values, rows often repeat a key, disagree, or have a null one.
const cells: List<Value> = [:null, :int(0), :int(1), :text("1")]
const columns: [Str] = ["a", "b", "c", "d", "e", "f"]

type Row = List<Value>
type Kind = list | value_list | child | required_child
data Nesting { kind: Kind, key: List<Int>, fields: List<Int>, slots: List<Nesting> }
data Object { key: List<Value>, values: List<Value>, lists: List<List<Object>> }

fn cells_at(row: Row, positions: [Int]) -> List<Value> { positions.map(at => row[at]) }

fn is_single(nesting: Nesting) -> Bool { nesting.kind is :child | :required_child }

// Returns none if two rows disagree about an object.
fn model(nesting: Nesting, rows: [Row]) -> List<Object>? {
  var objects = List<Object>()
  for first in rows {
    key = cells_at(first, nesting.key)
    if key.all(cell => cell is :null) or objects.any(object => object.key == key) { continue }

    group = rows.filter(row => cells_at(row, nesting.key) == key)
    values = cells_at(first, nesting.fields)
    if group.any(row => cells_at(row, nesting.fields) != values) { return none }

    var lists = List<List<Object>>()
    for inner in nesting.slots {
      if is_single(inner)
          and group.any(row => cells_at(row, inner.key) != cells_at(first, inner.key)) {
        return none
      }

      lists.push(try model(inner, group))
    }

    objects.push(Object { key, values, lists })
  }

  objects
}

// Each test runs with a shape that has only lists, and with one that has children of every kind.
fn each_random_nesting(edit rng: random.Rng) -> Nesting {
  kinds: List<Kind> = if each(true, false) { [:list] } else { copy Kind.all }
  var nesting = random_nesting(edit rng, :list, kinds, 3)
  redraw_mixed_keys(edit rng, edit nesting, [])
  nesting
}

// Whether a key has both a column that's in a key above it and one that isn't.
fn is_mixed(key: [Int], above: [Int]) -> Bool { 0 < key.count(at => above.has(at)) < key.size }

// A shape with a mixed key is refused, so there would be nothing to fold.
fn redraw_mixed_keys(edit rng: random.Rng, edit nesting: Nesting, above: [Int]) {
  while is_mixed(nesting.key, above) {
    nesting.key = List.filled_by(nesting.key.size, _ => rng.below(columns.size))
  }

  keys = above + nesting.key
  for edit inner in nesting.slots { redraw_mixed_keys(edit rng, edit inner, keys) }
}

fn random_nesting(edit rng: random.Rng, kind: Kind, kinds: [Kind], depth: Int) -> Nesting {
  key = List.filled_by(1 + rng.below(2), _ => rng.below(columns.size))
  if kind is :value_list {
    return Nesting { kind, key, fields: [rng.below(columns.size)], slots: [] }
  }

  fields = List.filled_by(rng.below(3), _ => rng.below(columns.size))
  slots = List.filled_by(rng.below(depth + 1), _ => {
    inner = kinds[rng.below(kinds.size)]
    random_nesting(edit rng, inner, kinds, depth - 1)
  })

  Nesting { kind, key, fields, slots }
}

// Most rows are an earlier one with a single cell changed, much as a join's are.
fn random_rows(edit rng: random.Rng) -> List<Row> {
  var rows = List<Row>()
  for _ in 0..rng.below(40) {
    if rows.is_empty() or rng.below(5) == 0 {
      rows.push(List.filled_by(columns.size, _ => cells[rng.below(cells.size)]))
    } else {
      var row = copy rows[rng.below(rows.size)]
      row[rng.below(columns.size)] = cells[rng.below(cells.size)]
      rows.push(row)
    }
  }

  rows
}

fn shape_of(nesting: Nesting) -> Shape {
  var shape = Shape.keyed_by(nesting.key.map(at => columns[at]))
  for index, at in nesting.fields { shape = shape.field("field{index}", column: columns[at]) }
  for index, inner in nesting.slots {
    name = "child{index}"
    shape = match inner.kind {
      :list => shape.list(name, shape_of(inner))
      :child => shape.child(name, shape_of(inner))
      :required_child => shape.required_child(name, shape_of(inner))
      :value_list =>
        shape.value_list(name, columns[inner.fields[0]], inner.key.map(at => columns[at]))
    }
  }

  shape
}

// An error for each mixed key, in the shape's order, with a child before its own children.
fn model_mixed_keys(nesting: Nesting, path: List<Text>, above: [Int]) -> List<ShapeError> {
  var errors = List<ShapeError>()
  if is_mixed(nesting.key, above) {
    errors.push(:repeated_key_column(path, columns[nesting.key.filter(at => above.has(at))[0]]))
  }

  for index, inner in nesting.slots {
    errors.append(model_mixed_keys(inner, path + ["child{index}"], above + nesting.key))
  }

  errors
}

test "a shape is refused for its first mixed key, unless it has another fault" (seed: Int) {
  var rng = random.new(seed)
  nesting = random_nesting(edit rng, :list, Kind.all, 3)
  shape = shape_of(nesting)
  if model_mixed_keys(nesting, [], []).first() is some(first) {
    expect Folder.new(shape, columns) fails error and error == first
  } else {
    expect Folder.new(shape, columns) succeeds
  }

  expect Folder.new(shape.list("last", Shape.keyed_by([])), columns) fails :empty_key(["last"])
}

fn objects_of(records: [Record]) -> List<Object> {
  records.map(record => Object {
    key: record.key,
    values: record.values,
    lists: record.lists.map(list => objects_of(list)),
  })
}

// The path and the keys that lead to the first required child that a row lacks.
fn model_missing(nesting: Nesting, row: Row, path: List<Text>, above: List<Row>) -> Verdict? {
  key = cells_at(row, nesting.key)
  if key.all(cell => cell is :null) {
    return if nesting.kind is :required_child { :lacks(path, above) } else { none }
  }

  for index, inner in nesting.slots {
    if model_missing(inner, row, path + ["child{index}"], above + [key]) is some(verdict) {
      return verdict
    }
  }

  none
}

type Verdict =
  | accepted
  | no_parent
  | lacks(path: List<Text>, keys: List<Row>)
  | disagrees
  | out_of_order

fn verdict_on(nesting: Nesting, accepted: [Row], row: Row) -> Verdict {
  if cells_at(row, nesting.key).all(cell => cell is :null) { return :no_parent }
  if model_missing(nesting, row, [], []) is some(verdict) { return verdict }
  if model(nesting, accepted + [row]) is none { :disagrees } else { :accepted }
}

fn verdict_of(error: RowError) -> Verdict {
  match error {
    :null_parent_key(_) => :no_parent
    :missing_child(_, path, keys) => :lacks(path, keys)
    :conflict(_) | :different_child(_) => :disagrees
    :out_of_order(_, _, _) => :out_of_order
    :wrong_width(_, _, _) => panic("every row has the right width")
  }
}

// `cells` with null moved to the end is in ascending order.
fn sort_key(nesting: Nesting, row: Row) -> List<Int> {
  cells_at(row, nesting.key).map(cell => if cell is :null {
    cells.size
  } else {
    cells.find(cell) else panic("unknown cell")
  })
}

test "a Folder refuses the rows that the model does, and folds the rest as it does" (seed: Int) {
  var rng = random.new(seed)
  nesting = each_random_nesting(edit rng)
  var folder = Folder.new(shape_of(nesting), columns), accepted = List<Row>()
  for row in random_rows(edit rng) {
    var verdict = Verdict.accepted
    folder.push(row) catch error { verdict = verdict_of(error) }
    expect verdict == verdict_on(nesting, accepted, row)
    if verdict is :accepted { accepted.push(row) }
  }

  expect model(nesting, accepted) == objects_of(folder.finish())
}

test "a Stream refuses a row that goes back, and otherwise gives what fold does" (
  seed: Int,
  is_sorted: Bool,
) {
  var rng = random.new(seed)
  nesting = each_random_nesting(edit rng)
  var rows = random_rows(edit rng)
  if is_sorted { rows.sort_by(row => sort_key(nesting, row)) }

  var stream = Stream.new(shape_of(nesting), columns)
  var accepted = List<Row>()
  var records = List<Record>()
  takes_parents = each(false, true)
  for row in rows {
    while takes_parents and rng.below(4) == 0 {
      // What's taken is all that has been accepted and not yet handed back.
      objects = try model(nesting, accepted)
      held = objects[records.size..]
      if stream.take_parent() is some(record) {
        expect objects_of([record]) == held
        records.push(record)
      } else {
        expect held == []
      }
    }

    var expected = verdict_on(nesting, accepted, row), verdict = Verdict.accepted
    goes_back = accepted.any(earlier => sort_key(nesting, row) < sort_key(nesting, earlier))
      or records.any(record => record.key == cells_at(row, nesting.key))
    if goes_back and expected is :accepted | :disagrees { expected = :out_of_order }

    finished = stream.push(row) catch error {
      verdict = verdict_of(error)
      none
    }

    expect verdict == expected
    if verdict is :accepted { accepted.push(row) }
    if finished is some(record) { records.push(record) }
  }

  if stream.finish() is some(record) { records.push(record) }
  expect model(nesting, accepted) == objects_of(records)
  expect records == rowfold.fold(shape_of(nesting), columns, accepted)
}

// How the last of `rows` disagrees with an earlier one. Each row comes with its number. `path`
// leads to this level, and `above` has the keys of the objects on the way.
fn model_conflict(
  nesting: Nesting,
  rows: [(Int, Row)],
  path: List<Text>,
  above: List<Row>,
) -> RowError? {
  (number, row) = rows[rows.size - 1]
  key = cells_at(row, nesting.key)
  if is_single(nesting) and cells_at(rows[0].1, nesting.key) != key {
    return :different_child(ChildConflict {
      path,
      keys: above,
      first_row: rows[0].0,
      first_key: cells_at(rows[0].1, nesting.key),
      row: number,
      key,
    })
  }

  if key.all(cell => cell is :null) { return none }

  group = rows.filter(((_, other)) => cells_at(other, nesting.key) == key)
  (first_row, first) = group[0]
  for index, at in nesting.fields {
    if first[at] == row[at] { continue }
    return :conflict(Conflict {
      path,
      keys: above + [key],
      field: if nesting.kind is :value_list { Text(columns[at]) } else { "field{index}" },
      first_row,
      first_value: first[at],
      row: number,
      value: row[at],
    })
  }

  for index, inner in nesting.slots {
    if model_conflict(inner, group, path + ["child{index}"], above + [key]) is some(error) {
      return error
    }
  }

  none
}

test "a conflict names the object, the field and the rows that the model does" (seed: Int) {
  var rng = random.new(seed)
  nesting = each_random_nesting(edit rng)
  var folder = Folder.new(shape_of(nesting), columns), accepted = List<(Int, Row)>()
  for index, row in random_rows(edit rng) {
    // A missing child is reported ahead of any disagreement.
    expected = if model_missing(nesting, row, [], []) is none {
      model_conflict(nesting, accepted + [(index + 1, row)], [], [])
    } else {
      none
    }

    folder.push(row) catch error {
      if verdict_of(error) is :disagrees {
        expect expected == error
      } else {
        expect expected is none
      }

      continue
    }

    expect expected is none
    accepted.push((index + 1, row))
  }
}

fn model_json(nesting: Nesting, object: Object) -> Text {
  var members = List<Text>()
  for index, value in object.values { members.push("\"field{index}\":{value}") }
  for index, inner in nesting.slots {
    children = object.lists[index]
    written = match inner.kind {
      :list => "[{children.map(child => model_json(inner, child)).join(",")}]"
      :child | :required_child => if children is [child] {
        model_json(inner, child)
      } else {
        "null"
      }
      :value_list => "[{children.map(child => "{child.values[0]}").join(",")}]"
    }

    members.push("\"child{index}\":{written}")
  }

  "\{{members.join(",")}}"
}

fn expect_found_by_name(nesting: Nesting, objects: [Object], records: [Record]) {
  expect records.size == objects.size
  for at, record in records {
    for index, inner in nesting.slots {
      (name, children) = ("child{index}", objects[at].lists[index])
      expect record.field(name) is none
      expect (record.list(name) is not none) == (inner.kind is :list)
      expect (record.value_list(name) is not none) == (inner.kind is :value_list)
      expect (record.child(name) is not none) == is_single(inner)
      if record.child(name) is some(none) { expect children.is_empty() }
      if record.child(name) is some(some(found)) { expect_found_by_name(inner, children, [found]) }
      if record.list(name) is some(found) { expect_found_by_name(inner, children, found) }
      if record.value_list(name) is some(found) {
        expect found == children.map(child => child.values[0])
      }
    }
  }
}

test "a record's JSON, and what's read from it by name, are the model's" (seed: Int) {
  var rng = random.new(seed)
  nesting = each_random_nesting(edit rng)
  var accepted = List<Row>()
  for row in random_rows(edit rng) {
    if verdict_on(nesting, accepted, row) is :accepted { accepted.push(row) }
  }

  objects = try model(nesting, accepted)
  records = rowfold.fold(shape_of(nesting), columns, accepted)
  expect records.map(record => record.json()) == objects.map(object => model_json(nesting, object))
  expect_found_by_name(nesting, objects, records)
}
