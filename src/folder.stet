// Folds rows, in any order, into records.
//
// Each level of the shape has one flat table of its objects, so a row costs one lookup for each
// level however many children there are. The tables are only nested into records at the end.

part conflict_spec, folder_spec, history_spec, nesting_spec, single_spec

// The claims say nothing about a call that panics, so each index has to be proved too.
must only panic explicitly

import ./record { Record }
import ./row_error { ChildConflict, Conflict, RowError }
import ./rules { Row, all_null, cells, first_keys, is_filled_from, is_fold, keys_of, rows_with }
import ./shape {
  Level, Parent, Shape, ShapeError, are_within, is_layout, is_top_down, is_tree, levels_of,
}
import ./value { Value }

// `parent` is a position in the table of the level above, and is 0 at the top level.
type Identity { parent: Size, key: List<Value> }

type Object { first_row: Int, values: List<Value> }

// A Map keeps its entries in the order they were added, which is the order of first appearance.
type Table = Map<Identity, Object>

// For a level that's a single child, this has an item for each object of the level above: where its
// child is in this level's table, or none if that's absent. For any other level it's empty.
type Singles = List<Size?>

// Takes rows one at a time, in any order, and keeps one copy of each object.
pub unique type Folder {
  width: Size,
  levels: List<Level>,
  tables: List<Table>,
  singles: List<Singles>,
  has_singles: Bool,  // A shape that has none skips two passes over the levels for each row.
  pub readonly row_count: Int = 0,
  // What the Folder was given, which only claims can read. `rows` has those that it accepted.
  pub readonly shape: ProofOnly<Shape>,
  pub readonly columns: ProofOnly<List<Str>>,
  pub readonly rows: ProofOnly<List<Row>> = proof_only([]),
}
  claim @levels.size > 0 and @tables.size == @levels.size and is_tree(@levels)
  claim is_layout(@levels, @columns) and @levels[0].shape == @shape and @width == @columns.size
  claim stores(@levels, @tables, @rows)
  claim @singles.size == @levels.size and remembers(@levels, @tables, @singles, @rows)
  claim @has_singles == any level in @levels { level.kind.is_single }
  claim rules.are_consistent(@shape, @columns, @rows)
  claim has_no_orphans(@levels, @tables)
  claim every identity, _ in @tables[0] { identity.parent == 0 }

// `columns` names the values of each row, in order.
pub fn Folder.new(shape: Shape, columns: [Str]) -> Folder fails ShapeError {
  claim succeeds == shape.fits(columns)
  claim if succeeds {
    result.shape == shape
      and result.columns == columns
      and result.rows == []
      and result.row_count == 0
  }

  levels = levels_of(shape, columns)
  tables = List.filled(levels.size, Table())
  singles = List.filled(levels.size, Singles())
  proof remembers_nothing(levels, tables, singles)
  has_singles = levels.any(level => level.kind.is_single)
  Folder {
    width: columns.size,
    levels,
    tables,
    singles,
    has_singles,
    shape: proof_only(shape),
    columns: proof_only(columns),
  }
}

// Adds a row. A row that's refused adds nothing, so the caller may note the error and go on.
pub fn Folder.push(edit self, row: [Value]) fails RowError {
  claim fails == (not (old self).admits(row) or (old self).conflicts_with(row))
  claim succeeds == rules.may_follow(@shape, @columns, old @rows, row)
  claim if fails {
    @has_same_objects(old self)
  } else {
    is_merged(@levels, old @tables, @tables, row)
  }

  claim if (old @rows).has(row) { @has_same_objects(old self) }
  claim @rows == if succeeds { old @rows + [row] } else { old @rows }
  claim @row_count == old @row_count + 1
  claim if fails error { rules.is_reason(error, @shape, @columns, row, @row_count) }

  @admit(row)
  @merge(row)
}

// Counts a row, and refuses it unless it has the right width, a parent and each required child.
internal fn Folder.admit(edit self, row: [Value]) fails RowError {
  claim succeeds == @admits(row)
  claim succeeds == rules.is_well_formed(@shape, @columns, row)
  claim @row_count == old @row_count + 1
  claim if fails error { rules.is_reason(error, @shape, @columns, row, @row_count) }

  @row_count += 1
  if row.size != @width {
    fail :wrong_width(row: @row_count, expected: @width, found: row.size)
  }

  if is_all_null(row, @levels[0].key_columns) { fail :null_parent_key(row: @row_count) }
  proof lack_is_at_a_level(@levels, @columns, row)
  if not @has_singles { return }
  for index, level in @levels {
    if level.kind is :required_child
        and is_all_null(row, level.key_columns)
        and has_parent(@levels, row, index) {
      (path, keys) = way_to(@levels, row, index)
      fail :missing_child(row: @row_count, path, keys)
    }
  }
}

// Whether the row has an object at every level above this one.
fn has_parent(levels: [Level], row: [Value], index: Size) -> Bool {
  proved require is_top_down(levels), index < levels.size
  proved require every level in levels { level.is_within(row.size) }
  claim result == is_under_object(levels, row, index)

  var at = index
  while levels[at].parent is some(above) {
    invariant at < levels.size
      and is_under_object(levels, row, at) == is_under_object(levels, row, index)
    decreases at

    at = above.level
    if is_all_null(row, levels[at].key_columns) { return false }
  }

  true
}

// Adds the objects that are new in a row that has been admitted, unless it has a conflict.
internal fn Folder.merge(edit self, row: [Value]) fails RowError {
  proved require @admits(row)
  claim fails == (old self).conflicts_with(row)
  claim fails == rules.contradicts(@shape, @columns, old @rows, row)
  claim if fails {
    @has_same_objects(old self)
  } else {
    is_merged(@levels, old @tables, @tables, row)
  }

  claim if (old @rows).has(row) { @has_same_objects(old self) }
  claim @rows == if succeeds { old @rows + [row] } else { old @rows }
  claim if fails error { error is :conflict(_) | :different_child(_) }
  claim if fails error { rules.is_reason(error, @shape, @columns, row, @row_count) }

  proof conflict_is_with_a_row(@levels, @tables, @singles, @columns, @rows, row)
  places = locate(@levels, @tables, row)

  // Every level is checked before any is changed.
  @check_for_conflicts(row, places)
  @add_row(row, places)
}

// Refuses the latest row for its first conflict. A single child's key is checked before its fields.
fn Folder.check_for_conflicts(self, row: [Value], places: [Size?]) fails RowError {
  proved require @admits(row), @are_places_of(row, places)
  claim fails == @conflicts_with(row)
  claim if fails error { @is_conflict_error(error, row) }

  for index in 0..@levels.size {
    @check_single_child(row, places, index)
    @check_fields(row, places, index)
  }
}

// If this level is a single child, the row has to give it the key that its parent's first row did.
fn Folder.check_single_child(self, row: [Value], places: [Size?], index: Size) fails RowError {
  proved require @admits(row), @are_places_of(row, places), index < @levels.size
  claim fails == switches_child(@levels, @tables, @singles, row, index)
  claim if fails error { @is_conflict_error(error, row) }

  if @levels[index].kind.is_single
      and @levels[index].parent is some(above)
      and @stored_place(places, above.level) is some(parent)
      and @singles[index][parent] != places[index] {
    fail :different_child(@child_conflict(row, index, above, parent))
  }
}

// The row has to give its object at this level the values that the object's first row did.
fn Folder.check_fields(self, row: [Value], places: [Size?], index: Size) fails RowError {
  proved require @admits(row), @are_places_of(row, places), index < @levels.size
  claim fails == changes_field(@levels, @tables, row, index)
  claim if fails error { @is_conflict_error(error, row) }

  place = @stored_place(places, index) else return
  proof has_every_field(@levels, @tables, @rows, index, place)
  stored = @tables[index].value_at(place).values
  if first_difference(stored, row, @levels[index].field_columns) is some(field) {
    fail :conflict(@field_conflict(row, index, place, field))
  }
}

// Returns the place of the row's object at a level, or none if that's absent or new. A new object
// has no earlier row to conflict with.
fn Folder.stored_place(self, places: [Size?], index: Size) -> Size? {
  proved require index < places.size, index < @tables.size

  place = try places[index]
  if place < @tables[index].size { place } else { none }
}

fn Folder.add_row(edit self, row: [Value], places: [Size?]) {
  proved require @are_places_of(row, places), not @conflicts_with(row)
  proved require rules.may_follow(@shape, @columns, @rows, row)
  claim is_merged(@levels, old @tables, @tables, row) and @rows == old @rows + [row]
  claim if (old @rows).has(row) { @has_same_objects(old self) }

  add_new_objects(@levels, edit @tables, row, @row_count, places)
  if @has_singles { add_new_singles(@levels, edit @singles, places) }
  proof merging_stores(@levels, old @tables, @tables, @rows, row)
  proof merging_remembers(@levels, old @tables, @tables, old @singles, @singles, @rows, row, places)
  proof rules.stays_consistent(@shape, @columns, @rows, row)
  @rows = proof_only(@rows + [row])
}

// Returns, for each level, the position of the row's object in its table, or none if the row has no
// object there. A new object gets the position that it will have once it's added.
fn locate(levels: [Level], tables: [Table], row: [Value]) -> List<Size?> {
  proved require tables.size == levels.size, is_top_down(levels), has_no_orphans(levels, tables)
  proved require every level in levels { level.is_within(row.size) }
  claim result.size == levels.size
  claim every index, place in result { is_place(levels, tables, row, index, place) }

  var places = List<Size?>()
  for index, level in levels {
    invariant places.size == index

    // A parent comes before its children, so its place is known by the time they need it.
    invariant every done, place in places { is_place(levels, tables, row, done, place) }

    identity = identity_in(row, level, places)
    places.push(identity.map(it => tables[index].position(it) else tables[index].size))
  }

  places
}

fn add_new_objects(
  levels: [Level],
  edit tables: List<Table>,
  row: [Value],
  first_row: Int,
  places: [Size?],
) {
  proved require tables.size == levels.size, is_top_down(levels), has_no_orphans(levels, tables)
  proved require places.size == levels.size, every level in levels { level.is_within(row.size) }
  proved require every index, place in places { is_place(levels, tables, row, index, place) }
  proved require not has_field_conflict(levels, tables, row)
  claim tables.size == levels.size and has_no_orphans(levels, tables)
  claim is_merged(levels, old tables, tables, row)

  for index, level in levels {
    invariant every done in 0..index { is_updated(levels, old tables, row, done, tables[done]) }

    if places[index] == tables[index].size {
      identity = identity_in(row, level, places) else never  // An object with a place is present.
      tables[index].put(identity, Object { first_row, values: pick(row, level.field_columns) })
    }
  }

  prove every index in 0..levels.size {
    is_place(levels, old tables, row, index, find(levels, tables, row, index))
  } by {
    is_found_at_its_place(levels, old tables, tables, row, index)
  }
}

// An object's first row settles which single children it has. A level's Singles have an item for
// each earlier object above it, so a parent whose place is just past their end is new.
fn add_new_singles(levels: [Level], edit singles: List<Singles>, places: [Size?]) {
  proved require singles.size == levels.size, places.size == levels.size, is_top_down(levels)
  claim singles.size == levels.size
  claim every index in 0..levels.size {
    is_settled(levels[index], (old singles)[index], singles[index], places, index)
  }

  for index, level in levels {
    if level.kind.is_single
        and level.parent is some(above)
        and places[above.level] == singles[index].size {
      singles[index].push(places[index])
    }
  }
}

// Returns none if the row has no object at this level.
fn identity_in(row: [Value], level: Level, places: [Size?]) -> Identity? {
  proved require level.is_within(row.size)
  proved require if level.parent is some(above) { above.level < places.size }

  if is_all_null(row, level.key_columns) { return none }
  parent = if level.parent is some(above) { try places[above.level] } else { 0 }
  Identity { parent, key: pick(row, level.key_columns) }
}

fn is_all_null(row: [Value], columns: [Size]) -> Bool {
  proved require are_within(columns, row.size)
  claim result == all_null(row, columns)

  columns.all(column => row[column] is :null)
}

fn pick(row: [Value], columns: [Size]) -> List<Value> {
  proved require are_within(columns, row.size)
  claim result == cells(row, columns)

  columns.map(column => row[column])
}

// Returns the position of the first value that isn't the same as its column of the row.
fn first_difference(values: [Value], row: [Value], columns: [Size]) -> Size? {
  require values.size == columns.size
  proved require are_within(columns, row.size)
  claim (result is none) == (values == cells(row, columns))
  claim if result is some(at) { at < columns.size and values[at] != row[columns[at]] }

  for index, column in columns {
    if values[index] != row[column] { return index }
  }

  none
}

// Describes how the latest row differs from the object at `place` in the table of level `index`.
fn Folder.field_conflict(self, row: [Value], index: Size, place: Size, field: Size) -> Conflict {
  proved require row.size == @width, index < @levels.size, place < @tables[index].size
  proved require field < @levels[index].field_columns.size
  claim terminates
  claim result.row == @row_count
  claim result.value == row[@levels[index].field_columns[field]]
  claim @tables[index].value_at(place).values.get(field) == result.first_value

  proof has_every_field(@levels, @tables, @rows, index, place)
  object = @tables[index].value_at(place)
  (path, keys) = way_to(@levels, row, index)
  Conflict {
    path,
    keys: keys + [pick(row, @levels[index].key_columns)],
    field: @levels[index].names.fields[field],
    first_row: object.first_row,
    first_value: object.values[field],
    row: @row_count,
    value: row[@levels[index].field_columns[field]],
  }
}

// Describes how the latest row differs from the object at `parent` about the single child that
// level `index` is.
fn Folder.child_conflict(
  self,
  row: [Value],
  index: Size,
  above: Parent,
  parent: Size,
) -> ChildConflict {
  proved require row.size == @width, index < @levels.size, @levels[index].parent == above
  proved require find(@levels, @tables, row, above.level) == parent
  proved require switches_child(@levels, @tables, @singles, row, index)
  claim result.row == @row_count and result.key != result.first_key

  proof first_key_differs(@levels, @tables, @singles, @rows, row, index, parent)
  key_columns = @levels[index].key_columns
  (path, keys) = way_to(@levels, row, index)
  ChildConflict {
    path,
    keys,
    first_row: @tables[above.level].value_at(parent).first_row,
    first_key: if @singles[index][parent] is some(place) {
      @tables[index].key_at(place).key
    } else {
      List.filled(key_columns.size, Value.null)
    },
    row: @row_count,
    key: pick(row, key_columns),
  }
}

// Returns the names that lead to a level, and the keys that the row gives the levels above it.
fn way_to(levels: [Level], row: [Value], index: Size) -> (List<Text>, List<List<Value>>) {
  proved require is_tree(levels), index < levels.size
  proved require every level in levels { level.is_within(row.size) }
  claim terminates

  var path = List<Text>(), keys = List<List<Value>>(), at = index
  while levels[at].parent is some(above) {
    decreases at

    at = above.level
    path.push(levels[at].names.slots[above.slot].name)
    keys.push(pick(row, levels[at].key_columns))
  }

  (path.reversed(), keys.reversed())
}

internal fn Folder.parent_key(self, row: [Value]) -> List<Value> {
  proved require @admits(row)

  pick(row, @levels[0].key_columns)
}

internal fn Folder.has_parents(self) -> Bool { not @tables[0].is_empty() }

// Returns the parents, in the order of their first rows.
pub fn Folder.finish(take self) -> List<Record> {
  claim is_fold(old @shape, old @columns, old @rows, result)
  claim rules.have_single_children(old @shape, old @columns, old @rows, result)

  var folder = self
  folder.take_records()
}

// Empties the tables into records. The last level goes first, so that a record has all of its own
// children by the time it's moved into its parent.
internal fn Folder.take_records(edit self) -> List<Record> {
  claim keys_of(result) == (old self).parent_keys()
  claim is_fold(@shape, @columns, old @rows, result)
  claim rules.have_single_children(@shape, @columns, old @rows, result)
  claim @rows == [] and every table in @tables { table.size == 0 }

  var parents = List<List<Size>>(), records = List<List<Record>>()
  for index, level in @levels {
    invariant records.size == index and parents.size == index and @tables.size == @levels.size
    invariant every done in 0..index {
      @tables[done].size == 0
        and parents[done] == parents_in((old @tables)[done])
        and are_childless(records[done], (old @tables)[done], @levels[done])
    }

    invariant every left in index..@levels.size { identical(@tables[left], (old @tables)[left]) }

    prove every place in 0..@tables[index].size {
      @tables[index].value_at(place).values.size == level.names.fields.size
    } by {
      has_every_field(@levels, old @tables, @rows, index, place)
    }

    parents.push(@tables[index].map((identity, _) => identity.parent))
    records.push(into_records(replace(edit @tables[index], Table()), level))
  }

  for index in reverse 1..@levels.size {
    invariant every left in 0..index {
      are_nested_from(@levels, old @tables, left, records[left], index)
    }

    above = @levels[index].parent else never  // Only the first level has no parent.
    spec before = records
    children = replace(edit records[index], [])
    adopt(edit records[above.level], above.slot, children, parents[index])
    proof adopting_nests(@levels, old @tables, index, before, records)
  }

  proof nesting_is_fold(@levels, old @tables, @columns, @rows, records[0])
  proof rules.fold_has_single_children(@shape, @columns, @rows, records[0])
  proof stores_nothing(@levels, @tables)
  for edit singles in @singles { singles.clear() }
  proof remembers_nothing(@levels, @tables, @singles)
  @rows = proof_only([])
  replace(edit records[0], [])
}

fn into_records(take table: Table, level: Level) -> List<Record> {
  proved require every _, object in table { object.values.size == level.names.fields.size }
  claim are_childless(result, old table, level)

  var records = List<Record>()
  for (identity, object) in table.into_list() {
    records.push(Record.childless(level.names, identity.key, object.values))
  }

  records
}

// Moves each child into a slot of its parent, whose position `parent_of` gives.
fn adopt(edit parents: List<Record>, slot: Size, take children: List<Record>, parent_of: [Size]) {
  proved require parent_of.size == children.size, are_within(parent_of, parents.size)
  proved require every parent in parents { slot < parent.lists.size }
  claim have_adopted(old parents, parents, slot, old children, parent_of)

  for index, child in take children {
    invariant have_adopted(old parents, parents, slot, old children, parent_of[..index])

    parents[parent_of[index]].add_child(slot, child)
  }
}
