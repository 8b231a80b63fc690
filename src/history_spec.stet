// How a Folder's tables follow from the rows that it has accepted, and why nesting those tables
// gives what `is_fold` asks for.

part of folder

// The tables have each object of these rows, with its values, and no others. Each parent's children
// are in the order of their first rows.
spec fn stores(levels: [Level], tables: [Table], rows: [Row]) -> Bool {
  opaque

  tables.size == levels.size
    and (every row in rows { is_stored(levels, tables, row) })
    and every index in 0..levels.size {
      every parent: Size { follows_row_order(levels, tables, rows, index, parent) }
    }
}

spec fn is_stored(levels: [Level], tables: [Table], row: [Value]) -> Bool {
  every index in 0..levels.size {
    if is_present(levels, row, index) {
      find(levels, tables, row, index) is not none and not changes_field(levels, tables, row, index)
    }
  }
}

// Whether one parent's children are stored in the order of their first rows.
spec fn follows_row_order(
  levels: [Level],
  tables: [Table],
  rows: [Row],
  index: Int,
  parent: Size,
) -> Bool {
  0 <= index < min(levels.size, tables.size)
    and keys_under(tables[index], parent)
      == first_keys(rows_under(levels, tables, rows, index, parent), levels[index].key_columns)
}

spec fn keys_under(table: Table, parent: Int) -> [List<Value>] {
  places_under(parents_in(table), parent).map(place => table.keys().get(place)?.key else [])
}

// The position of the stored parent that the row has for this level.
spec fn find_parent(levels: [Level], tables: [Table], row: [Value], index: Int) -> Size? {
  level = try levels.get(index)
  if level.parent is some(above) { find(levels, tables, row, above.level) } else { 0 }
}

spec fn rows_under(
  levels: [Level],
  tables: [Table],
  rows: [Row],
  index: Int,
  parent: Size,
) -> [Row] {
  rows.filter(row => find_parent(levels, tables, row, index) == parent)
}

proof fn stores_nothing(levels: [Level], tables: [Table]) {
  require tables.size == levels.size, every table in tables { table.size == 0 }
  claim stores(levels, tables, [])
}

proof fn merging_stores(levels: [Level], before: [Table], after: [Table], rows: [Row], row: Row) {
  require is_top_down(levels), stores(levels, before, rows)
  require is_merged(levels, before, after, row), not has_field_conflict(levels, before, row)
  claim stores(levels, after, rows + [row])

  prove every earlier in rows {
    is_stored(levels, after, earlier) and every index in 0..levels.size {
      find(levels, after, earlier, index) == find(levels, before, earlier, index)
    }
  } by {
    stays_stored(levels, before, after, row, earlier)
  }

  prove every index in 0..levels.size {
    every parent: Size {
      follows_row_order(levels, after, rows + [row], index, parent)
    }
  } by {
    filter_same(
      rows,
      earlier => find_parent(levels, after, earlier, index) == parent,
      earlier => find_parent(levels, before, earlier, index) == parent,
    )
    keeps_row_order(levels, before, after, rows, row, index, parent)
  }
}

proof fn stays_stored(levels: [Level], before: [Table], after: [Table], row: Row, earlier: Row) {
  require is_top_down(levels), is_merged(levels, before, after, row)
  require is_stored(levels, before, earlier)
  claim every index in 0..levels.size {
    find(levels, after, earlier, index) == find(levels, before, earlier, index)
  } by {
    keeps_its_place(levels, before, after, row, earlier, index)
  }

  claim is_stored(levels, after, earlier)
}

proof fn keeps_its_place(
  levels: [Level],
  before: [Table],
  after: [Table],
  row: Row,
  earlier: Row,
  index: Int,
) {
  require is_top_down(levels), is_merged(levels, before, after, row)
  require is_stored(levels, before, earlier), 0 <= index < levels.size
  decreases index
  claim find(levels, after, earlier, index) == find(levels, before, earlier, index)

  if levels[index].parent is some(above) {
    keeps_its_place(levels, before, after, row, earlier, above.level)
  }
}

proof fn keeps_row_order(
  levels: [Level],
  before: [Table],
  after: [Table],
  rows: [Row],
  row: Row,
  index: Int,
  parent: Size,
) {
  require is_top_down(levels), is_merged(levels, before, after, row), 0 <= index < levels.size
  require follows_row_order(levels, before, rows, index, parent)
  require rows_under(levels, after, rows, index, parent)
    == rows_under(levels, before, rows, index, parent)
  claim follows_row_order(levels, after, rows + [row], index, parent)

  key = cells(row, levels[index].key_columns)
  earlier = rows_under(levels, before, rows, index, parent)
  is_own = find_parent(levels, after, row, index) == parent
  prove rows_under(levels, after, rows + [row], index, parent)
    == if is_own { earlier + [row] } else { earlier }

  has_key_under(before[index], parent, key)
  if is_present(levels, row, index) and find(levels, before, row, index) is none {
    adding_extends_keys(before[index], after[index], parent)
  }
}

proof fn has_key_under(table: Table, parent: Size, key: List<Value>) {
  claim keys_under(table, parent).has(key) == table.has(Identity { parent, key })

  if table.position(Identity { parent, key }) is some(place) {
    is_a_place_under(parents_in(table), place)
  }
}

proof fn is_a_place_under(parent_of: [Size], place: Int) {
  require 0 <= place < parent_of.size
  claim places_under(parent_of, parent_of[place]).has(place)
}

proof fn adding_extends_keys(before: Table, after: Table, parent: Size) {
  require after.size == before.size + 1, after.entry_list()[..before.size] == before.entry_list()
  claim not before.has(after.key_at(before.size))
  claim keys_under(after, parent)
    == if after.key_at(before.size).parent == parent {
      keys_under(before, parent) + [after.key_at(before.size).key]
    } else {
      keys_under(before, parent)
    }
}

proof fn nesting_is_fold(
  levels: [Level],
  tables: [Table],
  columns: [Str],
  rows: [Row],
  records: [Record],
) {
  require is_layout(levels, columns), stores(levels, tables, rows)
  require are_nested(levels, tables, 0, records)
  require every identity, _ in tables[0] { identity.parent == 0 }
  claim is_fold(levels[0].shape, columns, rows, records)

  only_parent_has_every_place(parents_in(tables[0]))
  children_are_fold(levels, tables, columns, rows, 0, 0, records)
}

proof fn only_parent_has_every_place(parent_of: [Size]) {
  require every parent in parent_of { parent == 0 }
  claim places_under(parent_of, 0) == range_list(0, parent_of.size)
}

// The nested children of one parent are what the rows under it fold into.
proof fn children_are_fold(
  levels: [Level],
  tables: [Table],
  columns: [Str],
  rows: [Row],
  index: Int,
  parent: Size,
  records: [Record],
) {
  require is_layout(levels, columns), stores(levels, tables, rows)
  require 0 <= index < levels.size, tables.size == levels.size
  require records.size == places_under(parents_in(tables[index]), parent).size
  require every at, place in places_under(parents_in(tables[index]), parent) {
    is_nested(levels, tables, index, place, records[at])
  }

  decreases (levels.size - index, 1)
  claim is_fold(
    levels[index].shape,
    columns,
    rows_under(levels, tables, rows, index, parent),
    records,
  )

  shape = levels[index].shape
  under = rows_under(levels, tables, rows, index, parent)
  places = places_under(parents_in(tables[index]), parent)
  prove keys_of(records) == keys_under(tables[index], parent)
  prove every at, record in records {
    own_rows = rows_with(under, shape.key_columns(columns), record.key)
    is_filled_from(shape, columns, own_rows, record) and every slot_at, slot in shape.slots {
      is_fold(slot.shape, columns, own_rows, record.lists[slot_at])
    }
  } by {
    own_rows_are_found_there(levels, tables, rows, index, places[at])
    record_is_fold(levels, tables, columns, rows, index, places[at], record)
  }
}

spec fn rows_at(levels: [Level], tables: [Table], rows: [Row], index: Int, place: Int) -> [Row] {
  rows.filter(row => find(levels, tables, row, index) == place)
}

proof fn own_rows_are_found_there(
  levels: [Level],
  tables: [Table],
  rows: [Row],
  index: Int,
  place: Int,
) {
  require is_top_down(levels), stores(levels, tables, rows)
  require 0 <= index < levels.size, tables.size == levels.size, 0 <= place < tables[index].size

  spec identity = tables[index].key_at(place)
  claim rows_at(levels, tables, rows, index, place) == rows_with(
    rows_under(levels, tables, rows, index, identity.parent),
    levels[index].key_columns,
    identity.key,
  )

  has_a_row(levels, tables, rows, index, place)
  key_columns = levels[index].key_columns
  Identity { parent, key } = identity
  filter_twice(
    rows,
    row => find(levels, tables, row, index) == place,
    row => find_parent(levels, tables, row, index) == parent,
    row => cells(row, key_columns) == key,
  )
}

proof fn filter_twice(
  rows: [Row],
  both: fn(Row) -> Bool,
  first: fn(Row) -> Bool,
  second: fn(Row) -> Bool,
) {
  require every row in rows { both(row) == (first(row) and second(row)) }
  claim rows.filter(both) == rows.filter(first).filter(second)
}

// Nothing is stored but what some row had.
proof fn has_a_row(levels: [Level], tables: [Table], rows: [Row], index: Int, place: Int) {
  require is_top_down(levels), stores(levels, tables, rows)
  require 0 <= index < levels.size, tables.size == levels.size, 0 <= place < tables[index].size
  claim any row in rows { find(levels, tables, row, index) == place }

  identity = tables[index].key_at(place)

  has_key_under(tables[index], identity.parent, identity.key)
  rules.first_keys_are_the_keys(
    rows_under(levels, tables, rows, index, identity.parent),
    levels[index].key_columns,
  )

  under = rows_under(levels, tables, rows, index, identity.parent)
  key_columns = levels[index].key_columns
  if under.first_where(
    row => cells(row, key_columns) == identity.key and not all_null(row, key_columns)
  ) is some(row) {
    prove rows.has(row) and find_parent(levels, tables, row, index) == identity.parent
    prove is_present(levels, row, index)
  }
}

proof fn record_is_fold(
  levels: [Level],
  tables: [Table],
  columns: [Str],
  rows: [Row],
  index: Int,
  place: Size,
  record: Record,
) {
  require is_layout(levels, columns), stores(levels, tables, rows)
  require 0 <= index < levels.size, is_nested(levels, tables, index, place, record)
  decreases (levels.size - index, 0)

  spec own_rows = rows_at(levels, tables, rows, index, place)
  claim is_filled_from(levels[index].shape, columns, own_rows, record)
  claim every at, slot in levels[index].shape.slots {
    is_fold(slot.shape, columns, own_rows, record.lists[at])
  }

  prove every below, level in levels {
    if level.parent is some(above) and above.level == index {
      is_fold(level.shape, columns, own_rows, record.lists[above.slot])
    }
  } by {
    if level.parent is some(above) and above.level == index {
      children_are_fold(levels, tables, columns, rows, below, place, record.lists[above.slot])
    }
  }
}
