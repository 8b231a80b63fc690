// Why a Folder's checks of single children are the ones that the rules ask for.

part of folder

// Whether the row has an object at the level above this one. That's true of the top level.
spec fn is_under_object(levels: [Level], row: [Value], index: Int) -> Bool {
  level = levels.get(index) else return false
  if level.parent is some(above) { is_present(levels, row, above.level) } else { true }
}

spec fn is_missing(levels: [Level], row: [Value], index: Int) -> Bool {
  levels.get(index) is some(level)
    and level.kind is :required_child
    and all_null(row, level.key_columns)
    and is_under_object(levels, row, index)
}

proof fn lack_is_at_a_level(levels: [Level], columns: [Str], row: Row) {
  require is_layout(levels, columns)
  claim rules.lacks_child(levels[0].shape, columns, row)
    == any index in 0..levels.size { is_missing(levels, row, index) }

  if rules.lacks_child(levels[0].shape, columns, row) { lack_is_found(levels, columns, row, 0) }
  prove every index in 0..levels.size {
    if is_missing(levels, row, index) { rules.lacks_child(levels[0].shape, columns, row) }
  } by {
    if levels[index].parent is some(above) {
      lack_reaches_the_top(levels, columns, row, above.level)
    }
  }
}

proof fn lack_is_found(levels: [Level], columns: [Str], row: Row, index: Int) {
  require is_layout(levels, columns), 0 <= index < levels.size, is_under_object(levels, row, index)
  require rules.lacks_child(levels[index].shape, columns, row)
  decreases levels.size - index
  claim any at in 0..levels.size { is_missing(levels, row, at) }

  prove every below, level in levels {
    if level.parent is some(above)
        and above.level == index
        and rules.lacks_child(level.shape, columns, row) {
      any at in 0..levels.size { is_missing(levels, row, at) }
    }
  } by {
    lack_is_found(levels, columns, row, below)
  }
}

proof fn lack_reaches_the_top(levels: [Level], columns: [Str], row: Row, index: Int) {
  require is_layout(levels, columns), 0 <= index < levels.size, is_present(levels, row, index)
  require rules.lacks_child(levels[index].shape, columns, row)
  decreases index
  claim rules.lacks_child(levels[0].shape, columns, row)

  if levels[index].parent is some(above) { lack_reaches_the_top(levels, columns, row, above.level) }
}

// Each stored object is on record with the single children that every one of its rows has.
spec fn remembers(levels: [Level], tables: [Table], singles: [Singles], rows: [Row]) -> Bool {
  opaque

  tables.size == levels.size and singles.size == levels.size and every index, level in levels {
    if level.kind.is_single and level.parent is some(above) {
      above.level < tables.size
        and singles[index].size == tables[above.level].size
        and every row in rows { is_remembered(levels, tables, singles[index], row, index) }
    }
  }
}

spec fn is_remembered(
  levels: [Level],
  tables: [Table],
  children: [Size?],
  row: [Value],
  index: Int,
) -> Bool {
  parent = find_parent(levels, tables, row, index) else return true
  parent < children.size and children[parent] == find(levels, tables, row, index)
}

// What one level's Singles are like once the row's object above it has been added, if that was new.
spec fn is_settled(
  level: Level,
  before: [Size?],
  after: [Size?],
  places: [Size?],
  index: Int,
) -> Bool {
  if level.kind.is_single
      and level.parent is some(above)
      and above.level < index < places.size
      and places[above.level] == before.size {
    after == before + [places[index]]
  } else {
    after == before
  }
}

proof fn remembers_nothing(levels: [Level], tables: [Table], singles: [Singles]) {
  require is_top_down(levels), tables.size == levels.size, singles.size == levels.size
  require every table in tables { table.size == 0 }
  require every children in singles { children.size == 0 }
  claim remembers(levels, tables, singles, [])
}

proof fn switch_is_another_key(
  levels: [Level],
  tables: [Table],
  singles: [Singles],
  rows: [Row],
  earlier: Row,
  row: Row,
  index: Int,
) {
  require is_top_down(levels), remembers(levels, tables, singles, rows), 0 < index < levels.size
  require rows.has(earlier), is_stored(levels, tables, earlier), levels[index].kind.is_single
  require find_parent(levels, tables, row, index) is not none
  require find_parent(levels, tables, earlier, index) == find_parent(levels, tables, row, index)
  claim switches_child(levels, tables, singles, row, index)
    == (cells(earlier, levels[index].key_columns) != cells(row, levels[index].key_columns))
}

proof fn first_key_differs(
  levels: [Level],
  tables: [Table],
  singles: [Singles],
  rows: [Row],
  row: Row,
  index: Int,
  parent: Size,
) {
  require is_top_down(levels),
    stores(levels, tables, rows),
    remembers(levels, tables, singles, rows)
  require switches_child(levels, tables, singles, row, index), tables.size == levels.size
  require find_parent(levels, tables, row, index) == parent
  claim if singles[index][parent] is some(place) {
    place < tables[index].size
      and tables[index].key_at(place).key != cells(row, levels[index].key_columns)
  } else {
    not all_null(row, levels[index].key_columns)
  }

  if levels[index].parent is some(above) {
    has_a_row(levels, tables, rows, above.level, parent)
    if rows.first_where(other => find(levels, tables, other, above.level) == parent)
        is some(earlier) {
      prove is_remembered(levels, tables, singles[index], earlier, index)
    }
  }
}

proof fn merging_remembers(
  levels: [Level],
  before: [Table],
  after: [Table],
  singles_before: [Singles],
  singles_after: [Singles],
  rows: [Row],
  row: Row,
  places: [Size?],
) {
  require is_top_down(levels), stores(levels, before, rows), is_merged(levels, before, after, row)
  require remembers(levels, before, singles_before, rows)
  require singles_before.size == levels.size,
    singles_after.size == levels.size,
    places.size == levels.size
  require every index, place in places { is_place(levels, before, row, index, place) }
  require every index in 0..levels.size {
    not switches_child(levels, before, singles_before, row, index)
  }

  require every index, level in levels {
    is_settled(level, singles_before[index], singles_after[index], places, index)
  }

  claim remembers(levels, after, singles_after, rows + [row])

  prove every index, level in levels {
    if level.kind.is_single and level.parent is some(above) {
      singles_after[index].size == after[above.level].size and every other in rows + [row] {
        is_remembered(levels, after, singles_after[index], other, index)
      }
    }
  } by {
    prove every earlier in rows {
      is_remembered(levels, after, singles_after[index], earlier, index)
    } by {
      prove is_remembered(levels, before, singles_before[index], earlier, index)
      stays_stored(levels, before, after, row, earlier)
    }
  }
}
