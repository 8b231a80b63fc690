// The definitions that folder.stet's claims are written in. None of them is compiled.

part of folder

internal spec fn Folder.admits(self, row: [Value]) -> Bool {
  row.size == @width
    and not all_null(row, @levels[0].key_columns)
    and not rules.lacks_child(@shape, @columns, row)
}

internal spec fn Folder.key_in(self, row: [Value]) -> [Value] { cells(row, @levels[0].key_columns) }

internal spec fn Folder.parent_keys(self) -> [List<Value>] {
  @tables[0].keys().map(identity => identity.key)
}

internal spec fn Folder.conflicts_with(self, row: [Value]) -> Bool {
  has_field_or_child_conflict(@levels, @tables, @singles, row)
}

// Whether an error is one of the two about a conflict, and is for the latest row.
spec fn Folder.is_conflict_error(self, error: RowError, row: [Value]) -> Bool {
  error is :conflict(_) | :different_child(_)
    and rules.is_reason(error, @shape, @columns, row, @row_count)
}

// Whether `places` is what `locate` returns for this row.
spec fn Folder.are_places_of(self, row: [Value], places: [Size?]) -> Bool {
  places.size == @levels.size
    and every index, place in places { is_place(@levels, @tables, row, index, place) }
}

internal spec fn Folder.has_same_objects(self, other: Folder) -> Bool {
  identical(@tables, other.tables) and identical(@singles, other.singles)
}

// Whether the row has an object at a level: neither its key nor any key above it is all null.
spec fn is_present(levels: [Level], row: [Value], index: Int) -> Bool {
  decreases max(index, 0)

  level = levels.get(index) else return false
  if all_null(row, level.key_columns) { return false }
  above = level.parent else return true
  above.level < index and is_present(levels, row, above.level)
}

// The position of the stored object that has the row's key, under the stored parent that has the
// row's key for that level, and so on up.
spec fn find(levels: [Level], tables: [Table], row: [Value], index: Int) -> Size? {
  decreases max(index, 0)
  claim if result is some(place) { 0 <= index < tables.size and place < tables[index].size }

  if not is_present(levels, row, index) or index >= tables.size { return none }
  parent = if levels[index].parent is some(above) {
    try find(levels, tables, row, above.level)
  } else {
    0
  }

  tables[index].position(Identity { parent, key: cells(row, levels[index].key_columns) })
}

spec fn is_place(levels: [Level], tables: [Table], row: [Value], index: Int, place: Size?) -> Bool {
  if is_present(levels, row, index) {
    0 <= index < tables.size and place == (find(levels, tables, row, index) else tables[index].size)
  } else {
    place is none
  }
}

// Each of the row's objects is now stored with the row's values. Those that were new went at the
// ends of their tables, and nothing else changed.
spec fn is_merged(levels: [Level], before: [Table], after: [Table], row: [Value]) -> Bool {
  before.size == levels.size and after.size == levels.size and every index in 0..levels.size {
    if is_present(levels, row, index) and find(levels, before, row, index) is none {
      find(levels, after, row, index) == before[index].size
        and after[index].size == before[index].size + 1
        and after[index].entry_list()[..before[index].size] == before[index].entry_list()
        and not changes_field(levels, after, row, index)
    } else {
      identical(after[index], before[index])
        and find(levels, after, row, index) == find(levels, before, row, index)
    }
  }
}

spec fn has_no_orphans(levels: [Level], tables: [Table]) -> Bool {
  every index, level in levels {
    if level.parent is some(above) and above.level < index < tables.size {
      every identity, _ in tables[index] { identity.parent < tables[above.level].size }
    }
  }
}

// What one table is like once the row's object has been added to it, if that was new.
spec fn is_updated(
  levels: [Level],
  before: [Table],
  row: [Value],
  index: Int,
  table: Table,
) -> Bool {
  if not 0 <= index < min(levels.size, before.size) { return false }
  if not is_present(levels, row, index) or find(levels, before, row, index) is not none {
    return identical(table, before[index])
  }

  size = before[index].size
  if table.size != size + 1 { return false }
  identity = table.key_at(size)
  table.entry_list()[..size] == before[index].entry_list()
    and table.position(identity) == size
    and table.value_at(size).values == cells(row, levels[index].field_columns)
    and identity.key == cells(row, levels[index].key_columns)
    and if levels[index].parent is some(above) {
      is_place(levels, before, row, above.level, identity.parent)
    } else {
      identity.parent == 0
    }
}

proof fn is_found_at_its_place(
  levels: [Level],
  before: [Table],
  after: [Table],
  row: [Value],
  index: Int,
) {
  require before.size == levels.size, after.size == levels.size, 0 <= index < levels.size
  require is_top_down(levels)
  require every at in 0..levels.size { is_updated(levels, before, row, at, after[at]) }
  decreases index
  claim is_place(levels, before, row, index, find(levels, after, row, index))

  if levels[index].parent is some(above) {
    is_found_at_its_place(levels, before, after, row, above.level)
  }
}
