// The two ways that a row can conflict with the stored objects, and why comparing it with those is
// the same as comparing it with every earlier row.

part of folder

spec fn has_field_or_child_conflict(
  levels: [Level],
  tables: [Table],
  singles: [Singles],
  row: [Value],
) -> Bool {
  has_field_conflict(levels, tables, row)
    or any index in 0..levels.size { switches_child(levels, tables, singles, row, index) }
}

spec fn has_field_conflict(levels: [Level], tables: [Table], row: [Value]) -> Bool {
  any index in 0..levels.size { changes_field(levels, tables, row, index) }
}

// Whether the row's object at this level is stored, with another value in one of its fields.
spec fn changes_field(levels: [Level], tables: [Table], row: [Value], index: Int) -> Bool {
  find(levels, tables, row, index) is some(place)
    and 0 <= index < levels.size
    and tables[index].value_at(place).values != cells(row, levels[index].field_columns)
}

// Whether this level is a single child of a stored object, and the row doesn't have the same one.
spec fn switches_child(
  levels: [Level],
  tables: [Table],
  singles: [Singles],
  row: [Value],
  index: Int,
) -> Bool {
  0 <= index < min(levels.size, singles.size)
    and levels[index].kind.is_single
    and levels[index].parent is some(above)
    and find(levels, tables, row, above.level) is some(parent)
    and parent < singles[index].size
    and not is_place(levels, tables, row, index, singles[index][parent])
}

proof fn conflict_is_with_a_row(
  levels: [Level],
  tables: [Table],
  singles: [Singles],
  columns: [Str],
  rows: [Row],
  row: Row,
) {
  require is_layout(levels, columns), stores(levels, tables, rows)
  require remembers(levels, tables, singles, rows)
  claim has_field_or_child_conflict(levels, tables, singles, row)
    == rules.contradicts(levels[0].shape, columns, rows, row)

  prove every earlier in rows {
    if rules.disagree(levels[0].shape, columns, earlier, row) {
      has_field_or_child_conflict(levels, tables, singles, row)
    }
  } by {
    disagreement_is_found(levels, tables, singles, columns, rows, earlier, row, 0)
  }

  prove every index in 0..levels.size {
    if changes_field(levels, tables, row, index) {
      rules.contradicts(levels[0].shape, columns, rows, row)
    }
  } by {
    if find(levels, tables, row, index) is some(place) {
      has_a_row(levels, tables, rows, index, place)
      if rows.first_where(other => find(levels, tables, other, index) == place) is some(earlier) {
        disagreement_reaches_the_top(levels, tables, columns, earlier, row, index)
      }
    }
  }

  prove every index in 0..levels.size {
    if switches_child(levels, tables, singles, row, index) {
      rules.contradicts(levels[0].shape, columns, rows, row)
    }
  } by {
    if levels[index].parent is some(above)
        and find(levels, tables, row, above.level) is some(place) {
      has_a_row(levels, tables, rows, above.level, place)
      if rows.first_where(other => find(levels, tables, other, above.level) == place)
          is some(earlier) {
        switch_is_another_key(levels, tables, singles, rows, earlier, row, index)
        disagreement_reaches_the_top(levels, tables, columns, earlier, row, above.level)
      }
    }
  }
}

proof fn disagreement_is_found(
  levels: [Level],
  tables: [Table],
  singles: [Singles],
  columns: [Str],
  rows: [Row],
  earlier: Row,
  row: Row,
  index: Int,
) {
  require is_layout(levels, columns), tables.size == levels.size, 0 <= index < levels.size
  require is_stored(levels, tables, earlier),
    rows.has(earlier),
    remembers(levels, tables, singles, rows)
  require find_parent(levels, tables, earlier, index) is not none
  require find_parent(levels, tables, earlier, index) == find_parent(levels, tables, row, index)
  require rules.disagree(levels[index].shape, columns, earlier, row)
  decreases levels.size - index
  claim has_field_or_child_conflict(levels, tables, singles, row)

  prove is_present(levels, earlier, index) and is_present(levels, row, index)

  if not changes_field(levels, tables, row, index) {
    prove every below, level in levels {
      if level.parent is some(above)
          and above.level == index
          and rules.disagree(level.shape, columns, earlier, row) {
        has_field_or_child_conflict(levels, tables, singles, row)
      }
    } by {
      disagreement_is_found(levels, tables, singles, columns, rows, earlier, row, below)
    }

    prove every below, level in levels {
      if level.parent is some(above)
          and above.level == index
          and level.kind.is_single
          and cells(earlier, level.key_columns) != cells(row, level.key_columns) {
        switches_child(levels, tables, singles, row, below)
      }
    } by {
      switch_is_another_key(levels, tables, singles, rows, earlier, row, below)
    }
  }
}

proof fn disagreement_reaches_the_top(
  levels: [Level],
  tables: [Table],
  columns: [Str],
  earlier: Row,
  row: Row,
  index: Int,
) {
  require is_layout(levels, columns), tables.size == levels.size, 0 <= index < levels.size
  require find(levels, tables, row, index) is not none
  require find(levels, tables, earlier, index) == find(levels, tables, row, index)
  require cells(earlier, levels[index].field_columns) != cells(row, levels[index].field_columns)
    or any slot in levels[index].shape.slots {
      rules.name_two_children(slot, columns, earlier, row)
        or rules.disagree(slot.shape, columns, earlier, row)
    }

  decreases index
  claim rules.disagree(levels[0].shape, columns, earlier, row)

  if levels[index].parent is some(above) {
    disagreement_reaches_the_top(levels, tables, columns, earlier, row, above.level)
  }
}

proof fn has_every_field(levels: [Level], tables: [Table], rows: [Row], index: Int, place: Int) {
  require is_top_down(levels), stores(levels, tables, rows)
  require 0 <= index < levels.size, tables.size == levels.size, 0 <= place < tables[index].size
  claim tables[index].value_at(place).values.size == levels[index].field_columns.size

  has_a_row(levels, tables, rows, index, place)
}
