// What it means for records to be the nesting of a Folder's tables, and why moving each level's
// records into their parents ends with that.

part of folder

spec fn parents_in(table: Table) -> [Size] { table.keys().map(identity => identity.parent) }

// The positions of one parent's children, in order. `parent_of` has the parent of each child.
spec fn places_under(parent_of: [Size], parent: Int) -> [Int] {
  claim every place in result { 0 <= place < parent_of.size and parent_of[place] == parent }

  last = parent_of.last() else return []
  earlier = places_under(parent_of[..parent_of.size - 1], parent)
  if last == parent { earlier + [parent_of.size - 1] } else { earlier }
}

// Whether a record is the object at `place`, leaving aside what's in its slots.
spec fn is_object(record: Record, table: Table, place: Int, level: Level) -> Bool {
  0 <= place < table.size
    and record.key == table.key_at(place).key
    and record.values == table.value_at(place).values
    and record.names == level.names
    and record.lists.size == level.names.slots.size
}

// Whether a record is the object at `place` in the table of level `index`, with all its children.
spec fn is_nested(
  levels: [Level],
  tables: [Table],
  index: Int,
  place: Int,
  record: Record,
) -> Bool {
  decreases max(levels.size - index, 0)

  if not 0 <= index < levels.size or tables.size != levels.size { return false }
  is_object(record, tables[index], place, levels[index]) and every below in index + 1..levels.size {
    if levels[below].parent is some(above) and above.level == index {
      places = places_under(parents_in(tables[below]), place)
      record.lists.get(above.slot) is some(children)
        and children.size == places.size
        and every at in 0..places.size {
          is_nested(levels, tables, below, places[at], children[at])
        }
    }
  }
}

spec fn are_nested(levels: [Level], tables: [Table], index: Int, records: [Record]) -> Bool {
  0 <= index < tables.size
    and records.size == tables[index].size
    and every place, record in records { is_nested(levels, tables, index, place, record) }
}

spec fn are_childless(records: [Record], table: Table, level: Level) -> Bool {
  records.size == table.size and every place, record in records {
    is_object(record, table, place, level)
      and every children in record.lists { children.is_empty() }
  }
}

// Like `is_nested`, but the slots that the levels before `from` fill are still empty.
spec fn is_nested_from(
  levels: [Level],
  tables: [Table],
  index: Int,
  place: Int,
  record: Record,
  from: Int,
) -> Bool {
  if not 0 <= index < levels.size or tables.size != levels.size { return false }
  is_object(record, tables[index], place, levels[index]) and every below in index + 1..levels.size {
    if levels[below].parent is some(above) and above.level == index {
      places = places_under(parents_in(tables[below]), place)
      record.lists.get(above.slot) is some(children)
        and if below < from {
          children.is_empty()
        } else {
          children.size == places.size and every at in 0..places.size {
            is_nested(levels, tables, below, places[at], children[at])
          }
        }
    }
  }
}

spec fn are_nested_from(
  levels: [Level],
  tables: [Table],
  index: Int,
  records: [Record],
  from: Int,
) -> Bool {
  0 <= index < tables.size
    and records.size == tables[index].size
    and every place, record in records {
      is_nested_from(levels, tables, index, place, record, from)
    }
}

// Whether each parent got its own children, in order, at the end of one slot, and nothing else.
spec fn have_adopted(
  before: [Record],
  after: [Record],
  slot: Int,
  children: [Record],
  parent_of: [Size],
) -> Bool {
  parent_of.size <= children.size and after.size == before.size and every place in 0..after.size {
    has_adopted(
      before[place],
      after[place],
      slot,
      children_at(children, places_under(parent_of, place)),
    )
  }
}

spec fn children_at(children: [Record], places: [Int]) -> [Record] {
  require every place in places { 0 <= place < children.size }

  places.map(place => children[place])
}

spec fn has_adopted(before: Record, after: Record, slot: Int, children: [Record]) -> Bool {
  after.key == before.key
    and after.values == before.values
    and after.names == before.names
    and after.lists.size == before.lists.size
    and every at in 0..after.lists.size {
      identical(
        after.lists[at],
        if at == slot { before.lists[at] + children } else { before.lists[at] },
      )
    }
}

proof fn adopting_nests(
  levels: [Level],
  tables: [Table],
  index: Int,
  before: [List<Record>],
  after: [List<Record>],
) {
  require is_tree(levels), 0 < index < levels.size
  require tables.size == levels.size, before.size == levels.size, after.size == levels.size
  require every at in 0..=index { are_nested_from(levels, tables, at, before[at], index + 1) }
  require levels[index].parent is some(above) and every at in 0..index {
    if at == above.level {
      have_adopted(before[at], after[at], above.slot, before[index], parents_in(tables[index]))
    } else {
      identical(after[at], before[at])
    }
  }

  claim every at in 0..index { are_nested_from(levels, tables, at, after[at], index) }
}
