// What a shape asks for, and what it means for a list of levels to say the same.

part of shape

// Whether a shape can be used with rows that have these columns.
pub spec fn Shape.fits(self, columns: [Str]) -> Bool {
  @has_levels(columns) and @has_no_mixed_key([])
}

// Whether each level has a key, uses no name twice, and uses only columns that the rows have once.
spec fn Shape.has_levels(self, columns: [Str]) -> Bool {
  not @key.is_empty()
    and has_no_repeats(@field_names() + @slot_names())
    and (every column in @key { is_named_once(column, columns) })
    and (every field in @fields { is_named_once(field.column, columns) })
    and every slot in @slots { slot.shape.has_levels(columns) }
}

// Whether each level's key columns are either all in the keys above it, or none of them are.
pub spec fn Shape.has_no_mixed_key(self, above: [Text]) -> Bool {
  ((every column in @key { above.has(column) }) or (every column in @key { not above.has(column) }))
    and every slot in @slots { slot.shape.has_no_mixed_key(above + @key) }
}

spec fn is_named_once(column: Str, columns: [Str]) -> Bool { columns.count_of(column) == 1 }

pub spec fn has_no_repeats<T: Exact + Equal>(items: [T]) -> Bool {
  every later in 0..items.size {
    every earlier in 0..later { items[earlier] != items[later] }
  }
}

spec fn column_number(column: Str, columns: [Str]) -> Int { columns.find(column) else 0 }

pub spec fn Shape.key_columns(self, columns: [Str]) -> [Int] {
  @key.map(column => column_number(column, columns))
}

// Just those key columns that aren't named in `above`.
pub spec fn Shape.own_key_columns(self, columns: [Str], above: [Text]) -> [Int] {
  @key.filter(column => not above.has(column)).map(column => column_number(column, columns))
}

pub spec fn Shape.field_columns(self, columns: [Str]) -> [Int] {
  @fields.map(field => column_number(field.column, columns))
}

pub spec fn Shape.key_names(self) -> [Text] { @key }
pub spec fn Shape.field_names(self) -> [Text] { @fields.map(field => field.name) }
spec fn Shape.slot_names(self) -> [Text] { @slots.map(slot => slot.name) }

internal spec fn Shape.labels(self) -> [Label] {
  @slots.map(slot => Label { name: slot.name, kind: slot.kind })
}

// There's one level for the top shape and one for each slot in it, and each says what its shape
// does.
pub spec fn is_layout(levels: [Level], columns: [Str]) -> Bool {
  levels.size > 0
    and is_partial_layout(levels, columns)
    and every index in 0..levels.size { has_its_slots(levels, index) }
}

// The same, except that some slots may not have their levels yet.
spec fn is_partial_layout(levels: [Level], columns: [Str]) -> Bool {
  is_tree(levels) and every level in levels {
    level.key_columns == level.shape.key_columns(columns)
      and level.field_columns == level.shape.field_columns(columns)
      and level.is_within(columns.size)
      and level.names.fields == level.shape.field_names()
      and level.names.slots == level.shape.labels()
      and if level.parent is some(above) {
        fills(levels, above, level.shape, level.kind)
      } else {
        level.kind is :list
      }
  }
}

// Whether a row of this width has each of the level's columns.
pub spec fn Level.is_within(self, width: Int) -> Bool {
  are_within(@key_columns, width) and are_within(@field_columns, width)
}

pub spec fn are_within(columns: [Size], width: Int) -> Bool {
  every column in columns { column < width }
}

// Each level but the first fills a slot of an earlier one, and no two fill the same slot.
pub spec fn is_tree(levels: [Level]) -> Bool {
  is_top_down(levels) and every later, level in levels {
    (every earlier in 0..later { levels[earlier].parent != level.parent })
      and if level.parent is some(above) { above.slot < levels[above.level].names.slots.size }
  }
}

// The top level is first, and every other comes after its parent.
pub spec fn is_top_down(levels: [Level]) -> Bool {
  every index, level in levels {
    if level.parent is some(above) { above.level < index } else { index == 0 }
  }
}

// Whether `shape` and `kind` are those that were given for this slot.
spec fn fills(levels: [Level], above: Parent, shape: Shape, kind: Kind) -> Bool {
  levels.get(above.level) is some(level)
    and level.shape.slots.get(above.slot) is some(slot)
    and slot.shape == shape
    and slot.kind == kind
}

pub spec fn Level.is_under(self, index: Int, slot: Int) -> Bool {
  @parent is some(above) and above.level == index and above.slot == slot
}

spec fn has_level_under(levels: [Level], index: Int, slot: Int) -> Bool {
  any level in levels { level.is_under(index, slot) }
}

spec fn has_its_slots(levels: [Level], index: Int) -> Bool {
  levels.get(index) is some(level)
    and every slot in 0..level.shape.slots.size { has_level_under(levels, index, slot) }
}

// The levels from `start` on are one shape and all that's in it.
spec fn is_branch(levels: [Level], start: Int) -> Bool {
  every index in max(start, 0)..levels.size {
    has_its_slots(levels, index)
      and (index == start or (levels[index].parent is some(above) and above.level >= start))
  }
}

internal proof fn labels_name_one_slot(shape: Shape, columns: [Str], at: Int) {
  require shape.fits(columns), 0 <= at < shape.slots.size

  spec slot = shape.slots[at]
  claim shape.labels()[at].name == slot.name and shape.labels()[at].kind == slot.kind
  claim every other, label in shape.labels() { other == at or label.name != slot.name }
}
