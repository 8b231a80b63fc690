// Laws about values and records, which hold however the rows were folded.

part of proved

// `fold`, a Folder and a Stream each accept only a shape that fits, and give what their rows fold
// into. So none of them gives a child that the rows don't have.
pub proof fn no_child_is_invented(shape: Shape, columns: [Str], rows: [Row], records: [Record]) {
  require shape.fits(columns), is_fold(shape, columns, rows, records)
  claim rules.are_real(shape, columns, [], rows, records)

  rules.fold_is_real(shape, columns, [], rows, records)
}

// A list of values has exactly one entry for each child's key, and that's the value in each of the
// child's rows. `is_fold` holds of the children in each slot, so this does at any depth.
pub proof fn value_list_has_each_child_once(
  shape: Shape,
  columns: [Str],
  rows: [Row],
  records: [Record],
  record: Record,
  at: Int,
) {
  require shape.fits(columns), is_fold(shape, columns, rows, records), records.has(record)
  require 0 <= at < shape.slots.size, shape.slots[at].kind is :value_list

  spec slot = shape.slots[at]
  spec own_rows = rules.rows_with(rows, shape.key_columns(columns), record.key)
  spec key_columns = slot.shape.key_columns(columns)
  spec keys = rules.first_keys(own_rows, key_columns)
  claim has_no_repeats(keys)
  claim every row in own_rows {
    rules.all_null(row, key_columns) or keys.has(cells(row, key_columns))
  }

  claim if record.value_list(slot.name) returns found {
    found is some(values) and values.size == keys.size and every place, key in keys {
      every row in rules.rows_with(own_rows, key_columns, key) {
        cells(row, slot.shape.field_columns(columns)) == [values[place]]
      }
    }
  }

  rules.first_keys_are_the_keys(own_rows, key_columns)
  prove record.names.slots == shape.labels()
    and is_fold(slot.shape, columns, own_rows, record.lists[at])
  shapes.labels_name_one_slot(shape, columns, at)
}

// A join's repeats do no harm: an accepted row may come again, and the second time it adds nothing.
pub fn push_once_and_twice(edit once: Folder, edit twice: Folder, row: [Value]) {
  proved require identical(once, twice)
  claim succeeds and twice.has_same_objects(once)

  once.push(row) catch _ { return }
  twice.push(row)
  prove identical(once, twice)
  twice.push(row)
}

// A caller gets back exactly the float that they gave, and a NaN for a NaN.
pub proof fn float_reads_back(number: F64) {
  claim Value.of_float(number) is :float(float)
    and if number.is_nan() { float.number().is_nan() } else { identical(float.number(), number) }
}
