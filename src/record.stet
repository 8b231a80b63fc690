// The nested records that rows are folded into.

import ./shape { Names }
import ./value { Value }

// An object, with its fields and its lists of children. `values` and `lists` are in the order that
// the shape named them.
pub type Record {
  names: Frozen<Names>,
  pub readonly key: List<Value>,
  pub readonly values: List<Value>,
  pub readonly lists: List<List<Record>>,
}

Record is Equal

// Makes a record that has no children yet.
internal fn Record.childless(
  names: Frozen<Names>,
  take key: List<Value>,
  take values: List<Value>,
) -> Record {
  Record { names, key, values, lists: List.filled(names.lists.size, List<Record>()) }
}

internal fn Record.add_child(edit self, list: Size, take child: Record) { @lists[list].push(child) }

// Returns a field's value, which may be null, or none if the shape has no such field.
pub fn Record.field(self, name: Str) -> read Value? {
  from self

  @values[try @names.fields.find_where(field => field == name)]
}

// Returns a list of children, which may be empty, or none if the shape has no such list.
pub fn Record.list(self, name: Str) -> [Record]? {
  from self

  @lists[try @names.lists.find_where(list => list == name)][..]
}
