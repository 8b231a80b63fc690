// The nested records that rows are folded into.

must only panic explicitly

import json
import ./shape { Names }
import ./value { Value }

// An object, with its fields and its lists of children. `values` and `lists` are in the order that
// the shape named them.
pub type Record {
  internal readonly names: Frozen<Names>,
  pub readonly key: List<Value>,
  pub readonly values: List<Value>,
  pub readonly lists: List<List<Record>>,
}
  claim @values.size == @names.fields.size and @lists.size == @names.lists.size

Record is Equal

// Makes a record that has no children yet.
internal fn Record.childless(
  names: Frozen<Names>,
  take key: List<Value>,
  take values: List<Value>,
) -> Record {
  proved require values.size == names.fields.size

  Record { names, key, values, lists: List.filled(names.lists.size, List<Record>()) }
}

internal fn Record.add_child(edit self, list: Size, take child: Record) {
  proved require list < @lists.size

  @lists[list].push(child)
}

// Returns a field's value, which may be null, or none if the shape has no such field.
pub fn Record.field(self, name: Str) -> read Value? {
  from self
  claim (result is none) == not @names.fields.has(name)
  claim if result is some(value) {
    any at, field in @names.fields { field == name and value == @values[at] }
  }

  @values[try @names.fields.find_where(field => field == name)]
}

// Returns a list of children, which may be empty, or none if the shape has no such list.
pub fn Record.list(self, name: Str) -> [Record]? {
  from self
  claim (result is none) == not @names.lists.has(name)
  claim if result is some(children) {
    any at, list in @names.lists { list == name and children == @lists[at] }
  }

  @lists[try @names.lists.find_where(list => list == name)][..]
}

// Returns a JSON object of the fields and then the lists. To get a type of your own, pass it to
// `json.decode`.
pub fn Record.json(self) -> Text {
  var out = ""
  @write_json(edit out)
  out
}

pub fn Record.write_json(self, edit out: Text) {
  out.push('{')
  for index, value in @values {
    begin_member(@names.fields[index], index, edit out)
    value.write_json(edit out)
  }

  for index, children in @lists {
    begin_member(@names.lists[index], @values.size + index, edit out)
    out.push('[')
    for position, child in children {
      if position > 0 { out.push(',') }
      child.write_json(edit out)
    }

    out.push(']')
  }

  out.push('}')
}

fn begin_member(name: Text, position: Int, edit out: Text) {
  if position > 0 { out.push(',') }
  json.encode_to(name, edit out)
  out.push(':')
}
