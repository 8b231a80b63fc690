// The nested records that rows are folded into.

must only panic explicitly

import json
import ./shape { Label, Names }
import ./value { Value }

// An object, with its fields and its children. `values` and `lists` are in the order that the shape
// named them. `lists` has the children in each slot, whatever its kind: a single child is one
// record or none, and in a list of values, each value is the only field of a record.
pub type Record {
  internal readonly names: Frozen<Names>,
  pub readonly key: List<Value>,
  pub readonly values: List<Value>,
  pub readonly lists: List<List<Record>>,
}
  claim @values.size == @names.fields.size and @lists.size == @names.slots.size

Record is Equal

// Makes a record that has no children yet.
internal fn Record.childless(
  names: Frozen<Names>,
  take key: List<Value>,
  take values: List<Value>,
) -> Record {
  proved require values.size == names.fields.size

  Record { names, key, values, lists: List.filled(names.slots.size, List<Record>()) }
}

internal fn Record.add_child(edit self, slot: Size, take child: Record) {
  proved require slot < @lists.size

  @lists[slot].push(child)
}

// Returns a field's value, which may be null, or none if the shape has no such field.
pub fn Record.field(self, name: Str) -> read Value? {
  from self
  claim (result is none) == not @names.fields.has(name)
  claim if result is some(value) {
    any at, field in @names.fields { field == name and value == @values[at] }
  }

  @values[try @names.fields.find_where(field => field == name)]
}

// Returns a list of children, which may be empty, or none if the shape has no such list.
pub fn Record.list(self, name: Str) -> [Record]? {
  from self
  claim (result is none)
    == not @names.slots.any(label => label.name == name and label.kind is :list)
  claim if result is some(children) {
    any at, label in @names.slots { label.name == name and children == @lists[at] }
  }

  @lists[try @names.slots.find_where(label => label.name == name and label.kind is :list)][..]
}

// Returns a single child. That's `some(none)` if it's absent, and none if the shape has no such
// child.
pub fn Record.child(self, name: Str) -> read Record?? {
  from self
  claim (result is none)
    == not @names.slots.any(label => label.name == name and label.kind is :child | :required_child)
  claim if result is some(child) {
    any at, label in @names.slots { label.name == name and child == @lists[at].first() }
  }

  at = try @names.slots.find_where(label => label.name == name and label.kind.is_single)
  some(@lists[at].first())
}

// Returns a list of plain values, which may be empty, or none if the shape has no such list.
pub fn Record.value_list(self, name: Str) -> List<Value>? {
  claim (result is none)
    == not @names.slots.any(label => label.name == name and label.kind is :value_list)
  claim if result is some(values) {
    any at, label in @names.slots {
      label.name == name
        and values.size == @lists[at].size
        and every place, entry in @lists[at] { entry.values == [values[place]] }
    }
  }

  at = try @names.slots.find_where(label => label.name == name and label.kind is :value_list)
  @lists[at].map(entry => entry.only_value())
}

fn Record.only_value(self) -> read Value {
  if @values.size != 1 { panic("an entry in a list of values has one field") }
  @values[0]
}

// Returns a JSON object of the fields and then the children. To get a type of your own, pass it to
// `json.decode`.
pub fn Record.json(self) -> Text {
  var out = ""
  @write_json(edit out)
  out
}

pub fn Record.write_json(self, edit out: Text) {
  out.push('{')
  for index, value in @values {
    begin_member(@names.fields[index], index, edit out)
    value.write_json(edit out)
  }

  for index, children in @lists {
    Label { name, kind } = @names.slots[index]
    begin_member(name, @values.size + index, edit out)
    if kind.is_single {
      if children.first() is some(child) { child.write_json(edit out) } else { out.add("null") }
      continue
    }

    out.push('[')
    for position, child in children {
      if position > 0 { out.push(',') }
      if kind is :value_list {
        child.only_value().write_json(edit out)
      } else {
        child.write_json(edit out)
      }
    }

    out.push(']')
  }

  out.push('}')
}

fn begin_member(name: Text, position: Int, edit out: Text) {
  if position > 0 { out.push(',') }
  json.encode_to(name, edit out)
  out.push(':')
}
