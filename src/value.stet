// The values that a row holds, and the order that keys are sorted in.

part value_spec

import json

// One cell of a row. Two values are the same only if they're of the same kind and exactly alike,
// as a join's repeats of one cell always are. Unlike in SQL, null is the same as null.
pub type Value =
  | null
  | bool(Bool)
  | int(Int)
  | float(Float)
  | decimal(Numeric)
  | text(Text)
  | bytes(List<u8>)
  | time(Moment)

// An F64 that is kept as its bits. A plain F64 can't be a key, and a row that held NaN would
// disagree with its own repeat.
pub type Float { bits: u64 }

Float is Equal

pub fn Float.number(self) -> F64 { F64.from_bits(@bits) }

// An exact number of any size, kept as it was written.
pub type Numeric { number: json.Number } where number.compare(number) is not none

Numeric is Equal

pub fn Numeric.digits(self) -> Str { @number.source }

pub fn Value.of_float(number: F64) -> Value {
  // A number keeps every bit, so no two become one value, not even 0.0 and -0.0. All NaNs do.
  claim result is :float(float)
    and float.bits == if number.is_nan() { F64.nan().bits() } else { number.bits() }

  :float(Float { bits: if number.is_nan() { F64.nan().bits() } else { number.bits() } })
}

// Reads an exact number such as "-12.50". Returns none if it isn't written as a JSON number is.
pub fn Value.of_decimal(digits: Str) -> Value? {
  number = try json.Number.of(digits)
  if number.compare(number) is none { return none }
  :decimal(Numeric { number })
}

// A value prints as it's written in JSON.
Value is Shown {
  fn text(self) -> Text {
    var out = ""
    @write_json(edit out)
    out
  }
}

// Writes each kind as std's json does, so that `json.decode` reads it back.
pub fn Value.write_json(self, edit out: Text) {
  match self {
    :null => out.add("null")
    :bool(truth) => json.encode_to(truth, edit out)
    :int(number) => json.encode_to(number, edit out)
    :float(float) => json.encode_to(float.number(), edit out)
    :decimal(numeric) => out.add(numeric.digits())
    :text(text) => json.encode_to(text, edit out)
    :bytes(bytes) => json.encode_to(bytes, edit out)
    :time(moment) => json.encode_to(moment, edit out)
  }
}

// Whether this value sorts strictly before `other`. Numbers and times go by their size, and text by
// its bytes. NaN follows every other float. Different kinds go by `rank`, so null is last.
pub fn Value.is_before(self, other: Value) -> Bool {
  claim result == sorts_before(self, other)

  match (self, other) {
    (:bool(a), :bool(b)) => a < b
    (:int(a), :int(b)) => a < b
    (:float(a), :float(b)) => a.is_before(b)
    (:decimal(a), :decimal(b)) => a.is_before(b)
    (:text(a), :text(b)) => a < b
    (:bytes(a), :bytes(b)) => a < b
    (:time(a), :time(b)) => a < b
    else => rank(self) < rank(other)
  }
}

fn Float.is_before(self, other: Float) -> Bool {
  if other.number().is_nan() { not @number().is_nan() } else { @number() < other.number() }
}

fn Numeric.is_before(self, other: Numeric) -> Bool {
  (@number.compare(other.number) else panic("a Numeric can always be compared")) < 0
}

table rank(value: Value) -> Int {
  :bool(_)    => 0
  :int(_)     => 1
  :float(_)   => 2
  :decimal(_) => 3
  :text(_)    => 4
  :bytes(_)   => 5
  :time(_)    => 6
  :null       => 7
}

// Whether key `a` is strictly before key `b` in `order by k1, k2, …`, with nulls last.
pub fn ascending(a: [Value], b: [Value]) -> Bool {
  require a.size == b.size
  claim result == key_sorts_before(a, b)

  for column, value in a {
    if value.is_before(b[column]) { return true }
    if b[column].is_before(value) { return false }
  }

  false
}
