// The values that a row holds, and the order that keys are sorted in.

part value_spec

import big
import json

// One cell of a row. Two values are the same only if they're of the same kind and exactly alike,
// as a join's repeats of one cell always are. Unlike in SQL, null is the same as null.
pub type Value =
  | null
  | bool(Bool)
  | int(Int)
  | float(Float)
  | decimal(Numeric)
  | text(Text)
  | bytes(List<u8>)
  | time(Moment)

// An F64 that is kept as its bits. A plain F64 can't be a key, and a row that held NaN would
// disagree with its own repeat.
pub type Float { bits: u64 }

Float is Equal

pub fn Float.number(self) -> F64 { F64.from_bits(@bits) }

// An exact number of any size, kept as JSON with all the places that it was written with.
pub type Numeric { number: json.Number } where number.compare(number) is not none

Numeric is Equal

pub fn Numeric.digits(self) -> Str { @number.source }

pub fn Value.of_float(number: F64) -> Value {
  // A number keeps every bit, so no two become one value, not even 0.0 and -0.0. All NaNs do.
  claim result is :float(float)
    and float.bits == if number.is_nan() { F64.nan().bits() } else { number.bits() }

  :float(Float { bits: if number.is_nan() { F64.nan().bits() } else { number.bits() } })
}

// Reads an exact number such as "-12.50", "+.5e3" or "007", and keeps it as JSON spells it. Returns
// none for any other text, including "NaN" and "Infinity", or if the exponent has over 15 digits.
pub fn Value.of_decimal(digits: Str) -> Value? {
  number = try (json.Number.of(digits) else respell(digits))
  if number.compare(number) is none { return none }
  :decimal(Numeric { number })
}

const exponent_marks = ascii_set("eE")

// Drops a plus, spare leading zeros and a point with no digits after it, and puts a 0 before a bare
// point. The fraction and the exponent stay as they are, for `json.Number` to check.
fn respell(written: Str) -> json.Number? {
  minus = if written.starts_with("-") { "-" } else { "" }
  unsigned = written.strip_prefix("-") else written.trim_prefix("+")
  exponent_at = unsigned.bytes.find_in(exponent_marks) else unsigned.size
  (whole, after_point) = unsigned[..exponent_at].cut('.')
  fraction = after_point else ""
  if whole.is_empty() and fraction.is_empty() { return none }
  if not whole.bytes.all(byte => byte.is_digit()) { return none }

  significant = whole.trim_start_chars("0")
  units = if significant.is_empty() { "0" } else { significant }
  point = if fraction.is_empty() { "" } else { "." }
  json.Number.of("{minus}{units}{point}{fraction}{unsigned[exponent_at..]}")
}

// A value prints as it's written in JSON.
Value is Shown {
  fn text(self) -> Text {
    var out = ""
    @write_json(edit out)
    out
  }
}

// Writes each kind as std's json does, so that `json.decode` reads it back.
pub fn Value.write_json(self, edit out: Text) {
  match self {
    :null => out.add("null")
    :bool(truth) => json.encode_to(truth, edit out)
    :int(number) => json.encode_to(number, edit out)
    :float(float) => json.encode_to(float.number(), edit out)
    :decimal(numeric) => out.add(numeric.digits())
    :text(text) => json.encode_to(text, edit out)
    :bytes(bytes) => json.encode_to(bytes, edit out)
    :time(moment) => json.encode_to(moment, edit out)
  }
}

// Whether this value sorts strictly before `other`. Times go by their size, and text by its bytes.
// Numbers go by their exact size whichever kinds they are, since one column may hold several kinds,
// and NaN follows them all. Other kinds go by `rank`, so null is last.
pub fn Value.is_before(self, other: Value) -> Bool {
  claim result == sorts_before(self, other)

  match (self, other) {
    (:bool(a), :bool(b)) => a < b
    (:int(a), :int(b)) => a < b
    (:int(a), :float(b)) => b.compare_with_int(a) > 0
    (:float(a), :int(b)) => a.compare_with_int(b) < 0
    (:float(a), :float(b)) => a.is_before(b)
    (:decimal(a), :decimal(b)) => a.is_before(b)
    (:decimal(a), _) if as_decimal(other) is some(b) => a.is_before(b)
    (_, :decimal(b)) if as_decimal(self) is some(a) => a.is_before(b)
    // What's left are the floats that aren't finite, and only -Infinity is before a decimal.
    (:decimal(_), :float(b)) => b.number() != -F64.infinity()
    (:float(a), :decimal(_)) => a.number() == -F64.infinity()
    (:text(a), :text(b)) => a < b
    (:bytes(a), :bytes(b)) => a < b
    (:time(a), :time(b)) => a < b
    else => rank(self) < rank(other)
  }
}

fn Float.is_before(self, other: Float) -> Bool {
  if other.number().is_nan() { not @number().is_nan() } else { @number() < other.number() }
}

// Returns -1, 0 or 1 if this float sorts before, with or after `other`.
fn Float.compare_with_int(self, other: Int) -> Int {
  rounded = F64(other)
  if @number() < rounded { return -1 }
  if @number() != rounded { return 1 }

  // Many large ints round to one float, and the largest round to one that no int is.
  whole = @number().to_int() else return 1
  if whole < other { -1 } else if whole > other { 1 } else { 0 }
}

fn Numeric.is_before(self, other: Numeric) -> Bool {
  (@number.compare(other.number) else panic("a Numeric can always be compared")) < 0
}

// Returns the decimal of exactly the same size, or none unless this is an int or a finite float.
fn as_decimal(value: Value) -> Numeric? {
  digits = match value {
    :int(number) => "{number}"
    :float(float) => try exact_digits(float.number())
    else => return none
  }

  Numeric { number: json.Number.of(digits) else panic("those digits are a JSON number") }
}

// Returns none unless the float is finite. The digits that it prints as wouldn't do, since those of
// 2^60 are a different int.
fn exact_digits(number: F64) -> Text? {
  (fraction, exponent) = number.frexp()
  whole = try big.Integer.from_float(fraction.ldexp(53))

  // The number is whole * 2^twos, and to halve is to multiply by 5 and divide by 10.
  twos = exponent - 53
  if twos >= 0 { return "{whole.shl(twos)}" }
  "{whole.mul(big.Integer.from_int(5).pow(-twos))}e{twos}"
}

table rank(value: Value) -> Int {
  :bool(_)                            => 0
  :int(_) or :float(_) or :decimal(_) => 1
  :text(_)                            => 2
  :bytes(_)                           => 3
  :time(_)                            => 4
  :null                               => 5
}

// Whether key `a` is strictly before key `b` in `order by k1, k2, …`, with nulls last.
pub fn ascending(a: [Value], b: [Value]) -> Bool {
  require a.size == b.size
  claim result == key_sorts_before(a, b)

  for column, value in a {
    if value.is_before(b[column]) { return true }
    if b[column].is_before(value) { return false }
  }

  false
}
