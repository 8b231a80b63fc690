// The order of values and keys as claims see it, and the proof that it's a strict order.

part of value

spec fn sorts_before(a: Value, b: Value) -> Bool {
  opaque
  match (a, b) {
    (:null, _) => false
    (_, :null) => true
    (:bool(x), :bool(y)) => y and not x
    (:int(x), :int(y)) => x < y
    (:int(x), :float(y)) => is_above(y.number(), x)
    (:float(x), :int(y)) => is_below(x.number(), y)
    (:float(x), :float(y)) =>
      x.number() < y.number() or (y.number().is_nan() and not x.number().is_nan())
    (:decimal(x), :decimal(y)) => is_less(x, y)
    (:decimal(x), _) if as_decimal(b) is some(y) => is_less(x, y)
    (_, :decimal(y)) if as_decimal(a) is some(x) => is_less(x, y)
    (:decimal(_), :float(y)) => y.number() != -F64.infinity()
    (:float(x), :decimal(_)) => x.number() == -F64.infinity()
    (:text(x), :text(y)) => x < y
    (:bytes(x), :bytes(y)) => x < y
    (:time(x), :time(y)) => x < y
    else => rank(a) < rank(b)
  }
}

// If the int rounds to this very float, they're compared as ints. The float 2^63 is above them all.
spec fn is_above(float: F64, int: Int) -> Bool {
  float.is_nan()
    or float > F64(int)
    or (float == F64(int) and (float.to_int() is not some(whole) or whole > int))
}

spec fn is_below(float: F64, int: Int) -> Bool {
  float < F64(int) or (float == F64(int) and float.to_int() is some(whole) and whole < int)
}

spec fn is_less(a: Numeric, b: Numeric) -> Bool {
  a.number.compare(b.number) is some(sign) and sign < 0
}

// The first column that doesn't tie decides.
pub spec fn key_sorts_before(a: [Value], b: [Value]) -> Bool {
  if a.is_empty() or b.is_empty() { return false }
  sorts_before(a[0], b[0]) or (not sorts_before(b[0], a[0]) and key_sorts_before(a[1..], b[1..]))
}

spec fn is_number(value: Value) -> Bool { value is :int(_) | :float(_) | :decimal(_) }

// Whether numbers are in a consistent order even with decimals among them. That rests on std's
// `json.Number.compare`, which doesn't claim it, and on writing ints and floats as decimals. So
// it's a condition of the proofs about keys that hold decimals, and the tests try it.
spec fn decimals_are_ordered() -> Bool {
  opaque
  every a: Value {
    every b: Value {
      every c: Value {
        if is_number(a) and is_number(b) and is_number(c) { is_ordered(a, b, c) }
      }
    }
  }
}

spec fn is_ordered(a: Value, b: Value, c: Value) -> Bool {
  not (sorts_before(a, b) and sorts_before(b, a))
    and if sorts_before(a, c) { sorts_before(a, b) or sorts_before(b, c) }
}

// True of every key that has no decimal, and of the others too unless there's a bug.
pub spec fn is_sortable(key: [Value]) -> Bool {
  every value in key { value is not :decimal(_) or decimals_are_ordered() }
}

proof fn values_are_ordered(a: Value, b: Value, c: Value) {
  require is_sortable([a, b, c])
  claim is_ordered(a, b, c)

  rounding_keeps_the_order(a, b)
  rounding_keeps_the_order(b, c)
  rounding_keeps_the_order(a, c)
}

// Turning two ints into floats never swaps them, and equal floats turn into the same int.
proof fn rounding_keeps_the_order(a: Value, b: Value) {
  claim if a is :int(x) and b is :int(y) {
    if x < y { F64(x) <= F64(y) } else { F64(y) <= F64(x) }
  }

  claim if a is :float(x) and b is :float(y) and x.number() == y.number() {
    x.number().to_int() == y.number().to_int()
  }

  if a is :int(x) and b is :int(y) { ints_round_in_order(min(x, y), max(x, y)) }
}

proof fn ints_round_in_order(a: Int, b: Int) {
  require Int.min_value() <= a <= b <= Int.max_value()
  claim F64(a) <= F64(b)
}

pub proof fn no_key_sorts_before_itself(key: [Value]) { claim not key_sorts_before(key, key) }

pub proof fn key_order_is_transitive(a: [Value], b: [Value], c: [Value]) {
  require is_sortable(a), is_sortable(b), is_sortable(c)
  require key_sorts_before(a, b), key_sorts_before(b, c)
  decreases a.size
  claim key_sorts_before(a, c)

  values_are_ordered(a[0], c[0], b[0])
  values_are_ordered(b[0], a[0], c[0])
  values_are_ordered(c[0], b[0], a[0])
  if not sorts_before(a[0], b[0]) and not sorts_before(b[0], c[0]) {
    key_order_is_transitive(a[1..], b[1..], c[1..])
  }
}

pub proof fn key_order_is_one_way(a: [Value], b: [Value]) {
  require is_sortable(a), is_sortable(b)
  claim not (key_sorts_before(a, b) and key_sorts_before(b, a))

  no_key_sorts_before_itself(a)
  if key_sorts_before(a, b) and key_sorts_before(b, a) { key_order_is_transitive(a, b, a) }
}
