// The order of values and keys as claims see it, and the proof that it's a strict order.

part of value

spec fn sorts_before(a: Value, b: Value) -> Bool {
  opaque
  match (a, b) {
    (:null, _) => false
    (_, :null) => true
    (:bool(x), :bool(y)) => y and not x
    (:int(x), :int(y)) => x < y
    (:int(x), :float(y)) => is_above(y.number(), x)
    (:float(x), :int(y)) => is_below(x.number(), y)
    (:float(x), :float(y)) =>
      x.number() < y.number() or (y.number().is_nan() and not x.number().is_nan())
    (:decimal(x), :decimal(y)) => is_less(x, y)
    (:decimal(x), _) if as_decimal(b) is some(y) => is_less(x, y)
    (_, :decimal(y)) if as_decimal(a) is some(x) => is_less(x, y)
    (:decimal(_), :float(y)) => y.number() != -F64.infinity()
    (:float(x), :decimal(_)) => x.number() == -F64.infinity()
    (:text(x), :text(y)) => x < y
    (:bytes(x), :bytes(y)) => x < y
    (:time(x), :time(y)) => x < y
    else => rank(a) < rank(b)
  }
}

// If the int rounds to this very float, they're compared as ints. The float 2^63 is above them all.
spec fn is_above(float: F64, int: Int) -> Bool {
  float.is_nan()
    or float > F64(int)
    or (float == F64(int) and (float.to_int() is not some(whole) or whole > int))
}

spec fn is_below(float: F64, int: Int) -> Bool {
  float < F64(int) or (float == F64(int) and float.to_int() is some(whole) and whole < int)
}

spec fn is_less(a: Numeric, b: Numeric) -> Bool {
  a.number.compare(b.number) is some(sign) and sign < 0
}

// The first column that doesn't tie decides.
pub spec fn key_sorts_before(a: [Value], b: [Value]) -> Bool {
  if a.is_empty() or b.is_empty() { return false }
  sorts_before(a[0], b[0]) or (not sorts_before(b[0], a[0]) and key_sorts_before(a[1..], b[1..]))
}

spec fn is_number(value: Value) -> Bool { value is :int(_) | :float(_) | :decimal(_) }

// Whether decimals compare consistently with each other. std's `json.Number.compare` doesn't claim
// that, so it's a condition of the proofs about a column that holds decimals, and the tests try it.
spec fn std_orders_decimals() -> Bool {
  opaque
  every a: Numeric {
    every b: Numeric {
      not (is_less(a, b) and is_less(b, a)) and every c: Numeric {
        if is_less(a, c) { is_less(a, b) or is_less(b, c) }
      }
    }
  }
}

// Whether they still do with ints and floats among them, which also rests on `as_decimal`. It's
// only a condition of the proofs about a column that mixes decimals with those, and the tests try
// it too.
spec fn mixed_numbers_are_ordered() -> Bool {
  opaque
  every a: Value {
    every b: Value {
      every c: Value {
        if is_number(a) and is_number(b) and is_number(c) { is_ordered(a, b, c) }
      }
    }
  }
}

spec fn is_ordered(a: Value, b: Value, c: Value) -> Bool {
  not (sorts_before(a, b) and sorts_before(b, a))
    and if sorts_before(a, c) { sorts_before(a, b) or sorts_before(b, c) }
}

// What the proofs assume of two values in one column.
spec fn can_compare(a: Value, b: Value) -> Bool {
  match (a, b) {
    (:decimal(_), :decimal(_)) => std_orders_decimals()
    (:decimal(_), :int(_) | :float(_)) => mixed_numbers_are_ordered()
    (:int(_) | :float(_), :decimal(_)) => mixed_numbers_are_ordered()
    else => true
  }
}

pub spec fn can_compare_keys(a: [Value], b: [Value]) -> Bool {
  every column in 0..min(a.size, b.size) { can_compare(a[column], b[column]) }
}

// True of keys that have no decimals, and of any others too unless there's a bug.
pub spec fn is_sortable(keys: [List<Value>]) -> Bool {
  every a in keys {
    every b in keys { can_compare_keys(a, b) }
  }
}

spec fn has_mixed_column(keys: [List<Value>]) -> Bool {
  any a in keys {
    any b in keys {
      any column in 0..min(a.size, b.size) {
        a[column] is :decimal(_) and b[column] is :int(_) | :float(_)
      }
    }
  }
}

// The claims about a whole stream say nothing of keys that aren't sortable, so this limits what
// they may assume.
pub proof fn sorting_assumes_no_more(keys: [List<Value>]) {
  claim if every key in keys { key.all(value => value is not :decimal(_)) } { is_sortable(keys) }
  claim if std_orders_decimals() and not has_mixed_column(keys) { is_sortable(keys) }
  claim if mixed_numbers_are_ordered() { is_sortable(keys) }

  if mixed_numbers_are_ordered() { decimals_are_among_the_numbers() }
}

proof fn decimals_are_among_the_numbers() {
  require mixed_numbers_are_ordered()
  claim std_orders_decimals()

  prove every a: Numeric {
    every b: Numeric {
      every c: Numeric {
        is_ordered(:decimal(a), :decimal(b), :decimal(c))
          and not (is_less(a, b) and is_less(b, a))
          and if is_less(a, c) { is_less(a, b) or is_less(b, c) }
      }
    }
  }
}

proof fn values_are_ordered(a: Value, b: Value, c: Value) {
  require can_compare(a, b), can_compare(b, c), can_compare(a, c)
  claim is_ordered(a, b, c)

  rounding_keeps_the_order(a, b)
  rounding_keeps_the_order(b, c)
  rounding_keeps_the_order(a, c)
}

// Turning two ints into floats never swaps them, and equal floats turn into the same int.
proof fn rounding_keeps_the_order(a: Value, b: Value) {
  claim if a is :int(x) and b is :int(y) {
    if x < y { F64(x) <= F64(y) } else { F64(y) <= F64(x) }
  }

  claim if a is :float(x) and b is :float(y) and x.number() == y.number() {
    x.number().to_int() == y.number().to_int()
  }

  if a is :int(x) and b is :int(y) { ints_round_in_order(min(x, y), max(x, y)) }
}

proof fn ints_round_in_order(a: Int, b: Int) {
  require Int.min_value() <= a <= b <= Int.max_value()
  claim F64(a) <= F64(b)
}

pub proof fn no_key_sorts_before_itself(key: [Value]) { claim not key_sorts_before(key, key) }

pub proof fn key_order_is_transitive(a: [Value], b: [Value], c: [Value]) {
  require can_compare_keys(a, b), can_compare_keys(b, c), can_compare_keys(a, c)
  require key_sorts_before(a, b), key_sorts_before(b, c)
  decreases a.size
  claim key_sorts_before(a, c)

  values_are_ordered(a[0], c[0], b[0])
  values_are_ordered(c[0], b[0], a[0])
  if not sorts_before(a[0], b[0]) and not sorts_before(b[0], c[0]) {
    key_order_is_transitive(a[1..], b[1..], c[1..])
  }
}

pub proof fn key_order_is_one_way(a: [Value], b: [Value]) {
  require can_compare_keys(a, b), can_compare_keys(a, a)
  claim not (key_sorts_before(a, b) and key_sorts_before(b, a))

  no_key_sorts_before_itself(a)
  if key_sorts_before(a, b) and key_sorts_before(b, a) { key_order_is_transitive(a, b, a) }
}
