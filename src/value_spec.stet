// The order of values and keys as claims see it, and the proof that it's a strict order.

part of value

spec fn sorts_before(a: Value, b: Value) -> Bool {
  match (a, b) {
    (:null, _) => false
    (_, :null) => true
    (:bool(x), :bool(y)) => y and not x
    (:int(x), :int(y)) => x < y
    (:float(x), :float(y)) =>
      x.number() < y.number() or (y.number().is_nan() and not x.number().is_nan())
    (:decimal(x), :decimal(y)) => is_less(x, y)
    (:text(x), :text(y)) => x < y
    (:bytes(x), :bytes(y)) => x < y
    (:time(x), :time(y)) => x < y
    else => rank(a) < rank(b)
  }
}

spec fn is_less(a: Numeric, b: Numeric) -> Bool {
  a.number.compare(b.number) is some(sign) and sign < 0
}

// The first column that doesn't tie decides.
pub spec fn key_sorts_before(a: [Value], b: [Value]) -> Bool {
  if a.is_empty() or b.is_empty() { return false }
  sorts_before(a[0], b[0]) or (not sorts_before(b[0], a[0]) and key_sorts_before(a[1..], b[1..]))
}

// Whether std's `json.Number.compare` is a consistent order. std doesn't claim that, so it's a
// condition of the proofs about keys that hold decimals, and value.tests tries it.
spec fn std_orders_decimals() -> Bool {
  every a: Numeric {
    every b: Numeric {
      not (is_less(a, b) and is_less(b, a)) and every c: Numeric {
        if is_less(a, c) { is_less(a, b) or is_less(b, c) }
      }
    }
  }
}

// True of every key that has no decimal, and of the others too unless std is at fault.
pub spec fn is_sortable(key: [Value]) -> Bool {
  every value in key { value is not :decimal(_) or std_orders_decimals() }
}

pub proof fn no_key_sorts_before_itself(key: [Value]) { claim not key_sorts_before(key, key) }

pub proof fn key_order_is_transitive(a: [Value], b: [Value], c: [Value]) {
  require is_sortable(a), is_sortable(b), is_sortable(c)
  require key_sorts_before(a, b), key_sorts_before(b, c)
  decreases a.size
  claim key_sorts_before(a, c)

  if not sorts_before(a[0], b[0]) and not sorts_before(b[0], c[0]) {
    key_order_is_transitive(a[1..], b[1..], c[1..])
  }
}
