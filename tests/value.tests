import rowfold { Value, ascending }
import ./helpers { decimal }

// Values of every kind, in the order that they should sort in.
fn rising() -> List<Value> {
  [
    :bool(false),
    :bool(true),
    Value.of_float(-F64.infinity()),
    decimal("-1e400"),
    Value.of_float(-F64.max_value()),
    :int(Int.min_value()),
    decimal("-10"),
    Value.of_float(-2.0),
    Value.of_float(-1.0),
    :int(0),
    decimal("4.9e-324"),
    Value.of_float(5e-324),
    decimal("5e-324"),
    decimal("0.1"),
    Value.of_float(0.1),
    Value.of_float(0.5),
    :int(9),
    decimal("9.50"),
    :int(10),
    decimal("11"),
    decimal("100000000000000000000000000000000000000001"),
    decimal("100000000000000000000000000000000000000002"),
    Value.of_float(F64.max_value()),
    decimal("1e400"),
    Value.of_float(F64.infinity()),
    Value.of_float(F64.nan()),
    :text(""),
    :text("10"),
    :text("9"),
    :text("Z"),
    :text("a"),
    :text("é"),
    :bytes([0]),
    :bytes([0, 0]),
    :bytes([255]),
    :time(Moment.from_ms(-1)),
    :time(Moment.from_ms(1)),
    :null,
  ]
}

test "values sort by their size, numbers of all kinds together, and null is last" {
  values = rising()
  for i, a in values {
    for j, b in values {
      expect a.is_before(b) == (i < j)
      expect (a == b) == (i == j)
    }
  }
}

test "every NaN is the same value" {
  expect Value.of_float(F64.nan()) == Value.of_float(F64.from_bits(0xfff8_0000_0000_0001))
}

test "0.0 and -0.0 are different values, which tie in the order" {
  (zero, minus_zero) = (Value.of_float(0.0), Value.of_float(-0.0))
  expect zero != minus_zero
  expect minus_zero is :float(float) and 1.0 / float.number() == -F64.infinity()
  expect not zero.is_before(minus_zero) and not minus_zero.is_before(zero)
}

test "a float and a decimal keep exactly what they were given" {
  expect Value.of_float(0.1) is :float(float) and float.number() == 0.1
  expect decimal("12.50") is :decimal(numeric) and numeric.digits() == "12.50"
}

// The proofs about the order take the comparison of decimals on trust.
test "decimals sort by their exact size, however they are written" {
  var written = List<(Int, Value)>()
  for hundredths in [-1000, -101, -100, -99, -1, 0, 1, 9, 10, 99, 100, 101, 950, 1000] {
    sign = if hundredths < 0 { "-" } else { "" }
    plain = "{sign}{hundredths.abs() / 100}.{(hundredths.abs() % 100).zero_pad(2)}"
    for digits in [plain, "{plain}00", "{plain}E+0", "{hundredths}e-2", "{hundredths * 10}.0e-3"] {
      written.push((hundredths, decimal(digits)))
    }
  }

  written.push((0, decimal("-0e5")))
  for (i, a) in written {
    for (j, b) in written { expect a.is_before(b) == (i < j) }
  }
}

test "a key is sorted by its first column that differs" {
  expect ascending([:int(1), :int(9)], [:int(2), :int(0)])
  expect ascending([:int(1), :int(9)], [:int(1), :null])
  expect ascending([decimal("1.0"), :int(1)], [decimal("1.00"), :int(2)])
  expect not ascending([:int(2), :int(0)], [:int(1), :int(9)])
}

test "no key is before itself" {
  key = rising()
  expect not ascending(key, key)
}
