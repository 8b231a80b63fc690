// Reading a decimal, in any of the ways that an export may spell it.

import json
import rowfold { Shape, Stream, Value }
import ./helpers { decimal }

test "a plus, leading zeros and a bare point are read, and written as JSON has them" {
  given = [".50", "-.5", "+5", "007", "5.", "00.10", "-00", "+.5e3", "5.E+03"]
  expect given.map(digits => "{decimal(digits)}")
    == ["0.50", "-0.5", "5", "7", "5", "0.10", "-0", "0.5e3", "5E+03"]
}

test "two spellings of one decimal are one parent, but another digit makes another key" {
  shape = Shape.keyed_by(["k"])
  given: List<List<Value>> = [[decimal(".5")], [decimal("0.5")], [decimal(".50")]]
  expect rowfold.fold(shape, ["k"], given).map(parent => parent.key) == given[1..]

  var stream = Stream.new(shape, ["k"])
  expect stream.push(given[0]) is none
  expect stream.push(given[1]) is none
  expect stream.push(given[2]) fails :out_of_order(3, _, _)
  expect stream.finish()?.key == given[1]
}

test "text that isn't a number, or whose exponent is too long, is refused as a decimal" {
  expect Value.of_decimal(each("", ".", "-", "+", "+-5", ".e3", " 1", " 5", "1,5")) is none
  expect Value.of_decimal(each("NaN", "Infinity", "1e9999999999999999", "+.5e9999999999999999"))
    is none
  expect Value.of_decimal(each("1e1000000000000000", "1.2.3", "5e+")) is none
}

test "an exponent may have 15 digits besides its leading zeros, and is written as it was given" {
  digits = each("1e999999999999999", "-1E-999999999999999", "1e0000000000000000001")
  expect "{decimal(digits)}" == digits
}

fn digits_of(bytes: [u8]) -> Text { bytes.map(byte => "{byte % 10}").join("") }

test "every spelling of a decimal is the value of its JSON, digit for digit" (
  whole: List<u8>,
  fraction: List<u8>,
  power: u16,
) {
  (units, places) = (digits_of(whole).trim_start_chars("0"), digits_of(fraction))
  minus = each("", "-")
  exponent = each("", "e{power}", "E+0{power}", "e-{power}")
  point = if places.is_empty() { "" } else { "." }
  expected = minus + (if units.is_empty() { "0" } else { units }) + point + places + exponent

  for sign in [minus, if minus.is_empty() { "+" } else { minus }] {
    for zeros in ["", "0", "000"] {
      if (zeros + units + places).is_empty() { continue }
      for written_point in [point, "."] {
        value = decimal(sign + zeros + units + written_point + places + exponent)
        expect "{value}" == expected and value == decimal(expected)
      }
    }
  }
}

// std's reader of floats takes the same spellings, and shares no code with `of_decimal`.
test "of all short texts, just the numbers are read, each as JSON of the same size" {
  var texts: List<Text> = [""]
  for _ in 0..6 {
    texts = texts.flat_map(text => "+-.07e ".char_list().map(next => "{text}{next}"))
    for text in texts {
      size = text.parse_float() catch error {
        expect (Value.of_decimal(text) is none) == (error is :malformed)
        continue
      }

      expect json.decode<F64>("{decimal(text)}") == size
    }
  }
}
