// Numbers sort by their exact size, whichever kinds they are. Each number here is made from a size
// that's known, as a count of eighths.

import big
import rowfold { Shape, Stream, Value }

data Sized { eighths: i128, value: Value }

// A size as a decimal, as an int if it is one, and as the nearest float, which has its own size.
fn ways_to_write(eighths: i128) -> List<Sized> {
  decimal = Value.of_decimal("{eighths * 125}e-3") else panic("it's a JSON number")
  rounded = F64(eighths)
  exact = big.Integer.from_float(rounded)?.to_i128() else panic("it's a whole number near an i128")
  var ways: List<Sized> = [
    Sized { eighths, value: decimal },
    Sized { eighths: exact, value: Value.of_float(rounded / 8.0) },
  ]

  if eighths % 8 == 0 and Int.of(eighths / 8) is some(whole) {
    ways.push(Sized { eighths, value: :int(whole) })
  }

  ways
}

fn numbers_near(whole: Int) -> List<Sized> {
  steps: List<Int> = [-16_384, -16, -8, -4, -1, 0, 1, 4, 8, 16, 16_384]
  steps.flat_map(step => ways_to_write(i128(whole) * 8 + step))
}

fn expect_order_by_size(numbers: [Sized]) {
  for a in numbers {
    for b in numbers {
      expect rowfold.ascending([a.value], [b.value]) == (a.eighths < b.eighths)
    }
  }
}

test "numbers of any kinds sort by their size" (a: Int, b: Int) {
  expect_order_by_size(numbers_near(a) + numbers_near(b))
}

test "numbers sort by size where floats run out of fractions or whole numbers, and where ints end" {
  edge = each(0, 1 << 50, 1 << 52, 1 << 53, 1 << 62, Int.max_value())
  expect_order_by_size(numbers_near(edge) + numbers_near(-edge))
}

test "a Stream takes one number after another exactly when it's the same or larger" (whole: Int) {
  numbers = numbers_near(whole)
  for a in numbers {
    for b in numbers {
      var stream = Stream.new(Shape.keyed_by(["id"]), ["id"])
      _ = stream.push([a.value])
      if a.value == b.value or a.eighths < b.eighths {
        expect stream.push([b.value]) succeeds
      } else {
        expect stream.push([b.value]) fails :out_of_order(2, _, _)
      }
    }
  }
}
