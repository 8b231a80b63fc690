import json { Json }
import rowfold { Shape, Value }
import ./helpers { order_columns, order_shape, rows }

fn json_of(shape: Shape, columns: [Str], given: [List<Value>]) -> Text {
  rowfold.fold(shape, columns, given)[0].json()
}

test "a record is written as its fields and then its children" {
  written = json_of(order_shape(), order_columns, rows(["1 - 10 nut - -", "1 - 11 bolt - -"]))
  items = `[{"id":10,"sku":"nut"},{"id":11,"sku":"bolt"}]`
  expect written == `{"id":1,"customer":null,"items":` + items + `,"payments":[]}`
}

test "a level may have no fields, and a name is escaped" {
  bare = Shape.keyed_by(["id"])
  expect json_of(bare, ["id"], rows(["1"])) == `{}`
  expect json_of(bare.list(`"a"`, bare).list("b", bare), ["id"], rows(["1"]))
    == `{"\"a\"":[{}],"b":[{}]}`
}

type Usd = Decimal(2)

data Parcel is Json {
  id: Int,
  is_paid: Bool,
  kilos: F64,
  price: Usd,
  label: Text,
  seal: List<u8>,
  sent: Moment,
  note: Text?,
}

test "every kind of value can be decoded into a type of the user's" (
  id: Int,
  label: Text,
  seal: List<u8>,
) {
  columns: List<Str> = ["id", "is_paid", "kilos", "price", "label", "seal", "sent", "note"]
  var shape = Shape.keyed_by(["id"])
  for column in columns { shape = shape.field(column) }

  kilos = each(0.1, -1e300, F64.infinity())
  sent = Moment.from_ms(1_800_000_000_123)
  price = try Value.of_decimal("12.50")
  given: List<Value> = [
    :int(id),
    :bool(true),
    Value.of_float(kilos),
    price,
    :text(label),
    :bytes(seal),
    :time(sent),
    :null,
  ]
  expect json.decode<Parcel>(json_of(shape, columns, [given]))
    == Parcel { id, is_paid: true, kilos, price: 12.50, label, seal, sent, note: none }
}

test "a value prints as its JSON, even if it isn't finite" {
  expect "{Value.text("a\n")} {Value.null} {Value.of_float(F64.nan())}" == `"a\n" null "NaN"`
}

test "times at the ends of four-digit years, bytes and odd floats are written as fields" {
  (value, written) = each(
    (Value.time(Moment.from_ms(253_402_300_799_999)), `"9999-12-31T23:59:59.999Z"`),
    (Value.time(Moment.from_ms(253_402_300_800_000)), `"+010000-01-01T00:00:00.000Z"`),
    (Value.time(Moment.from_ms(-62_167_219_200_001)), `"-000001-12-31T23:59:59.999Z"`),
    (Value.bytes([255, 1]), `"/wE="`),
    (Value.bytes([]), `""`),
    (Value.of_float(-F64.infinity()), `"-Infinity"`),
    (Value.of_float(-0.0), `-0.0`),
    (Value.of_float(7.0), `7`),
  )

  shape = Shape.keyed_by(["id"]).field("x")
  expect json_of(shape, ["id", "x"], [[:int(1), value]]) == `{"x":` + written + `}`
}
