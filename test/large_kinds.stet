// Folds millions of rows into single children and lists of values, prints how long that took, and
// checks every record's JSON. Work that grew with the square of their number would never finish.

import rowfold { Folder, Record, Shape, Stream, Value }

const columns: [Str] = ["order", "customer", "item", "product", "payment", "cents"]

fn shape() -> Shape {
  product = Shape.keyed_by(["product"]).field("id", column: "product")
  Shape.keyed_by(["order"])
    .child("customer", Shape.keyed_by(["customer"]).field("id", column: "customer"))
    .list("items", Shape.keyed_by(["item"]).required_child("product", product))
    .value_list("paid", column: "cents", keyed_by: ["payment"])
}

// The join has a row for each item and payment of each order. Every third order has no customer.
data Join { orders: Int, items: Int, payments: Int }

fn Join.row_count(self) -> Int { @orders * @items * @payments }

// The rows are numbered in the order of their parents.
fn Join.row(self, number: Int) -> List<Value> {
  order = number / (@items * @payments)
  item = number / @payments % @items
  payment = number % @payments
  customer: Value = if order % 3 == 2 { :null } else { :int(order % 100) }
  [:int(order), customer, :int(item), :int(item % 7), :int(payment), :int(payment / 2)]
}

fn Join.check(self, orders: [Record]) {
  if orders.size != @orders { panic("the number of orders is wrong") }

  items = List.filled_by(@items, item => "\{\"product\":\{\"id\":{item % 7}}}").join(",")
  paid = List.filled_by(@payments, payment => "{payment / 2}").join(",")
  for number, order in orders {
    customer = if number % 3 == 2 { "null" } else { "\{\"id\":{number % 100}}" }
    if order.json() != "\{\"customer\":{customer},\"items\":[{items}],\"paid\":[{paid}]}" {
      panic("order {number} is wrong")
    }
  }
}

fn fold(join: Join) -> List<Record> {
  var folder = Folder.new(shape(), columns)
  for number in 0..join.row_count() { folder.push(join.row(number)) }
  folder.finish()
}

fn stream(join: Join) -> List<Record> {
  var sorted = Stream.new(shape(), columns), orders = List<Record>()
  for number in 0..join.row_count() {
    if sorted.push(join.row(number)) is some(order) { orders.push(order) }
  }

  if sorted.finish() is some(order) { orders.push(order) }
  orders
}

fn main() {
  joins = [
    Join { orders: 200_000, items: 3, payments: 2 },
    Join { orders: 1, items: 1_200_000, payments: 1 },
    Join { orders: 1, items: 1, payments: 1_200_000 },
  ]

  for join in joins {
    for title in ["stream", "fold"] {
      start = Clock.monotonic()
      orders = if title == "stream" { stream(join) } else { fold(join) }
      Console.print("{title}, {join}: {Clock.monotonic() - start}")
      join.check(orders)
    }
  }
}
