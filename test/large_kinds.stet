// Folds millions of rows into single children and lists of values, prints how long that took, and
// checks every record's JSON. Work that grew with the square of their number would never finish.

import rowfold { Record, Shape, Value }
import ./join { Ids, Join }

const columns: [Str] = ["order", "customer", "item", "product", "payment", "cents"]

fn shape() -> Shape {
  product = Shape.keyed_by(["product"]).field("id", column: "product")
  Shape.keyed_by(["order"])
    .child("customer", Shape.keyed_by(["customer"]).field("id", column: "customer"))
    .list("items", Shape.keyed_by(["item"]).required_child("product", product))
    .value_list("paid", column: "cents", keyed_by: ["payment"])
}

// Every third order has no customer.
fn row_of(ids: Ids) -> List<Value> {
  Ids { order, item, payment } = ids
  customer: Value = if order % 3 == 2 { :null } else { :int(order % 100) }
  [:int(order), customer, :int(item), :int(item % 7), :int(payment), :int(payment / 2)]
}

fn check(join: Join, orders: [Record]) {
  if orders.size != join.orders { panic("the number of orders is wrong") }

  items = List.filled_by(join.items, item => "\{\"product\":\{\"id\":{item % 7}}}").join(",")
  paid = List.filled_by(join.payments, payment => "{payment / 2}").join(",")
  for number, order in orders {
    customer = if number % 3 == 2 { "null" } else { "\{\"id\":{number % 100}}" }
    if order.json() != "\{\"customer\":{customer},\"items\":[{items}],\"paid\":[{paid}]}" {
      panic("order {number} is wrong")
    }
  }
}

fn main() {
  joins = [
    Join { orders: 200_000, items: 3, payments: 2 },
    Join { orders: 1, items: 1_200_000, payments: 1 },
    Join { orders: 1, items: 1, payments: 1_200_000 },
  ]

  for join in joins {
    check(join, join.time("stream", () => join.stream(shape(), columns, row_of)))
    check(join, join.time("fold", () => join.fold(shape(), columns, row_of)))
  }
}
