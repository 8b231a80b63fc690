// Folds millions of rows, and prints how long that took. Work that grew with the square of the
// number of parents or children would never finish.

import rowfold { Folder, Record, Shape, Stream, Value }

const columns: [Str] = ["order", "customer", "item", "sku", "payment", "cents"]

// The join has a row for each item and payment of each order.
data Join { orders: Int, items: Int, payments: Int }

fn Join.row_count(self) -> Int { @orders * @items * @payments }

// The rows are numbered in the order of their parents.
fn Join.row(self, number: Int) -> List<Value> {
  order = number / (@items * @payments)
  item = number / @payments % @items
  payment = number % @payments
  [
    :int(order),
    :text("customer {order}"),
    :int(item),
    :text("sku {item}"),
    :int(payment),
    :int(500),
  ]
}

fn Join.check(self, order: Record) {
  if order.lists[0].size != @items or order.lists[1].size != @payments {
    panic("order {order.key} has the wrong number of children")
  }
}

fn shape() -> Shape {
  Shape.keyed_by(["order"])
    .field("customer")
    .list("items", Shape.keyed_by(["item"]).field("sku"))
    .list("payments", Shape.keyed_by(["payment"]).field("cents"))
}

// Takes every row once, in steps of `stride`, which must share no factor with the number of rows.
fn fold(join: Join, stride: Int) -> Int {
  var folder = Folder.new(shape(), columns)
  for step in 0..join.row_count() { folder.push(join.row(step * stride % join.row_count())) }
  orders = folder.finish()
  for order in orders { join.check(order) }
  orders.size
}

fn stream(join: Join) -> Int {
  var sorted = Stream.new(shape(), columns), count = 0
  for number in 0..join.row_count() {
    order = sorted.push(join.row(number)) else continue
    join.check(order)
    count += 1
  }

  join.check(sorted.finish() else return count)
  count + 1
}

fn time(
  title: Str,
  join: Join,
  count_orders: fn() -> Int fails rowfold.ShapeError | rowfold.RowError,
) {
  start = Clock.monotonic()
  if count_orders() != join.orders { panic("{title}: the number of orders is wrong") }
  Console.print("{title}, {join}: {Clock.monotonic() - start}")
}

fn main() {
  joins = [
    Join { orders: 200_000, items: 3, payments: 2 },
    Join { orders: 1, items: 1200, payments: 1000 },
    Join { orders: 1, items: 1_200_000, payments: 1 },
  ]

  for join in joins {
    time("stream", join, () => stream(join))
    time("fold sorted", join, () => fold(join, 1))
    time("fold scattered", join, () => fold(join, 500_009))
  }
}
