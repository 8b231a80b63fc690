// Folds millions of rows, prints how long that took, and checks every record. Work that grew with
// the square of the number of parents or children would never finish.

import rowfold { Folder, Record, Shape, Stream, Value }

const columns: [Str] = ["order", "customer", "item", "sku", "payment", "cents"]

// The join has a row for each item and payment of each order.
data Join { orders: Int, items: Int, payments: Int }

fn Join.row_count(self) -> Int { @orders * @items * @payments }

// The rows are numbered in the order of their parents.
fn Join.row(self, number: Int) -> List<Value> {
  order = number / (@items * @payments)
  item = number / @payments % @items
  payment = number % @payments
  [
    :int(order),
    :text("customer {order}"),
    :int(item),
    :text("sku {item}"),
    :int(payment),
    :int(500),
  ]
}

// Checks the orders against the rows that `fold` below takes, which are in order if `stride` is 1.
// Each order and child has to be the next one in its list when its first row comes.
fn Join.check(self, orders: [Record], stride: Int) {
  var places = List<Size?>.filled(@orders, none), found = 0
  var items = ChildCheck.new(@orders, @items), payments = ChildCheck.new(@orders, @payments)
  for step in 0..@row_count() {
    row = @row(step * stride % @row_count())
    number = id_in(row[0])
    if places[number] is none {
      places[number] = found
      found += 1
    }

    order = orders[places[number] else panic("it was just given a place")]
    if order.key != row[0..1] or order.values != row[1..2] { panic("order {number} is wrong") }
    if order.lists[0].size != @items or order.lists[1].size != @payments {
      panic("order {number} has the wrong number of children")
    }

    items.visit(number, order.lists[0], row[2..4])
    payments.visit(number, order.lists[1], row[4..6])
  }

  if orders.size != @orders { panic("the number of orders is wrong") }
}

// Which children of one list have had a row so far, and how many that is for each order.
type ChildCheck { per_order: Int, is_seen: List<Bool>, counts: List<Int> }

fn ChildCheck.new(orders: Int, per_order: Int) -> ChildCheck {
  ChildCheck {
    per_order,
    is_seen: List.filled(orders * per_order, false),
    counts: List.filled(orders, 0),
  }
}

// `cells` is a child's key and then its field.
fn ChildCheck.visit(edit self, order: Int, children: [Record], cells: [Value]) {
  if replace(edit @is_seen[order * @per_order + id_in(cells[0])], true) { return }
  child = children[@counts[order]]
  if child.key != cells[..1] or child.values != cells[1..] {
    panic("child {@counts[order]} of order {order} is wrong")
  }

  @counts[order] += 1
}

fn id_in(cell: Value) -> Int {
  :int(id) = cell else panic("an id is an int")
  id
}

fn shape() -> Shape {
  Shape.keyed_by(["order"])
    .field("customer")
    .list("items", Shape.keyed_by(["item"]).field("sku"))
    .list("payments", Shape.keyed_by(["payment"]).field("cents"))
}

// Takes every row once, in steps of `stride`, which must share no factor with the number of rows.
fn fold(join: Join, stride: Int) -> List<Record> {
  var folder = Folder.new(shape(), columns)
  for step in 0..join.row_count() { folder.push(join.row(step * stride % join.row_count())) }
  folder.finish()
}

fn stream(join: Join) -> List<Record> {
  var sorted = Stream.new(shape(), columns), orders = List<Record>()
  for number in 0..join.row_count() {
    if sorted.push(join.row(number)) is some(order) { orders.push(order) }
  }

  if sorted.finish() is some(order) { orders.push(order) }
  orders
}

// Each order is a batch of its own, and is taken as soon as that ends.
fn stream_in_batches(join: Join) -> List<Record> {
  var sorted = Stream.new(shape(), columns), orders = List<Record>()
  for number in 0..join.row_count() {
    if sorted.push(join.row(number)) is not none { panic("an order came twice") }
    if (number + 1) % (join.items * join.payments) == 0 {
      orders.push(sorted.take_parent() else panic("an order is missing"))
    }
  }

  if sorted.finish() is not none { panic("the last order came twice") }
  orders
}

fn time(
  title: Str,
  join: Join,
  stride: Int,
  make_orders: fn() -> List<Record> fails rowfold.ShapeError | rowfold.RowError,
) {
  start = Clock.monotonic()
  orders = make_orders()
  Console.print("{title}, {join}: {Clock.monotonic() - start}")
  join.check(orders, stride)
}

fn main() {
  joins = [
    Join { orders: 200_000, items: 3, payments: 2 },
    Join { orders: 1, items: 1200, payments: 1000 },
    Join { orders: 1, items: 1_200_000, payments: 1 },
  ]

  for join in joins {
    time("stream", join, 1, () => stream(join))
    time("stream in batches", join, 1, () => stream_in_batches(join))
    time("fold sorted", join, 1, () => fold(join, 1))
    time("fold scattered", join, 500_009, () => fold(join, 500_009))
  }
}
