// Folds millions of rows, prints how long that took, and checks every record. Work that grew with
// the square of the number of parents or children would never finish.

import rowfold { Record, Shape, Stream, Value }
import ./join { Ids, Join }

const columns: [Str] = ["order", "customer", "item", "sku", "payment", "cents"]

fn row_of(ids: Ids) -> List<Value> {
  Ids { order, item, payment } = ids
  [
    :int(order),
    :text("customer {order}"),
    :int(item),
    :text("sku {item}"),
    :int(payment),
    :int(500),
  ]
}

// Checks the orders against the rows in the order that this `stride` takes them. Each order and
// child has to be the next one in its list when its first row comes.
fn check(join: Join, orders: [Record], stride: Int) {
  var places = List<Size?>.filled(join.orders, none), found = 0
  var items = ChildCheck.new(join.orders, join.items)
  var payments = ChildCheck.new(join.orders, join.payments)
  for step in 0..join.row_count() {
    row = row_of(join.ids(step, stride))
    number = id_in(row[0])
    if places[number] is none {
      places[number] = found
      found += 1
    }

    order = orders[places[number] else panic("it was just given a place")]
    if order.key != row[0..1] or order.values != row[1..2] { panic("order {number} is wrong") }
    if order.lists[0].size != join.items or order.lists[1].size != join.payments {
      panic("order {number} has the wrong number of children")
    }

    items.visit(number, order.lists[0], row[2..4])
    payments.visit(number, order.lists[1], row[4..6])
  }

  if orders.size != join.orders { panic("the number of orders is wrong") }
}

// Which children of one list have had a row so far, and how many that is for each order.
type ChildCheck { per_order: Int, is_seen: List<Bool>, counts: List<Int> }

fn ChildCheck.new(orders: Int, per_order: Int) -> ChildCheck {
  ChildCheck {
    per_order,
    is_seen: List.filled(orders * per_order, false),
    counts: List.filled(orders, 0),
  }
}

// `cells` is a child's key and then its field.
fn ChildCheck.visit(edit self, order: Int, children: [Record], cells: [Value]) {
  if replace(edit @is_seen[order * @per_order + id_in(cells[0])], true) { return }
  child = children[@counts[order]]
  if child.key != cells[..1] or child.values != cells[1..] {
    panic("child {@counts[order]} of order {order} is wrong")
  }

  @counts[order] += 1
}

fn id_in(cell: Value) -> Int {
  :int(id) = cell else panic("an id is an int")
  id
}

fn shape() -> Shape {
  Shape.keyed_by(["order"])
    .field("customer")
    .list("items", Shape.keyed_by(["item"]).field("sku"))
    .list("payments", Shape.keyed_by(["payment"]).field("cents"))
}

// Each order is a batch of its own, and is taken as soon as that ends.
fn stream_in_batches(join: Join) -> List<Record> {
  var sorted = Stream.new(shape(), columns), orders = List<Record>()
  for number in 0..join.row_count() {
    if sorted.push(row_of(join.ids(number))) is not none { panic("an order came twice") }
    if (number + 1) % (join.items * join.payments) == 0 {
      orders.push(sorted.take_parent() else panic("an order is missing"))
    }
  }

  if sorted.finish() is not none { panic("the last order came twice") }
  orders
}

fn main() {
  joins = [
    Join { orders: 200_000, items: 3, payments: 2 },
    Join { orders: 1, items: 1200, payments: 1000 },
    Join { orders: 1, items: 1_200_000, payments: 1 },
  ]

  for join in joins {
    check(join, join.time("stream", () => join.stream(shape(), columns, row_of)), 1)
    check(join, join.time("stream in batches", () => stream_in_batches(join)), 1)
    for (title, stride) in [("fold sorted", 1), ("fold scattered", 500_009)] {
      check(join, join.time(title, () => join.fold(shape(), columns, row_of, stride)), stride)
    }
  }
}
