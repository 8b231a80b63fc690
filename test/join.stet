// A large join of orders to their items and payments, which the scripts here fold and time. Each
// script has its own shape, and makes its own row from a row's ids.

import rowfold { Folder, Record, RowError, Shape, ShapeError, Stream, Value }

// The join has a row for each item and payment of each order.
pub data Join { orders: Int, items: Int, payments: Int }

pub data Ids { order: Int, item: Int, payment: Int }

pub fn Join.row_count(self) -> Int { @orders * @items * @payments }

// The ids of the row that's taken at this step. A `stride` of 1 takes the rows in the order of
// their parents. Any other takes each once, if it shares no factor with the number of rows.
pub fn Join.ids(self, step: Int, stride: Int = 1) -> Ids {
  number = step * stride % @row_count()
  Ids {
    order: number / (@items * @payments),
    item: number / @payments % @items,
    payment: number % @payments,
  }
}

pub fn Join.fold(
  self,
  shape: Shape,
  columns: [Str],
  row_of: fn(Ids) -> List<Value>,
  stride: Int = 1,
) -> List<Record> {
  var folder = Folder.new(shape, columns)
  for step in 0..@row_count() { folder.push(row_of(@ids(step, stride))) }
  folder.finish()
}

pub fn Join.stream(
  self,
  shape: Shape,
  columns: [Str],
  row_of: fn(Ids) -> List<Value>,
) -> List<Record> {
  var sorted = Stream.new(shape, columns), orders = List<Record>()
  for step in 0..@row_count() {
    if sorted.push(row_of(@ids(step))) is some(order) { orders.push(order) }
  }

  if sorted.finish() is some(order) { orders.push(order) }
  orders
}

// Returns the orders, and prints how long they took to make.
pub fn Join.time(
  self,
  title: Str,
  make_orders: fn() -> List<Record> fails ShapeError | RowError,
) -> List<Record> {
  start = Clock.monotonic()
  orders = make_orders()
  Console.print("{title}, {self}: {Clock.monotonic() - start}")
  orders
}
