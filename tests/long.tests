// A join that is far longer than the generated ones, with every record compared in full. It's made
// from tables, so what it should fold into is known without folding it.

import rowfold { Record, RowError, Stream, Value }
import ./helpers { order_columns, order_shape }

const order_count = 1100

// One order has long lists. The others have up to two items and one payment, and some have none.
fn item_count(order: Int) -> Int {
  if order == 600 { 300 } else { order % 3 }
}

fn payment_count(order: Int) -> Int {
  if order == 600 { 45 } else { order % 2 }
}

// Distinct ids that are in no order, so that sorting a list would show.
fn ids(count: Int) -> List<Int> { List.filled_by(count, at => (at + 1) * 7919 % 1009) }

// The two cells that a left join gives for each child, which are null if there's no child.
fn joined_cells(count: Int) -> List<List<Value>> {
  if count == 0 { return [[:null, :null]] }
  ids(count).map(id => [:int(id), :int(-id)])
}

fn joined_rows() -> List<List<Value>> {
  var rows = List<List<Value>>()
  for order in 0..order_count {
    parent: List<Value> = [:int(order), :int(-order)]
    for item in joined_cells(item_count(order)) {
      for payment in joined_cells(payment_count(order)) { rows.push(parent + item + payment) }
    }
  }

  rows
}

fn expected_json(order: Int) -> Text {
  items = ids(item_count(order)).map(id => "\{\"id\":{id},\"sku\":{-id}}").join(",")
  payments = ids(payment_count(order)).map(id => "\{\"cents\":{-id}}").join(",")
  "\{\"id\":{order},\"customer\":{-order},\"items\":[{items}],\"payments\":[{payments}]}"
}

fn expect_every_order(orders: [Record]) {
  expect orders.size == order_count
  for number, order in orders { expect order.json() == expected_json(number) }
}

test "fold keeps every parent and child of a long join, in order" {
  expect_every_order(rowfold.fold(order_shape(), order_columns, joined_rows()))
}

test "a Stream keeps every parent and child of a long join, in order" {
  var stream = Stream.new(order_shape(), order_columns), orders = List<Record>()
  for row in joined_rows() {
    if stream.push(row) is some(order) { orders.push(order) }
  }

  orders.push(try stream.finish())
  expect_every_order(orders)
}

test "the last row of a long join is still compared with the first" {
  var rows = joined_rows()
  rows.push([:int(0), :text("other"), :null, :null, :null, :null])
  expect rowfold.fold(order_shape(), order_columns, rows) fails RowError.conflict(conflict)
    and conflict.first_row == 1
    and conflict.row == rows.size
}
