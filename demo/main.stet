// Folds a join of orders to their items and payments, first all at once and then as a stream.
//
//   select o.id as order_id, o.customer, i.id as item_id, i.sku, p.id as payment_id, p.cents
//   from orders o
//   left join items i on i.order_id = o.id
//   left join payments p on p.order_id = o.id
//   order by o.id

import json { Json }
import rowfold { Shape, Stream, Value }

const columns: [Str] = ["order_id", "customer", "item_id", "sku", "payment_id", "cents"]

const rows: List<List<Value>> = [
  [:int(1), :text("Ann"), :int(10), :text("nut"), :int(70), :int(500)],
  [:int(1), :text("Ann"), :int(10), :text("nut"), :int(71), :int(250)],
  [:int(1), :text("Ann"), :int(11), :text("bolt"), :int(70), :int(500)],
  [:int(1), :text("Ann"), :int(11), :text("bolt"), :int(71), :int(250)],
  [:int(1), :text("Ann"), :int(12), :text("washer"), :int(70), :int(500)],
  [:int(1), :text("Ann"), :int(12), :text("washer"), :int(71), :int(250)],
  [:int(2), :text("Bo"), :int(13), :text("cog"), :null, :null],
]

data Order is Json { id: Int, customer: Text, items: List<Item>, payments: List<Payment> }
data Item { sku: Text }
data Payment { cents: Int }

fn print_summary(record: rowfold.Record) {
  order = json.decode<Order>(record.json())
  paid = order.payments.sum(payment => payment.cents)
  Console.print(
    "{order.customer} paid {paid} cents for {order.items.size.with_noun("item", "items")}"
  )
}

fn main() {
  shape = Shape.keyed_by(["order_id"])
    .field("id", column: "order_id")
    .field("customer")
    .list("items", Shape.keyed_by(["item_id"]).field("sku"))
    .list("payments", Shape.keyed_by(["payment_id"]).field("cents"))

  for order in rowfold.fold(shape, columns, rows) { Console.print(order.json()) }

  // Two bad rows: one disagrees about item 13, and one goes back to order 1.
  bad_rows: List<List<Value>> = [
    [:int(2), :text("Bo"), :int(13), :text("gear"), :null, :null],
    [:int(1), :text("Ann"), :null, :null, :null, :null],
  ]

  var stream = Stream.new(shape, columns)
  for row in rows + bad_rows {
    finished = stream.push(row) catch error {
      Console.print("refused: {error}")
      continue
    }

    if finished is some(order) { print_summary(order) }
  }

  if stream.finish() is some(order) { print_summary(order) }
}
