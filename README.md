# rowfold

rowfold is a Stet package that folds the repetitive rows of a database join into nested records. An
order joined to its three items and two payments is six rows. rowfold turns them back into one order
with a list of three items and a list of two payments, and tells you if the rows disagree.

## Folding a join
Add the package to your project with `stet add PATH/TO/THIS/FOLDER data/rowfold`. Describe the
nesting that you want as a Shape, and pass that to `fold` with the names of the columns and the
rows. The rows may be in any order.

```stet
import data/rowfold { Shape, Value }

fn main() {
  shape = Shape.keyed_by(["order_id"])
    .field("id", column: "order_id")
    .field("customer")
    .list("items", Shape.keyed_by(["item_id"]).field("sku"))
    .list("payments", Shape.keyed_by(["payment_id"]).field("cents"))

  columns = ["order_id", "customer", "item_id", "sku", "payment_id", "cents"]
  rows: List<List<Value>> = [
    [:int(1), :text("Ann"), :int(10), :text("nut"), :int(70), :int(500)],
    [:int(1), :text("Ann"), :int(11), :text("bolt"), :int(70), :int(500)],
    [:int(2), :text("Bo"), :int(12), :text("cog"), :null, :null],
  ]

  for order in rowfold.fold(shape, columns, rows) { Console.print(order.json()) }
}
```
```
{"id":1,"customer":"Ann","items":[{"sku":"nut"},{"sku":"bolt"}],"payments":[{"cents":500}]}
{"id":2,"customer":"Bo","items":[{"sku":"cog"}],"payments":[]}
```

Each level of a shape has a *key*, which is the columns that identify one of its objects. There's
one record for each key, in order of first appearance, and each child appears once under its parent
in the same way. A child whose key columns are all null creates nothing, and nor do its own
children. That's why Bo has no payments.

demo/main.stet is a longer example. It also streams the rows, decodes the records into its own
types, and carries on past bad rows.

## Describing a shape
A shape has fields, and four kinds of child.

| Call | What it does |
|-|-|
| `Shape.keyed_by(columns)` | Starts a level, whose objects those columns identify |
| `shape.field(name, column: c)` | Adds a field. The column is `name` if you leave it out |
| `shape.list(name, children)` | Adds a list of children, which may have children of their own |
| `shape.child(name, child)` | Adds a single child, which may be absent, and may have children of its own |
| `shape.required_child(name, child)` | Adds a single child that every row with the object must have |
| `shape.value_list(name, column: c, keyed_by: columns)` | Adds a list of plain values, with one for each key. The column is `name`, and the key is that column, if you leave them out |

This program uses the three kinds that the first one didn't.

```stet
import data/rowfold { Shape, Value }

fn main() {
  shape = Shape.keyed_by(["order"])
    .required_child("shop", Shape.keyed_by(["shop"]).field("id", column: "shop"))
    .child("customer", Shape.keyed_by(["customer"]).field("name"))
    .value_list("paid", column: "cents", keyed_by: ["payment"])
    .value_list("tags", column: "tag")

  columns = ["order", "shop", "customer", "name", "payment", "cents", "tag"]
  rows: List<List<Value>> = [
    [:int(1), :int(3), :int(7), :text("Ann"), :int(70), :int(500), :text("gift")],
    [:int(1), :int(3), :int(7), :text("Ann"), :int(71), :int(500), :text("gift")],
    [:int(2), :int(3), :null, :null, :null, :null, :null],
  ]

  for order in rowfold.fold(shape, columns, rows) {
    Console.print(order.json())
    if order.child("customer") is some(none) { Console.print("That order has no customer.") }
  }
}
```
```
{"shop":{"id":3},"customer":{"name":"Ann"},"paid":[500,500],"tags":["gift"]}
{"shop":{"id":3},"customer":null,"paid":[],"tags":[]}
That order has no customer.
```

All the rows of one object must give its single child the same key, and one that's all null differs
from any other. Nothing is required under an absent object.

A list of values follows the rules of any list. So two payments of 500 are `[500,500]` if it's keyed
by payment and `[500]` if it isn't, and a null value is listed unless its key is all null.

### Choosing a child's key
A child's key only has to be unique under its parent. Key columns are in the JSON only if you add
them as fields too.

Leave the key columns of the levels above out of a child's key. A shape is refused if a key has both
one of those and a column of its own, since a row with no such child would give a blank one. A child
may be keyed only by columns from above, which groups some of an object's own columns, and siblings
may share key columns.

**A column that's only a field above isn't noticed.** If an order is keyed by `o` and has the field
`shop`, items keyed by `shop` and `line` are accepted, and an order with none gets a blank one. Key
them by `line` alone. A column that siblings share can do the same, in a row where one of them fills
it and the other is absent.

## Values
A row is a list of Values, with one for each column. A Value is `:null`, `:bool(b)`, `:int(n)`,
`:text(t)`, `:bytes(b)`, `:time(moment)`, `Value.of_float(x)` or `Value.of_decimal("12.50")`. To
read the last two back, match `:float(float)` and call `float.number()`, or match
`:decimal(numeric)` and call `numeric.digits()`, which returns the number as JSON spells it.

Values are compared exactly: `1` isn't `"1"`, and the decimal `1.0` isn't `1.00`. Null is the same
as null, and differs from any other value.

`of_decimal` takes an optional sign, digits with at most one point, and an optional exponent. It
gives the same value as the number's JSON spelling, so `".50"` is `0.50`, `"+5"` and `"5."` are `5`,
and `"007"` is `7`. A minus, the digits after the point and the exponent stay as written. It returns
none for anything else:
- `"NaN"` and `"Infinity"`, which a Postgres numeric may hold. `Value.of_float` takes those numbers.
- A number or an exponent with no digits, as in `""`, `"."`, `"-"`, `".e3"` or `"5e"`.
- A second sign or point, a space, a comma or any other character, as in `"+-5"`, `" 5"` or `"1,5"`.
- An exponent of over 15 digits, not counting its leading zeros.

## Reading a record
| Call | What it gives |
|-|-|
| `record.json()` | A JSON object, which `json.decode<YourType>` can read |
| `record.write_json(edit out)` | The same JSON, added to the end of a Text. A Value has `write_json` too |
| `record.field(name)`, `record.list(name)`, `record.value_list(name)` | A value, a list of records or a list of values, or none if the shape has no such name of that kind |
| `record.child(name)` | `some(some(child))`, or `some(none)` if it's absent, or none if the shape has no such single child |
| `record.key`, `record.values`, `record.lists` | The key, the fields and the children by position, in the shape's order. `lists` has children of every kind: a single child as one record or none, and each plain value as a record with one field |

## Errors
A ShapeError comes before any row is read. You only get the last of these if the shape has none of
the other faults.

| Case | When |
|-|-|
| `:unknown_column` | The shape uses a column that the rows don't have |
| `:ambiguous_column` | The shape uses a name that several columns have. They may share one that it doesn't use |
| `:repeated_name` | A level gives one name to two of its fields or children, of any kinds |
| `:empty_key` | A level has no key columns |
| `:repeated_key_column` | A child's key mixes its own columns with key columns from above. It has the path to the first such child, and the first such column from above |

A RowError refuses one row, and gives its number, counting from 1.

| Case | When |
|-|-|
| `:conflict` | An earlier row gave the same object another value. It has the keys, the field, both row numbers and both values. In a list of values, the field is the column's name |
| `:different_child` | The object's first row gave its single child another key. It has the path to the child, the keys above it, both row numbers and both keys |
| `:missing_child` | The row has an object, but an all-null key for its required child. It has the path to the child, and the keys above it |
| `:out_of_order` | In a Stream, the parent's key is neither the current one nor strictly after it. If that parent was taken, the key has to be strictly after it |
| `:null_parent_key` | The top-level key is all null |
| `:wrong_width` | The row doesn't have one value for each column |

The messages of `:different_child` and `:out_of_order` set two keys side by side. If those differ
but would read the same, each value that differs gets its kind, as in `["east", int 7]` and
`["east", float 7]`. The kinds are int, float, decimal, text, bytes and time.

**A message can show a private field, if that's also a key.** Messages leave out the values of
fields, but they show keys, so one about a child that's keyed by `email` has the address.

### Going on past a bad row
`fold` fails at the first bad row. To go on, as you would to list every row that has a conflict, use
a Folder, which folds a row at a time. A refused row adds nothing, so you can catch its error and
push the next one. This can take the place of the loop in the first example.

```stet
  var folder = rowfold.Folder.new(shape, columns)
  for row in rows {
    folder.push(row) catch error { Console.print("refused: {error}") }
  }

  for order in folder.finish() { Console.print(order.json()) }
```

**One conflict can cost a parent its later children.** If order 1's first row has the customer "Ann"
and the rest have "Anne", all of the rest are refused, so the order lacks their items, though the
errors name only that field.

## Streaming sorted rows
If the query ends with `order by order_id`, a Stream gives the same records and holds only one order
at a time. `push` returns a parent when the next one begins, and the rows of one parent may be in
any order. This too can take the place of the first example's loop.

```stet
  var stream = rowfold.Stream.new(shape, columns)
  for row in rows {
    if stream.push(row) is some(order) { Console.print(order.json()) }
  }

  if stream.finish() is some(order) { Console.print(order.json()) }
```

**The last parent comes from `finish`.** If you leave that out, your program still compiles, and
loses that parent.

You can catch a Stream's errors and go on, as with a Folder. But after `:out_of_order`, a parent
that you were already given may be missing that row's children.

**One stray high key makes a Stream refuse the good rows after it.** If orders come as 1, 99, 1, 2
and 3, the last three rows are refused, so if you go on, order 1 is incomplete and you never get
orders 2 and 3.

### The order of the keys
A Stream expects the top-level keys to be `rowfold.ascending`: column by column, numbers and times
by size, text by its bytes, and nulls last. One column may mix ints, floats and decimals.
`a.is_before(b)` says whether one Value is strictly before another in that order. For another order,
call `Stream.new(shape, columns, comes_before)` with `rowfold.descending`, or with your own
`fn([Value], [Value]) -> Bool`. You may write that like `<` or like `<=`.

**A database may sort another way.** Its collation may not go by bytes, and SQLite puts nulls first.
Say `collate "C"` (in Postgres) or `nulls last` in the query, or pass your own order.

Two different keys tie if the order puts neither first, or each before the other. In `ascending`,
the decimal `1.00` ties with `1.0`, and the float `1.0` with the int `1`. A Stream refuses the
second as out of order, since the database may interleave their rows, while `fold` gives two
parents. The current parent's own key is never out of order, until you take that parent.

`!=` ties every pair of keys, so a Stream with that order never gets past the first parent. Rows
that are grouped by parent but not sorted belong in a Folder.

**A Stream can't see that your order goes round in a circle, or changes its answers,** since it
holds only one parent. With such an order, a parent can come back in two pieces, with no error.

### Rows that come in batches
If the rows come in batches, `take_parent` gets the last order of each without waiting for the next
batch. It returns what `finish` would, or none if the stream holds no parent, and it never fails.
The stream goes on, and so do its row numbers. Here the first example's rows come in two batches.

```stet
  var stream = rowfold.Stream.new(shape, columns)
  for batch in [rows[..2], rows[2..]] {
    for row in batch {
      if stream.push(row) is some(order) { Console.print(order.json()) }
    }

    if stream.take_parent() is some(order) { Console.print(order.json()) }
  }
```

**Only take a parent that has had all its rows.** Any more of them are refused as `:out_of_order`,
so that it doesn't come in two pieces. If a batch can end in the middle of an order, as it can with
a `limit` on the joined rows, leave that order in the stream.

## What's proved
These hold for any shape and any number of rows. src/proved.stet says where each is claimed, and
src/rules.stet defines their terms.
- **The records.** `fold` and `Folder.finish` return one record for each key, in order of first
  appearance, with the values that all of its rows have. The same goes for children of every kind at
  any depth, from just their parent's rows. A key that's all null creates nothing. `field`, `list`,
  `child` and `value_list` find what's in a record by name.
- **No invented children.** If a child has key columns that no level above has in its key, it never
  comes from a row in which those are all null. That holds for every kind, at any depth, and in a
  Stream too.
- **Single children.** A `child` or a `required_child` is the one that all of its parent's rows
  name, or is absent in them all. A required one is never absent. That holds at any depth, and in a
  Stream too. A `list` or a `value_list` is never held to one child.
- **Lists of values.** `value_list` gives exactly one entry for each key that isn't all null, in
  order of first appearance. It's the value that all the rows with that key have.
- **Refused shapes.** A shape is refused exactly when a level has no key columns, uses a name twice,
  uses a column that's missing or ambiguous, or has a key with both a column that's in a key above
  it and one that isn't.
- **Refused rows.** A Folder refuses a row exactly when its width is wrong, its top-level key is all
  null, it lacks a required child, or it disagrees with an accepted row about a field or a single
  child's key. Its error has the row's number, and is for the first of those four that applies. A
  refused row leaves nothing in any record. `fold` fails exactly when a Folder would refuse the
  shape or a row.
- **A Stream, in any order.** It holds at most one parent, and each one that it gives you is what
  the rows accepted since that parent began fold into. A row with a new key is accepted exactly when
  it has the right width, a parent and its required children, and its key is strictly after the
  current one. Only then does `push` return the current parent.
- **Taking a parent.** You get exactly what `finish` would have given, and the Stream then holds no
  parent. Row numbers are unchanged, and the next key has to be strictly after the taken one. Once
  you've finished, every accepted row is in a record that you were given, with its values and its
  children at any depth.
- **No parent comes in two pieces,** even if you go on past errors or take parents. That holds for
  `ascending` and `descending`. It also holds for your own order, like `<` or `<=`, as long as it's
  transitive: if it puts a before b, and b before c, then it puts a before c.
- **Streaming matches folding,** if the order is `ascending` or `descending` and you don't call
  `take_parent`. A Stream accepts all the rows exactly when `fold` does and each key is the same as
  the one before it or strictly after it. It then gives the records that `fold` does.
- **Floats.** `Value.of_float` keeps every bit of a number, so 0.0 isn't -0.0, and makes all NaNs
  one value. `Float.number` gives the same number back.

**Where the proofs stop**
- They cover the rows that were accepted. A parent that comes in one piece still lacks whatever its
  refused rows had, such as those that arrived after you took it.
- They go by the keys that you give. A child can still be blank if its key has a column that
  something else fills, such as a field above it or a sibling's key.
- If a top-level key column holds decimals, the proofs about `ascending` and `descending` assume
  that decimals compare consistently with each other, and with any ints or floats in that column.
  That's only tested.
- Nothing checks that your own `comes_before` is transitive, or that it returns.
- They say nothing of a call that panics, though no index can be out of range while a shape is
  matched, rows are folded or a record is read.

**Checked at run time,** by a panic: that `ascending` and `descending` get keys of one size, that
a decimal can be compared with another number, the depth of a shape's nesting, the count of rows,
that an entry in a list of values has one field, and the indexes in an error's message.

**Only tested**
- **JSON.** The proofs are about records, and not about the text that `json()` makes of them.
- **The details of errors:** which object, child, field, keys, values and earlier row one names,
  whether a disagreement is a `:conflict` or a `:different_child`, which error a bad shape gets and
  what it names, that `fold` reports the first bad row, and the messages.
- **Decimals and mixed columns:** reading a decimal, that decimals and mixed kinds of number sort by
  size, and how values of different kinds sort.

The tests compare both ways of folding with a plain model on generated shapes and rows. For lists of
records, they also compare them with SQLite's own nesting of a real join, and with the tables that
long joins were made from. slow/single_kinds.sh checks that a slip about which kinds of child are
single fails a proof.

A row costs one hash lookup for each level. test/large.stet and test/large_kinds.stet fold joins of
1.2 million rows, in 0.2 to 2 seconds each.
