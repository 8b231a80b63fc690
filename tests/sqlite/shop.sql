-- Writes the two files that ../sqlite.tests compares. Run it in this folder: sqlite3 < shop.sql
-- joined.jsonl has the rows of a join, and nested.jsonl has SQLite's own nesting of the same data.

create table n as select value as i from generate_series(1, 24);
create table orders as select i as id, iif(i % 5 = 0, null, 'Zoë "' || i || '"') as customer
  from n where i <= 12;
create table items as select i as id, 1 + i * i % 11 as order_id, 'sku' || (i % 4) as sku from n;
create table tags as select 1 + i * 7 % 17 as item_id, 'tag' || i as tag from n order by tag;
create table payments as select i as id, 1 + i * 3 % 8 as order_id, 500 as cents
  from n where i <= 14;

.once joined.jsonl
select json_array(o.id, customer, i.id, sku, tag, p.id, cents)
from orders o
left join items i on i.order_id = o.id
left join tags t on t.item_id = i.id
left join payments p on p.order_id = o.id
order by o.id, p.id, i.id, tag;

.once nested.jsonl
select json_object(
  'id', o.id,
  'customer', customer,
  'items', (
    select json_group_array(json_object(
      'sku', sku,
      'tags', (select json_group_array(json_object('tag', tag)) from tags where item_id = i.id)
    ))
    from items i where order_id = o.id
  ),
  'payments', (
    select json_group_array(json_object('cents', cents)) from payments where order_id = o.id
  )
)
from orders o order by o.id;
