# Reviews

## 2027-01-07, at f1f7437
**No bug found.** I tried the package from a separate program that adds it as a user would.

### What I tried
- 100,000 generated cases against a model of my own, written from README.md and NOTES.md. They mixed
  every kind of child, four levels, keys of two columns, bad rows, and parents taken at any point.
  They went through `fold`, a Folder, and a Stream in `ascending`, `descending` and a `<=` order.
  Every record's JSON, and every part of every RowError, matched.
- Odd values among those: ties such as 1, 1.0 and 1.00, -0.0, NaN, 2^53 + 1, 2^63, 1e400, text with
  NUL, quotes or emoji, and times a microsecond apart. Separately, the most extreme times and floats
  read back from JSON, and decimals of 131,072 digits or with a 15-digit exponent sort correctly.
- Size: 500,000 parents with each of 14 patterns of key, one huge parent before many small ones, a
  million refused rows, 5,000 columns and 3,000 levels. Each took under 1.5 s, except a stream whose
  key column mixes decimals with floats near 1e-300, which took 12 s. Streaming ten million rows
  while taking parents stayed within 14 MB.
- README.md's four examples, as they're written.

### Known gaps, for the owner to decide
README.md or NOTES.md allows each of these, but each could hurt a user. Rows are (order, item).
1. **Taking a parent too early gives a record that looks whole and isn't.** After (1, 10), taking
   gives order 1 with item 10. Then (1, 11) is refused, and item 11 is in no record. The error only
   comes with the next batch, when the order has already gone out. This is NOTES.md's open question.
2. **An order that goes round in a circle splits a parent, with no error.** It's easy to write one
   by accident: compare two texts as numbers if both are numbers, and otherwise as text. The keys
   "9", "10", "1a" and "9" then give parent "9" twice.
3. **One stray high key makes a Stream refuse the good rows after it.** Of (1, 10), (99, 5),
   (1, 11), (2, 12) and (3, 13), the last three are refused. A caller who logs errors and goes on
   gets order 1 without item 11, and never gets orders 2 and 3.
4. **A child whose key includes its parent's column is never absent.** With items keyed by order and
   line, as such a table often is, the row (1, null) gives `{"items":[{"line":null}]}` and no error.
   README.md warns of it, but such a shape isn't refused.
5. **A message can show a private field, if it's also a key.** With a single child that's keyed by
   its field `email`, a message ends `different keys: ["a@x"] and ["b@x"]`.

### What's called proved
- The claims and the code share one table of which kinds of child are single. In a copy, I made
  `child` not single, then `list` single, and then `value_list` single. Each time all 183 claims
  were still proved, though README.md's rules were then false. The tests caught all three, and the
  committed table is right. README.md now says that this part is only tested.
- "No parent comes in two pieces" could be read as "every parent is whole", which gaps 1 and 3 show
  isn't so. README.md now says that the proofs cover only the rows that were accepted.

## 2027-01-07, at afdeb4f
**No bug found.** This is a second review of the same code, which looked where the first didn't. It
checked answers against other programs, and tried the package as a user would build and ship it.

### What I tried
- 1,500 random SQLite databases, each with five tables that SQLite itself joined and sorted. The key
  had two columns, which mixed ints, floats, text, blobs and nulls. The rows went through a Folder,
  or a Stream in either direction with parents taken. Every record matched what the tables held.
- The order of a million pairs of nearly equal numbers, against Python's exact fractions. They had
  neighboring and subnormal floats, ints at the limits, and decimals that differ in the 900th digit.
- The JSON, read by Python: 300,000 floats bit for bit, every Unicode character, odd field names,
  bytes, and 90,000 times. Also `json.decode` into optional children, Decimals and a list of three
  million values.
- Time, at two sizes: a 100 KB field that's repeated or in conflict, long keys that differ in one
  place, keys of 20 flags, reading by name in a loop, an own order that holds a large table, a fold
  for each of 400,000 queries, and 16 tasks that share a shape. All took about linear time.
- Misuse. Pushing after `finish`, copying a Stream, editing a record, and dropping the result of
  `push`, `take_parent` or `field` don't compile. A shape that's reused isn't changed.
- `stet release` of the package and of a program that adds it, and `stet prove deps` there. All
  three pass.

I didn't try Postgres, or a build for a browser.

### More known gaps, for the owner to decide
README.md or NOTES.md allows each of these, but each could hurt a user. The first review's five
still stand. Here 6 to 9 give no error.

6. **A list of values drops equal amounts unless it's given a key.** With
   `value_list("paid", column: "cents")`, two payments of 500 give `"paid":[500]`, so their total is
   half of what was paid. That's the shortest way to write the call.
7. **Leaving out `Stream.finish` compiles, and loses the last parent.** Pushing orders 1 and 2 gives
   only order 1.
8. **Rows can disagree about one customer, if they're of different orders.** With the single child
   "customer", the rows (order 1, customer 7, "Ann") and (order 2, customer 7, "Bo") are both
   accepted. SPEC.md's "the same object" could be read to cover that.
9. **Data beside or under a null key is dropped.** The row (order 1, item null, sku "nut", part 5)
   gives `"items":[]`. So a shape that keys items by a column that may be null, by mistake, loses
   those items and their parts.
10. **One conflict can cost a parent its later children.** Of (1, "Ann", item 10), (1, "Anne", 11)
    and (1, "Anne", 12), the last two are refused. A caller who goes on gets order 1 with only item
    10, though the errors name only the field. README.md spells this out only for `:out_of_order`.
11. **The default order doesn't match a plain `order by` in SQLite, or one that ignores case.** The
    keys (null, 1), ("east", 2) and ("west", 3) give only the first parent. Of "ann", "Bo", "Cy" and
    "di", the middle two are refused. A query may work until the first such key turns up.
12. **A message can show two different keys as the same,** since the float 7.0 prints as the int 7
    does, and SQLite can hold both in one column. A single child with those keys gives
    `different keys: [7] and [7]`, and the parents 1 and 1.0 give `parent [1] can't follow [1]`.
13. **`Value.of_decimal` takes only numbers that are written as in JSON.** It returns none for ".5",
    "+5" and "007", and for "NaN" and "Infinity", which a Postgres numeric may hold. README.md says
    only that it returns none for what isn't a number.
