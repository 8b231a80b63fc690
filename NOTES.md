# Notes

## Rules that must always hold
1. Every parent and child in my rows is in the result exactly once, under its own parent, however
   often the join repeated it.
2. Parents and children come in the order of their first rows.
3. A child whose key columns are all null creates nothing.
4. If two rows disagree about the same object, I'm told. No value silently wins.
5. A row that is refused leaves nothing behind in the result.
6. A stream refuses a parent key that is out of order, so I never get one parent in two pieces. That
   holds whether I write my own order like `<` or like `<=`, and even if I go on past errors or
   take the current parent.
7. Sorted rows, whose different keys are strictly in order, give me the same records whether I
   stream them or fold them all at once. If I take a parent before its last row, the rest of its
   rows are refused, and this holds of those that were accepted.
8. A stream never moves on to a key that my order also puts before the current one, or before the
   one that I've just taken.
9. A single child is never chosen for me. If an object's rows don't all name the same one, I'm told,
   whatever their order.
10. No record that I'm given lacks a required child.
11. A list of values has exactly one entry for each child, however often the join repeated it, even
    where two children's values are equal.
12. Taking a stream's current parent loses nothing. Once I've finished, every row that the stream
    accepted is in a record that I was given.
13. The parent that I take is exactly what finishing would have given me at that moment.
14. Once I've taken a parent, any more of its rows are refused, even one that only repeats an
    earlier row. There's no second piece, so the record that I took lacks what they'd have added.
15. If a child has key columns that no level above has in its key, it never appears for a row in
    which those are all null.
16. A decimal keeps its exact size and its digits after the point, and is always valid JSON.
17. Two different keys that a message sets side by side never read the same.

## Other rules that a user would notice
- A child's key identifies it only under its own parent. So product 7 can be "nut" in one order and
  "bolt" in another, with no conflict.
- The children of an absent child are ignored, even if their own keys aren't null.
- A row whose top-level key is all null is refused.
- Keys that differ but tie, such as the decimals 1.0 and 1.00, are two parents to `fold`. A Stream
  refuses the second, since the database may interleave their rows.
- Leaving out `Stream.finish` compiles, and loses the last parent. README.md warns of that.
- A row with several faults reports only the first of: wrong width, null top-level key, missing
  required child, out of order, disagreement. Within one of those, an object comes before its
  children, and fields and children go in the shape's order, each child with all that's below it. A
  single child's key, whether it's missing or different, takes that child's turn, before its fields.
- An object's first row, in an error, is the first that was accepted.
- Of several children whose keys repeat a column from above, the error names the first in the
  shape's order, with a child before its own children.
- A list of values that's given an empty list of key columns is refused for the empty key.
- Fields and children of all kinds share one set of names. A ShapeError's message says "child" and
  "children", whatever the kind.
- Row numbers count the rows that were refused, so they match positions in the input. Taking a
  parent isn't a row.
- A row of a parent that I've taken is out of order even if it also disagrees with that parent. Its
  error has the same key twice, and its message says that the parent was taken.
- An error's message shows keys, but not the values of fields, which may be private.
- Values of different kinds sort as bool, number, text, bytes, time and then null. Numbers go by
  their exact size, so the float 0.1 is just after the decimal 0.1.
- Every NaN is the same value, and sorts after every number. 0.0 and -0.0 are different values.
- Two columns may have the same name, as long as the shape doesn't use it.
- In JSON, fields come first, and then children of all kinds in the shape's order. Bytes are base64,
  and a float that isn't finite is a string. Times are RFC 3339, except that a year outside 0 to
  9999 has a sign and six digits.
