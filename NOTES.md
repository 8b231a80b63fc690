# Notes

## Rules that must always hold
1. Every parent and child in the rows that were accepted is in the result exactly once, under its
   own parent, however often the join repeated it. That holds in a list of values, even where two
   children's values are equal, and in a stream that I've finished, even if I took parents from it.
   An order that splits a parent, as rule 6 allows, still loses nothing.
2. Parents and children come in the order of their first rows.
3. A child whose key columns are all null creates nothing. If it has key columns that no level above
   has in its key, it never appears for a row in which those are all null.
4. If two rows disagree about the same object, in a field or in which single child it has, I'm told,
   whatever their order. No value or child is silently chosen for me.
5. A row that is refused leaves nothing behind in the result.
6. A stream only moves on to a key that my order puts after, and not also before, that of the
   current parent or the one that I've just taken. It refuses any more rows of a taken parent, even
   one that only repeats an earlier row, so the record that I took lacks what they'd have added. So
   I never get one parent in two pieces, whether I write my own order like `<` or like `<=`, and
   even if I go on past errors. But an order that goes round in a circle, or changes its answers,
   can split a parent, with no error.
7. Sorted rows, whose different keys are strictly in order, give me the same records whether I
   stream them or fold them all at once. If I take a parent before its last row, this holds of the
   rows that were accepted.
8. The parent that I take is exactly what finishing would have given me at that moment.
9. No record that I'm given lacks a required child.
10. A decimal keeps its exact size and its digits after the point, and is always valid JSON.
11. Two different keys that a message sets side by side never read the same.

## Other rules that a user would notice
- Rows of different parents never disagree. So product 7 can be "nut" in one order and "bolt" in
  another, with no conflict.
- A row with several faults reports only the first of: wrong width, null top-level key, missing
  required child, out of order, disagreement. Within one of those, an object comes before its
  children, and fields and children go in the shape's order, each child with all that's below it. A
  single child's key, whether it's missing or different, takes that child's turn, before its fields.
- A row of a parent that I've taken is out of order even if it also disagrees with that parent. Its
  error has the same key twice, and its message says that the parent was taken.
- Row numbers count the rows that were refused, so they match positions in the input. An object's
  first row, in an error, is the first that was accepted.
- Of several children whose keys repeat a column from above, the error names the first in the
  shape's order, with a child before its own children.
- A list of values that's given an empty list of key columns is refused for the empty key.
- A ShapeError's message says "child" and "children", whatever their kind.
- Values of different kinds sort as bool, number, text, bytes, time and then null. Numbers go by
  their exact size, so the float 0.1 is just after the decimal 0.1, and NaN is after every number.
- In JSON, fields come first, and then children of all kinds in the shape's order. Bytes are base64,
  and a float that isn't finite is a string. Times are RFC 3339, except that a year outside 0 to
  9999 has a sign and six digits.
