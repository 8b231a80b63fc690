# Reviews

## 2027-01-07, at f1f7437
**No bug found.** I tried the package from a separate program that adds it as a user would.

### What I tried
- 100,000 generated cases against a model of my own, written from README.md and NOTES.md. They mixed
  every kind of child, four levels, keys of two columns, bad rows, and parents taken at any point.
  They went through `fold`, a Folder, and a Stream in `ascending`, `descending` and a `<=` order.
  Every record's JSON, and every part of every RowError, matched.
- Odd values among those: ties such as 1, 1.0 and 1.00, -0.0, NaN, 2^53 + 1, 2^63, 1e400, text with
  NUL, quotes or emoji, and times a microsecond apart. Separately, the most extreme times and floats
  read back from JSON, and decimals of 131,072 digits or with a 15-digit exponent sort correctly.
- Size: 500,000 parents with each of 14 patterns of key, one huge parent before many small ones, a
  million refused rows, 5,000 columns and 3,000 levels. Each took under 1.5 s, except a stream whose
  key column mixes decimals with floats near 1e-300, which took 12 s. Streaming ten million rows
  while taking parents stayed within 14 MB.
- README.md's four examples, as they're written.

### Known gaps, for the owner to decide
README.md or NOTES.md allows each of these, but each could hurt a user. Rows are (order, item).
1. **Taking a parent too early gives a record that looks whole and isn't.** After (1, 10), taking
   gives order 1 with item 10. Then (1, 11) is refused, and item 11 is in no record. The error only
   comes with the next batch, when the order has already gone out. This is NOTES.md's open question.
2. **An order that goes round in a circle splits a parent, with no error.** It's easy to write one
   by accident: compare two texts as numbers if both are numbers, and otherwise as text. The keys
   "9", "10", "1a" and "9" then give parent "9" twice.
3. **One stray high key makes a Stream refuse the good rows after it.** Of (1, 10), (99, 5),
   (1, 11), (2, 12) and (3, 13), the last three are refused. A caller who logs errors and goes on
   gets order 1 without item 11, and never gets orders 2 and 3.
4. **A child whose key includes its parent's column is never absent.** With items keyed by order and
   line, as such a table often is, the row (1, null) gives `{"items":[{"line":null}]}` and no error.
   README.md warns of it, but such a shape isn't refused.
5. **A message can show a private field, if it's also a key.** With a single child that's keyed by
   its field `email`, a message ends `different keys: ["a@x"] and ["b@x"]`.

### What's called proved
- The claims and the code share one table of which kinds of child are single. In a copy, I made
  `child` not single, then `list` single, and then `value_list` single. Each time all 183 claims
  were still proved, though README.md's rules were then false. The tests caught all three, and the
  committed table is right. README.md now says that this part is only tested.
- "No parent comes in two pieces" could be read as "every parent is whole", which gaps 1 and 3 show
  isn't so. README.md now says that the proofs cover only the rows that were accepted.
