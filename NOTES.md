# Notes

## Open questions
- **Is a child the same object under two parents?** Here it isn't. A child's key only has to be
  unique under its parent, so line 1 of one order never disagrees with line 1 of another.
- **What about the children of an absent child?** "Creates nothing" is taken to cover them: they are
  ignored with the rest of its columns, even if their own keys aren't null.
- **What about a top-level key that is all null?** The spec only speaks of children. Such a row is
  refused, since skipping it would silently lose whatever children it has.

## Rules that must always hold
1. Every parent and child in my rows is in the result exactly once, under its own parent, however
   often the join repeated it.
2. Parents and children come in the order of their first rows.
3. A child whose key columns are all null creates nothing.
4. If two rows disagree about the same object, I'm told. No value silently wins.
5. A row that is refused leaves nothing behind in the result.
6. A stream refuses a parent key that is out of order, so I never get one parent in two pieces.
7. Sorted rows give me the same records whether I stream them or fold them all at once.
