// Laws about several calls. This file is only here for its proofs.

import ./folder { Folder }
import ./stream { Stream }
import ./value { Value }

// A join's repeats do no harm: an accepted row may come again, and the second time it adds nothing.
pub fn push_once_and_twice(edit once: Folder, edit twice: Folder, row: [Value]) {
  proved require identical(once, twice)
  claim succeeds and twice.has_same_objects(once)

  once.push(row) catch _ { return }
  twice.push(row)
  twice.push(row)
}

// Nor does a repeat ever split its parent in a stream.
pub fn repeat_ends_parent(edit stream: Stream, row: [Value]) -> Bool {
  claim succeeds and not result

  _ = stream.push(row) catch _ { return false }
  stream.push(row) is not none
}
