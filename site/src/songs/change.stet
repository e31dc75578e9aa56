// Finds the one stretch of a list that an edit touched. It's used on bytes, and on syllables.

// The items `from..old_end` of the old list became the items `from..new_end` of the new.
pub data Change { from: Size, old_end: Size, new_end: Size }

// `caret` is where the typing stopped. It tells which of several equal items is the new one.
pub fn find_change<T: Equal>(before: [T], after: [T], caret: Int) -> Change {
  claim is_least_change(before, after, result)

  untouched = min(shared_end(before, after), max(after.size - caret, 0))
  var from = 0
  while from < min(before.size, after.size) - untouched and before[from] == after[from] {
    from += 1
  }

  // More than that may be unchanged, as when a revised verse is pasted over the old one.
  tail = shared_end(before[from..], after[from..])
  Change { from, old_end: before.size - tail, new_end: after.size - tail }
}

// All that's outside the change is as it was, and the change can't be trimmed at either end.
pub spec fn is_least_change<T: Equal>(before: [T], after: [T], change: Change) -> Bool {
  Change { from, old_end, new_end } = change
  from <= old_end <= before.size
    and from <= new_end <= after.size
    and before.size - old_end == after.size - new_end
    and (every at in 0..from { before[at] == after[at] })
    and (every at in old_end..before.size { before[at] == after[at - old_end + new_end] })
    and (from == old_end
      or from == new_end
      or (before[from] != after[from] and before[old_end - 1] != after[new_end - 1]))
}

fn shared_end<T: Equal>(a: [T], b: [T]) -> Int {
  claim 0 <= result <= min(a.size, b.size)
  claim every at in a.size - result..a.size { a[at] == b[at - a.size + b.size] }
  claim result == min(a.size, b.size) or a[a.size - 1 - result] != b[b.size - 1 - result]

  var count = 0
  while count < min(a.size, b.size) and a[a.size - 1 - count] == b[b.size - 1 - count] {
    count += 1
  }

  count
}

// Where an item is now, or none if the change took it.
pub fn Change.new_position(self, at: Size) -> Int? {
  if at < @from { at } else if at >= @old_end { at - @old_end + @new_end } else { none }
}

// Whether it both took something out and put something in.
pub fn Change.is_replacement(self) -> Bool { @from < @old_end and @from < @new_end }

// Whether the edit only added text, or only deleted some, just before the caret.
pub fn is_typed_at(before: [u8], after: [u8], caret: Int) -> Bool {
  spec rest = after.size - caret
  claim result
    == (0 <= rest <= min(before.size, after.size)
      and before[before.size - rest..] == after[caret..]
      and before[..min(before.size - rest, caret)] == after[..min(before.size - rest, caret)])

  if caret < 0 or caret > after.size { return false }
  was = before.strip_suffix(after[caret..]) else return false
  was.starts_with(after[..caret]) or after[..caret].starts_with(was)
}

expect is_typed_at("sun is", "suns is", 4) and is_typed_at("sun is", "su is", 2)
expect not is_typed_at("sun is", "sin is", 2) and not is_typed_at("sun", "so fun", 6)
