// Sorting text as people expect, with "A9" before "A10".
import extra/text_order

// This gives the order of `text_order.sort_by`, which doesn't claim that it keeps every item.
pub fn by_text<T: Copy + Owned>(edit items: List<T>, text_of: fn(T) -> Text) {
  claim is_permutation(items, old items)

  var keyed = items.map(item => (text_order.sort_key(text_of(item)), item))
  spec unsorted = keyed
  prove identical(unsorted.map(it => it.1), items)
  keyed.sort_by(it => it.0[..])
  proof permutation_map(keyed, unsorted, it => it.1)
  items = keyed.map(it => it.1)
}

test "the order is the library's, ties included" (rows: List<(Text, Int)>) {
  var ours = rows + [("A10", 1), ("a9", 2), ("A10", 0), ("A9", 1)], theirs = copy ours
  by_text(edit ours, row => row.0)
  text_order.sort_by(edit theirs, row => row.0)
  expect ours == theirs
}
