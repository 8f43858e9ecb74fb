import ./words

test "an added, a removed and a changed word each count once" {
  (other, edits) = each(
    ("a b c d", 0),
    ("a b x c d", 1),
    ("a c d", 1),
    ("a x c d", 1),
    ("b a c d", 2),
    ("b x d y", 3),
    ("", 4),
  )
  (from, to) = (words.keys("a b c d"), words.keys(other))
  expect is_within(from, to, edits) and not is_within(from, to, edits - 1)
  expect is_within(to, from, edits) and not is_within(to, from, edits - 1)
}

// With so few words, sentences have plenty in common.
type Sample = turn | the | knob

test "the steps cover both sentences in order, with the fewest edits" (
  first: List<Sample>,
  second: List<Sample>,
  mismatches: u8,
) {
  (from, to) = (first.map(it => Text(it.name)), second.map(it => Text(it.name)))
  var i = 0, j = 0, edits = 0
  for step in steps(from, to, (a, b) => (mismatches >> ((a + 3 * b) % 8)) & 1 == 1) {
    match step {
      :kept(a, b) => expect (a, b) == (i, j) and from[a] == to[b]
      :changed(a, b) => expect (a, b) == (i, j) and from[a] != to[b]
      :removed(a) => expect a == i
      :added(b) => expect b == j
    }

    if step is not :added(_) { i += 1 }
    if step is not :removed(_) { j += 1 }
    if step is not :kept(_, _) { edits += 1 }
  }

  expect (i, j) == (from.size, to.size)
  expect is_within(from, to, edits) and not is_within(from, to, edits - 1)
}
