// Returns where the phrase last comes in the sentence.
pub fn span_of(sentence: Str, phrase: Str) -> Span {
  start = sentence.size - (sentence.split_text(phrase).list().last() else "").size - phrase.size
  Span { start, end: start + phrase.size }
}

fn spreads_to(other: Str, limit: Int) -> Bool {
  source = "Turn the lock ring 2 times."
  Pattern(source, span_of(source, "lock ring 2")).reaches(words.keys(other), limit)
}

test "a sentence right at the limit is reached, and one past it isn't" {
  other = "Now twist the lock ring 2 times."
  expect spreads_to(other, 2) and not spreads_to(other, 1)
}

test "numbers, case and punctuation make no difference, even in the phrase" {
  expect spreads_to("TURN the Lock Ring: 3.5 times!", 0)
}

test "no limit makes up for a missing phrase" {
  other = each(
    "Turn the lock nut 2 times.",
    "Turn the unlock ring 2 times.",
    "Turn the ring lock 2 times.",
    "Turn the lock ring about 2 times.",
    "Lock ring",
    "",
  )
  expect not spreads_to(other, 10)
}

test "a phrase is found at either end of a sentence" {
  expect spreads_to(each("Lock ring 2 times.", "Turn the lock ring 2", "lock ring 2"), 3)
}
