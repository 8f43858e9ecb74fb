import ./spread { span_of }

fn marked(source: Str, sentence: Str) -> Text {
  pieces = compare(source, span_of(source, "pump"), sentence).pieces
  pieces
    .map(piece => match piece.mark {
      :same | :spacer => "{piece.text}"
      :removed => "[-{piece.text}]"
      :added => "[+{piece.text}]"
      :old_uncounted => "(-{piece.text})"
      :new_uncounted => "(+{piece.text})"
    })
    .join("")
}

test "added, removed and changed words are marked in place" {
  source = "Now prime the pump slowly."
  expect marked(source, "NOW, prime the pump slowly!") == "NOW, prime the pump slowly!"
  expect marked(source, "Prime the pump.") == "[-Now] Prime the pump [-slowly]."
  expect marked(source, "Now prime the big pump gently.")
    == "Now prime the [+big] pump [-slowly] [+gently]."
}

test "a number that differs is marked, but isn't an edit" {
  (source, sentence) = ("Run pump 1 for 10 s.", "Run pump 1 for 2.5 min.")
  expect marked(source, sentence) == "Run pump 1 for (-10) (+2.5) [-s] [+min]."
  comparison = compare(source, span_of(source, "pump"), sentence)
  expect comparison.edits == 1 and comparison.changed_numbers == 1
}

test "a list marks the number that it gains or loses, and no more than it must" {
  expect marked("Remove pump screws 1, 2 and 3.", "Remove pump screws 1 and 3.")
    == "Remove pump screws 1 [-2] and 3."
  expect marked("Repeat pump steps 3 and 4.", "Repeat pump steps 3, 4 and 5.")
    == "Repeat pump steps 3, [+4] and (-4) (+5)."
}

test "a minus sign is part of its number" {
  expect marked("Keep the pump at 18 °C.", "Keep the pump at -18 °C.")
    == "Keep the pump at (-18) (+-18) °C."
}

test "case is marked after a plain number that only one of the sentences has" {
  expect marked("Set pump to 5 mW.", "Set pump to MW.") == "Set pump to [-5] (-mW) (+MW)."
  expect marked("Set pump to mW.", "Set pump to -2.5 MW.") == "Set pump to [+-2.5] (-mW) (+MW)."
}

test "case is ignored away from a number, even one word further on" {
  source = each("pump in mW", "pump M8 bolt", "pump 5 °c", "pump 5 M/s")
  expect marked(source, source.upper_ascii()) == source.upper_ascii()
}

test "the limits that README.md gives have nothing marked" {
  (source, sentence) = each(
    ("pump in mW", "pump in MW"),
    ("pump 5 W/mK", "pump 5 W/MK"),
    ("pump 5' long", "pump 5\" long"),
    ("pump 间隙.5毫米", "pump 间隙5毫米"),
  )
  expect marked(source, sentence) == sentence
}

test "of a phrase that comes twice, the one that was asked about is found" {
  (source, sentence) = ("Lock the door with the lock.", "Now lock the door with a lock.")
  expect compare(source, span_of(source, "lock"), sentence).phrase == span_of(sentence, "lock")
}

test "the marks never alter the sentence" (source: Text, sentence: Text) {
  pieces = compare(source, Span { start: 0, end: source.size }, sentence).pieces
  own = pieces.filter(piece => piece.mark is :same | :added | :new_uncounted)
  expect own.map(piece => piece.text).join("") == sentence
}

// With so few words, two sentences can be lined up in many ways.
table Term | text: Str | key: Str {
  to       | "to"      | "to"
  bar      | "bar"     | "bar"
  two      | "2"       | "number"
  forty    | "40"      | "number"
  half     | "0.5"     | "number"
  small_m8 | "m8"      | "size"
  m8       | "M8"      | "size"
  m10      | "M10"     | "size"
}

type Terms = List<Term> where it.size <= 6

// Tries every way to mark the difference. Returns the fewest words, and then the fewest numbers.
fn least_marked(from: [Term], to: [Term]) -> (Int, Int) {
  if from.is_empty() or to.is_empty() { return (from.size + to.size, 0) }
  (paired, removed, added) =
    (least_marked(from[1..], to[1..]), least_marked(from[1..], to), least_marked(from, to[1..]))
  by_pairing = if from[0].key != to[0].key {
    (paired.0 + 1, paired.1)
  } else if from[0].text.lower_ascii() != to[0].text.lower_ascii() {
    (paired.0, paired.1 + 1)
  } else {
    paired
  }

  [by_pairing, (removed.0 + 1, removed.1), (added.0 + 1, added.1)].min() else never
}

fn expect_least_marked(from: [Term], to: [Term]) {
  (source, sentence) = (from.map(it => it.text).join(" "), to.map(it => it.text).join(" "))
  comparison = compare(source, Span { start: 0, end: source.size }, sentence)
  expect (comparison.edits, comparison.changed_numbers) == least_marked(from, to)
}

test "no way to mark a difference has fewer words, or as few with fewer changed numbers" (
  from: Terms,
  to: Terms,
) {
  expect_least_marked(from, to)
}

test "that holds for every two short sentences of a word and two numbers" {
  var sentences: List<List<Term>> = [[]]
  for i in 0..40 {
    for term in [Term.to, :two, :forty] { sentences.push(sentences[i] + [term]) }
  }

  for from in sentences {
    for to in sentences { expect_least_marked(from, to) }
  }
}
