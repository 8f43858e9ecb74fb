// No difference gets past a translator, whatever the characters. These tests know a sentence's
// words because they wrote it, so they don't share a mistake in how it's cut up.
import unicode
import ./differences { Comparison, Mark }
import ./distance
import ./spread { Pattern }
import ./words { Span }

fn marked_as(comparison: Comparison, marks: [Mark]) -> Text {
  comparison.pieces.filter(piece => marks.has(piece.mark)).map(piece => piece.text).join("")
}

fn compare_whole(source: Str, sentence: Str) -> Comparison {
  differences.compare(source, Span { start: 0, end: source.size }, sentence)
}

// Leaves out the middle of a very long run, such as the Chinese characters.
fn chars_in(category: Str) -> List<Char> {
  var found = List<Char>()
  for range in (unicode.category_ranges(category) else panic("no such category")).chunks(2) {
    (first, last) = (range[0], range[1])
    for code in first..=last by if last - first > 2_000 { last - first } else { 1 } {
      found.push(Char.of(u32(code)) else panic("not a character"))
    }
  }

  found
}

test "any character that shows counts as a word, unless it's punctuation" {
  chars = chars_in(each("S", "L", "M", "Co")) + ['%', '&', '#', '*']
  for char in chars.filter(it => not unicode.is_default_ignorable(it)) {
    source = "key {char}"
    phrase = Span { start: 4, end: source.size }
    expect marked_as(differences.compare(source, phrase, "key"), [:removed]) == "{char}"
    expect not Pattern(source, phrase).reaches(words.keys("5"), 10)
  }
}

// The punctuation that counts, as `usual_form` spells it.
const signs: List<Text> = ["‰", "‱", "′", "′′", "′′′", "§", "¶", "†", "‡", "@"]

fn counts(char: Char) -> Bool { (signs + ["%", "&", "#", "*"]).has(usual_form(char)) }

test "a sign counts in each of its forms, and is like those and nothing else" {
  counted = chars_in("P").filter(counts)
  expect signs.all(sign => counted.any(it => usual_form(it) == sign))
  for char in counted.filter(it => signs.has(usual_form(it))) {
    for place in ["a ? b", "a?b", "5?5"] {
      text = place.replace("?", "{char}")
      expect marked_as(compare_whole(text, place.replace("?", " ")), [:removed]) == "{char}"
      for other in counted {
        expect compare_whole(text, place.replace("?", "{other}")).edits
          == if usual_form(other) == usual_form(char) { 0 } else { 1 }
      }
    }
  }
}

test "a hyphen or an en dash before any currency is a minus, unless it follows a letter or a figure" {
  (before, may_be_minus) = each(
    ("", true),
    ("a ", true),
    ("(", true),
    ("=", true),
    ("额", true),
    ("a", false),
    ("e\u{301}", false),
    ("5", false),
    ("²", false),
    ("5\u{2060}", false),
  )
  for dash in chars_in("Pd") {
    sign = if may_be_minus and ["-", "–"].has(usual_form(dash)) { "−" } else { " " }
    for currency in chars_in("Sc") {
      expected = words.keys("{before}{sign}{currency}5")
      expect words.keys("{before}{dash}{currency}5") == expected
      expect words.keys("{before}{dash}\u{200e}{currency}5") == expected
      expect words.keys("{before}{dash} {currency}5") == words.keys("{before} {currency}5")
    }
  }
}

test "a hyphen before any other symbol doesn't count" {
  for symbol in chars_in(each("Sm", "Sk", "So")) {
    expect words.keys("-{symbol}") == words.keys("{symbol}")
  }
}

test "spacing and the other punctuation never count" {
  for char in chars_in(each("P", "Z")).filter(it => not counts(it)) {
    expect words.keys("a {char} b{char}") == ["a", "b"]
  }
}

table Part | text: Str  | is_single: Bool {
  small    | "a"        | true
  capital  | "C"        | true
  accented | "e\u{301}" | true
  thai     | "ก"        | true
  pair     | "on"       | false
  longer   | "screw"    | false
}

table Link   | text: Str  | is_point: Bool | joins: Bool {
  point      | "."        | true           | false
  wide_point | "\u{ff0e}" | true           | false
  two_points | ".."       | false          | false
  stop       | ". "       | false          | false
  slash      | "/"        | false          | false
  hyphen     | "-"        | false          | true
  apostrophe | "'"        | false          | true
}

test "a point joins just single letters, and what else parts words still does" (
  first: Part,
  rest: List<(Link, Part)>,
) {
  var text = Text(first.text), expected = List.filled(1, Text(first.text)), last = first
  for (link, part) in rest {
    text.add("{link.text}{part.text}")
    if link.joins {
      expected[expected.size - 1].add(link.text)
    } else if not (link.is_point and last.is_single and part.is_single) {
      expected.push("")
    }

    expected[expected.size - 1].add(part.text)
    last = part
  }

  expect words.keys(text) == expected.map(word => unicode.name_key(word))
}

test "any single letters read the same with points as without, wherever they are" {
  for char in chars_in("L").filter(it => words.keys("a{it}").size == 1) {
    if unicode.is_default_ignorable(char) or unicode.grapheme_count("a{char}") == 1 { continue }
    for letter in [Text("{char}"), unicode.nfd("{char}")] {
      expect words.keys("{letter}.{letter}.") == words.keys("{letter}{letter}")
    }
  }

  place = each("?", "(?)", "non-?", "?-made", "l'?", "?'s", "12?", "5 ? power", "按?键", "?...")
  for spelling in ["U.S.", "U.S", "U.\u{ad}S\u{2060}."] {
    comparison = compare_whole(place.replace("?", "US"), place.replace("?", spelling))
    expect comparison.pieces.all(piece => piece.mark is :same)
  }
}

test "other punctuation between letters parts them, apart from a hyphen or an apostrophe" {
  for char in chars_in("P").filter(it => not counts(it)) {
    joins = ["-", "'", "’"].has(usual_form(char))
    expect words.keys("on{char}off").size == if joins { 1 } else { 2 }
    expect words.keys("a{char}c").size == if joins or usual_form(char) == "." { 1 } else { 2 }
  }
}

// This goes by Unicode's own data, and by its names for the few that have none.
fn usual_form(char: Char) -> Text {
  match unicode.nfkc("{char}") {
    "\u{2010}" | "\u{2012}" => "-"
    "\u{609}" => "‰"
    "\u{60a}" => "‱"
    "\u{66a}" => "%"
    "\u{66b}" => "."
    "\u{66c}" => ","
    usual => usual
  }
}

// Chinese puts no space after its own comma or colon, so those still part two numbers.
test "punctuation does the same job in each of its forms" {
  for char in chars_in("P").filter(it => usual_form(it).char_count() == 1) {
    is_chinese = char > '\u{3000}' and [",", ":"].has(usual_form(char))
    usual = if is_chinese { Text(";") } else { usual_form(char) }
    for place in ["a ? b", "a?b", "a?5", "5?", "?5", "-?5", "?.5", "5?5", "5.?5", ".?5"] {
      expect spelled_out(place.replace("?", "{char}")).replace("{char}", usual)
        == spelled_out(place.replace("?", usual))
    }
  }
}

fn spelled_out(text: Str) -> Text {
  words.split(text).map(word => "[{word.span.of(text)}] is [{word.key}]").join(" ")
}

// These blocks have the kana and the signs that are written with them, whatever their script.
test "each Japanese character is one word with its marks, whatever is beside it" {
  letters = chars_in(each("Lo", "Lm")).filter(it => {
    it is '\u{3000}'..='\u{30ff}' | '\u{31f0}'..='\u{31ff}' | '\u{ff66}'..='\u{ff9d}'
  })

  for letter in letters {
    for mark in ["", "\u{3099}", "\u{309a}", "\u{ff9e}", "\u{ff9f}"] {
      text: Text = "A{letter}{mark}{letter}{mark}-5{letter}{mark}B"
      word: Text = "{letter}{mark}"
      expect words.split(text).map(it => it.span.of(text)) == ["A", word, word, "-5", word, "B"]
    }
  }
}

test "a letter or a symbol is the same, whether its marks are composed with it or not" {
  for char in chars_in(each("L", "S")).filter(it => unicode.nfd("{it}") != "{it}") {
    for place in ["a ? b", "a?b", "5?-5", "?.5"] {
      text = place.replace("?", "{char}")
      expect unicode.nfc(spelled_out(unicode.nfd(text))) == unicode.nfc(spelled_out(text))
    }
  }
}

// Two small spellings can have the same capitals. They're alike only if one is a ligature or an old
// shape of the other, as in text that's copied from a PDF.
test "ignoring case never makes one Latin spelling into another" {
  for char in chars_in("Ll").filter(it => unicode.script(it) is :latin) {
    (one, another) = (Text("a{char}a"), unicode.lower(unicode.upper("a{char}a")))
    are_one_spelling = unicode.nfkc(one) == unicode.nfkc(another)
    expect (words.keys(one) == words.keys(another)) == are_one_spelling
    expect (words.spelling("{one}5") == words.spelling("{another}5")) == are_one_spelling
  }
}

// This goes by the one letter that Unicode pairs with each, where the code folds whole words.
test "each letter is like its capital and its small letter, apart from ı" {
  for char in chars_in(each("Lu", "Ll", "Lt")) {
    for twin in [unicode.lower_char(char), unicode.upper_char(char), unicode.title_char(char)] {
      for mark in ["", "\u{301}"] {
        are_alike = words.keys("a{char}{mark}a") == words.keys("a{twin}{mark}a")
        expect are_alike == (char == twin or char != 'ı')
      }
    }
  }
}

// Another shape of a small letter, such as the micro sign for μ or a ligature, isn't another case.
test "in any script, a unit's capital is marked, and another way to write its letter isn't" {
  for char in chars_in(each("Ll", "Lu", "Lt", "Nl", "So")) {
    letter: Text = "{char}"
    (small, capital) = (unicode.lower(letter), unicode.upper(letter))
    if small == capital { continue }
    for place in ["5 ?", "5?"] {
      twin = if letter == small { capital } else { small }
      marks = compare_whole(place.replace("?", letter), place.replace("?", twin)).pieces
      expect marks.any(piece => piece.mark is not :same)

      // Cherokee folds to its capitals, so this lowers what's folded.
      respelled = if letter == small {
        unicode.lower(unicode.fold_full(letter))
      } else {
        unicode.nfd(letter)
      }

      comparison = compare_whole(place.replace("?", letter), place.replace("?", respelled))
      expect marked_as(comparison, [:new_uncounted]).is_empty()
    }
  }
}

// A zero-width space is left out, since it parts words as any space does.
test "an invisible character makes no difference, wherever it is" {
  source = "⚠ Re-do M8 at -.5, 1,200, 5 mW, -$5 or 葛 e\u{301}"
  whole = Span { start: 0, end: source.size }
  invisible = chars_in(each("Cf", "Mn", "Lo")).filter(it => unicode.is_default_ignorable(it))
  for char in invisible.filter(it => it != '\u{200b}') {
    for (at, next) in unicode.char_indices(source) {
      if next == '\u{301}' { continue }
      other: Text = "{source[..at]}{char}{source[at..]}{char}"
      expect words.keys(other) == words.keys(source)
      expect differences.compare(source, whole, other).pieces.all(piece => piece.mark is :same)
    }
  }
}

test "a sign is never lost behind an invisible character" {
  expect_alike("18", each("-\u{2060}18", "-\u{200e}18", ".\u{2060}18"))
}

test "the flags of England and Scotland differ, though they're spelled with invisible tags" {
  england = "🏴\u{e0067}\u{e0062}\u{e0065}\u{e006e}\u{e0067}\u{e007f}"
  scotland = "🏴\u{e0067}\u{e0062}\u{e0073}\u{e0063}\u{e0074}\u{e007f}"
  comparison = differences.compare(england, Span { start: 0, end: england.size }, scotland)
  expect comparison.edits == 1 and marked_as(comparison, [:added]) == scotland
}

// At a limit of 0, a question about one reaches the other, and any difference is marked whole.
fn expect_alike(one: Str, another: Str) {
  (source, other) = ("Set {one} mm.", "Set {another} mm.")
  phrase = Span { start: 4, end: 4 + one.size }
  expect Pattern(source, phrase).reaches(words.keys(other), 0)

  comparison = differences.compare(source, phrase, other)
  expect marked_as(comparison, [:old_uncounted]) == if one == another { "" } else { one }
  expect marked_as(comparison, [:new_uncounted]) == if one == another { "" } else { another }
  expect comparison.changed_capitals == 0
}

test "every figure is a number, alone or in a word" {
  for figure in chars_in(each("Nd", "No")) {
    expect_alike("7", "{figure}")
    expect_alike("m7", "m{figure}")
  }
}

test "numbers are alike however they're written, and are marked whole where they differ" {
  var numbers = List<Text>()
  for sign in ["", "-", "−", "–", "+", "±"] {
    for point in ["", "."] {
      for figures in ["5", "05", "5-7", "5-.7", "⑤", "5²"] {
        numbers.push("{sign}{point}{figures}")
      }
    }
  }

  for one in numbers {
    for another in numbers { expect_alike(one, another) }
  }
}

type Sort = word | symbol | number | measure

table Token  | text: Str   | sort: Sort {
  press      | "press"     | :word
  bar        | "bar"       | :word
  plus       | "+"         | :symbol
  less       | "<"         | :symbol
  hash       | "#"         | :symbol
  warning    | "⚠\u{fe0f}" | :symbol
  five       | "5"         | :number
  minus_five | "-5"        | :number
  plus_five  | "+5"        | :number
  half       | ".5"        | :number
  minus_half | "-.5"       | :number
  circled    | "⑤"         | :number
  five_bar   | "5bar"      | :measure
  half_bar   | ".5bar"     | :measure
}

table Gap | text: Str {
  tight   | ""
  space   | " "
  dash    | " - "
  stop    | ". "
}

data Written { gap: Gap, token: Token, is_upper: Bool }

// A place in two sentences. Most places have the same word, though it may be written differently.
type Slot = shared(Written, Gap) | shared_in_upper(Written, Gap) | separate(Written?, Written?)

data Sample { text: Text = "", tokens: List<Token> = [], spans: List<Span> = [] }

fn Sample.add(edit self, written: Written?) {
  Written { gap, token, is_upper } = written else return
  needs_space = gap is :tight and @tokens.last() is some(last) and would_join(last, token)
  @text.add(if needs_space { " " } else { gap.text })
  start = @text.size
  @text.add(if is_upper { token.text.upper_ascii() } else { Text(token.text) })
  @tokens.push(token)
  @spans.push(Span { start, end: @text.size })
}

fn would_join(left: Token, right: Token) -> Bool {
  if left is :plus { return right.sort is :number | :measure }
  left.sort is not :symbol and right.sort is not :symbol
}

fn Sample.meanings(self) -> List<Text> {
  @tokens.map(
    token => Text(if token.sort is :number | :measure { token.sort.name } else { token.name })
  )
}

fn Sample.is_in_capitals(self, i: Size) -> Bool { @spans[i].of(@text) != @tokens[i].text }

fn Sample.may_have_unit(self, i: Size) -> Bool {
  @tokens[i].sort is :measure or (i > 0 and @tokens[i - 1].sort is :number)
}

fn units_differ(source: Sample, i: Size, other: Sample, j: Size) -> Bool {
  source.is_in_capitals(i) != other.is_in_capitals(j)
    and (source.may_have_unit(i) or other.may_have_unit(j))
}

fn twins(slots: [Slot]) -> (Sample, Sample) {
  var source = Sample {}, other = Sample {}
  for slot in slots {
    (left, right) = match slot {
      :shared(word, gap) => (some(word), some(Written { ..word, gap }))
      :shared_in_upper(word, gap) => (some(word), some(Written { ..word, gap, is_upper: true }))
      :separate(one, another) => (one, another)
    }

    source.add(left)
    other.add(right)
  }

  (source, other)
}

test "a thread shows on just the sentences that have its phrase, within the limit" (
  slots: List<Slot>,
) {
  (source, other) = twins(slots)
  expect words.split(source.text).map(word => word.span) == source.spans

  (from, to, keys) = (source.meanings(), other.meanings(), words.keys(other.text))
  for first in 0..from.size {
    for last in first..min(first + 3, from.size) {
      phrase = Span { start: source.spans[first].start, end: source.spans[last].end }
      pattern = Pattern(source.text, phrase)
      has_phrase = spread.find_phrase(to, from[first..last + 1]) is not none
      for limit in [0, 1, 10] {
        expect pattern.reaches(keys, limit) == (has_phrase and distance.is_within(from, to, limit))
      }
    }
  }
}

test "any part of a word stands for the whole of it" (slots: List<Slot>) {
  (source, other) = twins(slots)
  for whole in source.spans {
    expected = differences.compare(source.text, whole, other.text)
    for (offset, char) in unicode.char_indices(source.text[whole.start..whole.end]) {
      part = Span { start: whole.start + offset, end: whole.start + offset + char.utf8_size() }
      expect Pattern(source.text, part) == Pattern(source.text, whole)
      expect differences.compare(source.text, part, other.text) == expected
    }
  }
}

test "only sentences with the same words have nothing marked" (slots: List<Slot>) {
  (source, other) = twins(slots)
  comparison = compare_whole(source.text, other.text)
  are_same = source.tokens == other.tokens
    and not List.filled_by(source.tokens.size, i => units_differ(source, i, other, i)).has(true)
  expect are_same
    == (comparison.edits + comparison.changed_numbers + comparison.changed_capitals == 0)
  expect are_same == comparison.pieces.all(piece => piece.mark is :same)

  // Undoing the marks gives the source back, so no difference is left out of them.
  expect bare(marked_as(comparison, [:same, :removed, :old_uncounted])) == bare(source.text)
}

test "case is marked just in a word with a figure, or after a plain number in either sentence" (
  slots: List<Slot>,
) {
  (source, other) = twins(slots)
  var gone = "", new = "", numbers = 0, capitals = 0
  steps = distance.steps(
    source.meanings(),
    other.meanings(),
    (i, j) => source.tokens[i] != other.tokens[j],
  )
  for step in steps {
    :kept(i, j) = step else continue
    if source.tokens[i] != other.tokens[j] { numbers += 1 }
    if units_differ(source, i, other, j) { capitals += 1 }
    if source.tokens[i] != other.tokens[j] or units_differ(source, i, other, j) {
      gone.add(source.spans[i].of(source.text))
      new.add(other.spans[j].of(other.text))
    }
  }

  comparison = compare_whole(source.text, other.text)
  expect marked_as(comparison, [:old_uncounted]) == gone
  expect marked_as(comparison, [:new_uncounted]) == new
  expect (comparison.changed_numbers, comparison.changed_capitals) == (numbers, capitals)
}

test "case never moves a phrase or changes the count of words" (slots: List<Slot>) {
  (source, other) = twins(slots)
  for phrase in source.spans {
    mixed = differences.compare(source.text, phrase, other.text)
    small = differences.compare(source.text.lower_ascii(), phrase, other.text.lower_ascii())
    expect (mixed.phrase, mixed.edits) == (small.phrase, small.edits)
  }
}

fn bare(text: Str) -> Text {
  text.replace(" - ", "").replace(". ", "").replace(" ", "").lower_ascii()
}
