// Cuts a sentence into the words by which it's compared with others.
import unicode
import ./casing
import ./characters { CharKind }

// A part of a text, in bytes.
pub data Span { start: Size, end: Size }

pub fn Span.of(self, text: Str) -> Text { Text(text[@start..@end]) }
pub fn Span.overlaps(self, other: Span) -> Bool { @start < other.end and other.start < @end }

// Stretches the span over the rest of any word that it has only part of.
pub fn Span.in_whole_words(self, text: Str) -> Span {
  var whole = self
  for word in split(text) {
    if @overlaps(word.span) {
      whole = Span { start: min(whole.start, word.span.start), end: max(whole.end, word.span.end) }
    }
  }

  whole
}

// Two words are alike if they have the same key.
pub data Word { span: Span, key: Text }

// Every number has this key. It's a figure, so nothing else can be taken for one.
const number_key = "0"

pub fn Word.has_number(self) -> Bool { @key.contains(number_key) }
pub fn Word.is_plain_number(self) -> Bool { @key == number_key }

// A character that shows. Its span takes in any invisible ones that follow it, and a point of A.C.
data Glyph { char: Char, span: Span, kind: CharKind }

pub spec fn are_in_order(spans: [Span]) -> Bool {
  every i in 0..spans.size {
    spans[i].start < spans[i].end and every j in 0..i { spans[j].end <= spans[i].start }
  }
}

pub fn split(text: Str) -> List<Word> {
  claim are_in_order(result.map(word => word.span))

  glyphs = glyphs_in(text)
  var found = List<Word>(), previous = CharKind.gap
  for i, glyph in glyphs {
    invariant are_in_order(found.map(word => word.span))
    invariant every word in found { i > 0 and word.span.end <= glyphs[i - 1].span.end }

    kind = kind_in_context(glyphs, i)
    if kind is not :gap {
      if begins_word(previous, kind) { found.push(Word { span: glyph.span, key: "" }) }
      edit word = found[found.size - 1]
      word.span.end = glyph.span.end
      extend_key(edit word.key, glyph.char, kind)
    }

    previous = kind
  }

  for edit word in found { word.key = casing.without_case(word.key) }
  found
}

pub fn keys(text: Str) -> List<Text> { split(text).map(word => word.key) }

// A word as it's written, apart from its case, what's invisible, and points as in A.C.
pub fn spelling(word: Str) -> Text {
  if word.bytes.all(byte => byte.is_digit()) { return word }  // as most numbers are, for speed
  casing.without_case(text_of(glyphs_in(word)))
}

fn begins_word(previous: CharKind, kind: CharKind) -> Bool {
  if kind is :ideograph_tail | :symbol_tail { return false }
  kind is :ideograph | :symbol or previous is not :digit | :letter | :bridge | :joiner
}

fn extend_key(edit key: Text, char: Char, kind: CharKind) {
  match kind {
    :digit | :bridge => if not key.ends_with(number_key) { key.add(number_key) }
    :joiner => key.add(characters.joiner_key(char) else panic("only a joiner has this kind"))
    :symbol if characters.is_dash(char) => key.push_char('−')
    else => key.push_char(characters.counted_mark(char) else char)
  }
}

// A sign, a separator or a hyphen is part of a word only between the right neighbors. The dash in
// -$5 is a word by itself, as a minus sign is there.
fn kind_in_context(glyphs: [Glyph], i: Size) -> CharKind {
  Glyph { char, kind, .. } = glyphs[i]
  if kind is not :gap | :symbol or i + 1 == glyphs.size { return kind }

  previous = if i == 0 { CharKind.gap } else { glyphs[i - 1].kind }
  next = glyphs[i + 1]
  may_be_sign = previous is not :digit | :letter
  match (previous, next.kind) {
    (_, :digit) if may_be_sign and characters.is_sign(char) => :bridge
    (_, :symbol)
      if may_be_sign and characters.is_dash(char) and characters.is_currency(next.char) => :symbol
    (:digit, :digit) if characters.is_number_separator(char) => :bridge
    (:digit | :letter, :digit | :letter) if characters.joiner_key(char) is not none => :joiner
    else => kind
  }
}

// The kinds are those before the bridges and joiners are found.
fn glyphs_in(text: Str) -> List<Glyph> {
  claim are_in_order(result.map(glyph => glyph.span))

  var glyphs = List<Glyph>(), symbol_end = 0, end: Size = 0
  for char in text.chars {
    invariant are_in_order(glyphs.map(glyph => glyph.span))
    invariant every glyph in glyphs { glyph.span.end <= end }

    at = end
    end += char.utf8_size()
    span = Span { start: at, end }
    if characters.is_invisible(char, after: glyphs.last()?.char) {
      if not glyphs.is_empty() { glyphs[glyphs.size - 1].span.end = span.end }
      continue
    }

    var kind = characters.kind_alone(char)
    if glyphs.last()?.kind is some(:ideograph | :ideograph_tail) and characters.is_mark(char) {
      kind = :ideograph_tail
    }

    if at < symbol_end and kind is not :gap | :digit { kind = :symbol_tail }
    if kind is :symbol {
      symbol_end = at + unicode.first_graphemes(text[at..], 1).size
    }

    if kind is :digit and ends_with_leading_point(glyphs) {
      // so that .5 takes a sign, or ends a range, as 0.5 does
      glyphs[glyphs.size - 1].kind = :digit
    }

    glyphs.push(Glyph { char, span, kind })
  }

  without_joining_points(glyphs)
}

// Single letters that are joined by points read as they would without them, so A.C. is like AC, and
// U.S.-made is like US-made.
fn without_joining_points(glyphs: [Glyph]) -> List<Glyph> {
  proved require are_in_order(glyphs.map(glyph => glyph.span))
  claim are_in_order(result.map(glyph => glyph.span))

  var kept = List<Glyph>()
  kept.reserve(glyphs.size)
  for i, glyph in glyphs {
    invariant are_in_order(kept.map(it => it.span))
    invariant every it in kept { i > 0 and it.span.end <= glyphs[i - 1].span.end }

    if is_joining_point(glyphs, i) or is_closing_point(glyphs, i) {
      kept[kept.size - 1].span.end = glyph.span.end
    } else {
      kept.push(glyph)
    }
  }

  kept
}

// The first point in A.C.
fn is_joining_point(glyphs: [Glyph], i: Size) -> Bool {
  characters.plain_form(glyphs[i].char) == '.'
    and is_single(first_letters(glyphs[i + 1..]))
    and is_single(last_letters(glyphs[..i]))
}

// The last point in A.C., unless it parts that from another word, as in A.C.power.
fn is_closing_point(glyphs: [Glyph], i: Size) -> Bool {
  if characters.plain_form(glyphs[i].char) != '.'
      or glyphs.get(i + 1)?.kind is some(:letter | :digit) {
    return false
  }

  start = i - last_letters(glyphs[..i]).size
  start > 0 and is_joining_point(glyphs, start - 1)
}

fn first_letters(glyphs: [Glyph]) -> [Glyph] {
  glyphs[..glyphs.find_where(it => it.kind is not :letter) else glyphs.size]
}

fn last_letters(glyphs: [Glyph]) -> [Glyph] {
  glyphs[(glyphs.find_last_where(it => it.kind is not :letter) else -1) + 1..]
}

// One letter may be written as several characters, such as e and an accent.
fn is_single(letters: [Glyph]) -> Bool { unicode.grapheme_count(text_of(letters)) == 1 }

fn text_of(glyphs: [Glyph]) -> Text {
  var text = ""
  for glyph in glyphs { text.push_char(glyph.char) }
  text
}

// The point in .5 begins a number, unlike those in Fig.5, 2.5 and ...5.
fn ends_with_leading_point(glyphs: [Glyph]) -> Bool {
  if glyphs.last().map(last => characters.plain_form(last.char)) != '.' { return false }
  earlier = glyphs.get(glyphs.size - 2) else return true
  characters.plain_form(earlier.char) != '.'
    and earlier.kind is not :digit | :letter | :ideograph | :ideograph_tail
}
