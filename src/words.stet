// Cuts a sentence into the words by which it's compared with others.
import ./casing
import ./characters { CharKind }
import ./glyphs

// A part of a text, in bytes.
pub data Span { start: Size, end: Size }

pub fn Span.of(self, text: Str) -> Text { Text(text[@start..@end]) }
pub fn Span.overlaps(self, other: Span) -> Bool { @start < other.end and other.start < @end }

// Stretches the span over the rest of any word that it has only part of.
pub fn Span.in_whole_words(self, text: Str) -> Span {
  var whole = self
  for word in split(text) {
    if @overlaps(word.span) {
      whole = Span { start: min(whole.start, word.span.start), end: max(whole.end, word.span.end) }
    }
  }

  whole
}

// Two words are alike if they have the same key.
pub data Word { span: Span, key: Text }

// Every number has this key. It's a figure, so nothing else can be taken for one.
const number_key = "0"

pub fn Word.has_number(self) -> Bool { @key.contains(number_key) }
pub fn Word.is_plain_number(self) -> Bool { @key == number_key }

pub spec fn are_in_order(spans: [Span]) -> Bool {
  every i in 0..spans.size {
    spans[i].start < spans[i].end and every j in 0..i { spans[j].end <= spans[i].start }
  }
}

pub fn split(text: Str) -> List<Word> {
  claim are_in_order(result.map(word => word.span))

  all = glyphs.in_text(text)
  var found = List<Word>(), previous = CharKind.gap
  for i, glyph in all {
    invariant are_in_order(found.map(word => word.span))
    invariant every word in found { i > 0 and word.span.end <= all[i - 1].span.end }

    kind = glyphs.kind_in_context(all, i)
    if kind is not :gap {
      if begins_word(previous, kind) { found.push(Word { span: glyph.span, key: "" }) }
      edit word = found[found.size - 1]
      word.span.end = glyph.span.end
      extend_key(edit word.key, glyph.char, kind)
    }

    previous = kind
  }

  for edit word in found { word.key = casing.without_case(word.key) }
  found
}

pub fn keys(text: Str) -> List<Text> { split(text).map(word => word.key) }

// A word as it's written, apart from its case, what's invisible, and points as in A.C.
pub fn spelling(word: Str) -> Text {
  if word.bytes.all(byte => byte.is_digit()) { return word }  // as most numbers are, for speed
  casing.without_case(glyphs.text_of(glyphs.in_text(word)))
}

fn begins_word(previous: CharKind, kind: CharKind) -> Bool {
  if kind is :ideograph_tail | :symbol_tail { return false }
  kind is :ideograph | :symbol or previous is not :digit | :letter | :bridge | :joiner
}

fn extend_key(edit key: Text, char: Char, kind: CharKind) {
  match kind {
    :digit | :bridge => if not key.ends_with(number_key) { key.add(number_key) }
    :joiner => key.add(characters.joiner_key(char) else panic("only a joiner has this kind"))
    :symbol if characters.is_dash(char) => key.push_char('−')
    else => key.push_char(characters.counted_mark(char) else char)
  }
}
