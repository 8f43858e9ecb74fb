// Cuts a sentence into the words by which it's compared with others.
import unicode

// A part of a text, in bytes.
pub data Span { start: Size, end: Size }

pub fn Span.of(self, text: Str) -> Text { Text(text[@start..@end]) }
pub fn Span.covers(self, other: Span) -> Bool { @start <= other.start and other.end <= @end }

// Two words are alike if they have the same key.
pub data Word { span: Span, key: Text }

pub fn Word.has_number(self) -> Bool { @key.has('#') }

// A digit or a letter is part of a word. So is a `bridge` in a number, as in -2.5, and a
// `joiner` inside any word, as in don't. An ideograph is a word by itself, since its script has no
// spaces.
type CharKind = digit | letter | bridge | joiner | ideograph | gap

pub fn split(text: Str) -> List<Word> {
  var chars = List<Char>()
  for char in text.chars { chars.push(char) }

  var found = List<Word>(), at: Size = 0, previous = CharKind.gap
  for i, char in chars {
    kind = kind_in_context(chars, i)
    span = Span { start: at, end: at + char.utf8_size() }
    if kind is not :gap {
      if kind is :ideograph or previous is :gap | :ideograph { found.push(Word { span, key: "" }) }
      edit word = found[found.size - 1]
      word.span.end = span.end
      extend_key(edit word.key, char, kind)
    }

    (at, previous) = (span.end, kind)
  }

  for edit word in found { word.key = unicode.name_key(word.key) }
  found
}

pub fn keys(text: Str) -> List<Text> { split(text).map(word => word.key) }

// Every number has the key "#", which no other word can have, since that sign is a gap.
fn extend_key(edit key: Text, char: Char, kind: CharKind) {
  match kind {
    :digit | :bridge => if not key.ends_with("#") { key.push('#') }
    :joiner => key.add(joiner_key(char) else "")
    else => key.push_char(char)
  }
}

fn kind_in_context(chars: [Char], i: Size) -> CharKind {
  kind = kind_alone(chars[i])
  if kind is not :gap or i + 1 == chars.size { return kind }

  previous = if i == 0 { CharKind.gap } else { kind_alone(chars[i - 1]) }
  match (previous, kind_alone(chars[i + 1])) {
    (:gap | :ideograph, :digit) if chars[i] is '-' | '−' | '–' | '+' | '±' => :bridge
    (:digit, :digit) if is_number_separator(chars[i]) => :bridge
    (:digit | :letter, :digit | :letter) if joiner_key(chars[i]) is not none => :joiner
    else => :gap
  }
}

fn kind_alone(char: Char) -> CharKind {
  if unicode.is_digit(char) or char is '¼'..='¾' | '⅐'..='⅞' { return :digit }
  if not unicode.is_word_char(char) { return :gap }
  if unicode.script(char) is :han | :hiragana | :katakana { :ideograph } else { :letter }
}

// The last three are the spaces that group a long number's digits.
fn is_number_separator(char: Char) -> Bool {
  char is '.' | ',' | ':' | '/' | '-' | '–' | '\'' | '’' | '\u{a0}' | '\u{2009}' | '\u{202f}'
}

// A word processor's hyphens and apostrophes are like the plain ones, and a soft hyphen is
// invisible.
fn joiner_key(char: Char) -> Str? {
  match char {
    '-' | '\u{2010}' | '\u{2011}' => "-"
    '\'' | '’' => "'"
    '\u{ad}' => ""
    else => none
  }
}
