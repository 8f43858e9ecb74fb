// Cuts a sentence into the words by which it's compared with others.
import unicode

// A part of a text, in bytes.
pub data Span { start: Size, end: Size }

pub fn Span.of(self, text: Str) -> Text { Text(text[@start..@end]) }
pub fn Span.overlaps(self, other: Span) -> Bool { @start < other.end and other.start < @end }

// Stretches the span over the rest of any word that it has only part of.
pub fn Span.in_whole_words(self, text: Str) -> Span {
  var whole = self
  for word in split(text) {
    if @overlaps(word.span) {
      whole = Span { start: min(whole.start, word.span.start), end: max(whole.end, word.span.end) }
    }
  }

  whole
}

// Two words are alike if they have the same key.
pub data Word { span: Span, key: Text }

// Every number has this key. It's a figure, so nothing else can be taken for one.
const number_key = "0"

pub fn Word.has_number(self) -> Bool { @key.contains(number_key) }
pub fn Word.is_plain_number(self) -> Bool { @key == number_key }

// A digit or a letter is part of a word. So is a `bridge` in a number, as in -2.5, and a
// `joiner` inside any word, as in don't. An ideograph is a word by itself, since its script has no
// spaces, and so is a symbol. A tail is drawn as part of one, as in が or an emoji.
type CharKind =
  | digit
  | letter
  | bridge
  | joiner
  | ideograph
  | ideograph_tail
  | symbol
  | symbol_tail
  | gap

// A character that shows. Its span takes in any invisible ones that follow it, and a point of A.C.
data Glyph { char: Char, span: Span, kind: CharKind }

pub spec fn are_in_order(spans: [Span]) -> Bool {
  every i in 0..spans.size {
    spans[i].start < spans[i].end and every j in 0..i { spans[j].end <= spans[i].start }
  }
}

pub fn split(text: Str) -> List<Word> {
  claim are_in_order(result.map(word => word.span))

  glyphs = glyphs_in(text)
  var found = List<Word>(), previous = CharKind.gap
  for i, glyph in glyphs {
    invariant are_in_order(found.map(word => word.span))
    invariant every word in found { i > 0 and word.span.end <= glyphs[i - 1].span.end }

    kind = kind_in_context(glyphs, i)
    if kind is not :gap {
      if begins_word(previous, kind) { found.push(Word { span: glyph.span, key: "" }) }
      edit word = found[found.size - 1]
      word.span.end = glyph.span.end
      extend_key(edit word.key, glyph.char, kind)
    }

    previous = kind
  }

  for edit word in found { word.key = without_case(word.key) }
  found
}

pub fn keys(text: Str) -> List<Text> { split(text).map(word => word.key) }

// A word as it's written, apart from its case, what's invisible, and points as in A.C.
pub fn spelling(word: Str) -> Text {
  if word.bytes.all(byte => byte.is_digit()) { return word }  // as most numbers are, for speed
  without_case(text_of(glyphs_in(word)))
}

// Whether two spellings of a word have their capitals in different places, whatever their numbers.
pub fn differ_in_case(one: Str, another: Str) -> Bool {
  one != another and capitals(one) != capitals(another)
}

// Whether each letter that has a case is a capital. A ligature counts as the letters in it.
fn capitals(word: Str) -> List<Bool> {
  var found = List<Bool>()
  for char in unicode.nfkd(word).chars {
    if unicode.is_upper(char) or unicode.is_lower(char) { found.push(unicode.is_upper(char)) }
  }

  found
}

// Unicode folds ß to ss, but Maße and Masse are different words.
fn without_case(text: Str) -> Text {
  text.replace("ẞ", "ß").split_text("ß").list().map(part => folded(part)).join("ß")
}

// Unicode folds İ to an i with a second dot. Without that, an accent may compose with the i.
fn folded(text: Str) -> Text {
  key = unicode.name_key(text)
  if key.contains("i\u{307}") { unicode.nfc(key.replace("i\u{307}", "i")) } else { key }
}

fn begins_word(previous: CharKind, kind: CharKind) -> Bool {
  if kind is :ideograph_tail | :symbol_tail { return false }
  kind is :ideograph | :symbol or previous is not :digit | :letter | :bridge | :joiner
}

fn extend_key(edit key: Text, char: Char, kind: CharKind) {
  match kind {
    :digit | :bridge => if not key.ends_with(number_key) { key.add(number_key) }
    :joiner => key.add(joiner_key(char) else panic("only a joiner has this kind"))
    :symbol if is_dash(char) => key.push_char('−')
    else => key.push_char(counted_mark(char) else char)
  }
}

// A sign, a separator or a hyphen is part of a word only between the right neighbors. The dash in
// -$5 is a word by itself, as a minus sign is there.
fn kind_in_context(glyphs: [Glyph], i: Size) -> CharKind {
  Glyph { char, kind, .. } = glyphs[i]
  if kind is not :gap | :symbol or i + 1 == glyphs.size { return kind }

  previous = if i == 0 { CharKind.gap } else { glyphs[i - 1].kind }
  next = glyphs[i + 1]
  may_be_sign = previous is not :digit | :letter
  match (previous, next.kind) {
    (_, :digit) if may_be_sign and is_sign(char) => :bridge
    (_, :symbol) if may_be_sign and is_dash(char) and is_currency(next.char) => :symbol
    (:digit, :digit) if is_number_separator(char) => :bridge
    (:digit | :letter, :digit | :letter) if joiner_key(char) is not none => :joiner
    else => kind
  }
}

// The kinds are those before the bridges and joiners are found.
fn glyphs_in(text: Str) -> List<Glyph> {
  claim are_in_order(result.map(glyph => glyph.span))

  var glyphs = List<Glyph>(), symbol_end = 0, end: Size = 0
  for char in text.chars {
    invariant are_in_order(glyphs.map(glyph => glyph.span))
    invariant every glyph in glyphs { glyph.span.end <= end }

    at = end
    end += char.utf8_size()
    span = Span { start: at, end }
    if is_invisible(char, after: glyphs.last()?.char) {
      if not glyphs.is_empty() { glyphs[glyphs.size - 1].span.end = span.end }
      continue
    }

    var kind = kind_alone(char)
    if glyphs.last()?.kind is some(:ideograph | :ideograph_tail) and is_mark(char) {
      kind = :ideograph_tail
    }

    if at < symbol_end and kind is not :gap | :digit { kind = :symbol_tail }
    if kind is :symbol {
      symbol_end = at + unicode.first_graphemes(text[at..], 1).size
    }

    if kind is :digit and ends_with_leading_point(glyphs) {
      // so that .5 takes a sign, or ends a range, as 0.5 does
      glyphs[glyphs.size - 1].kind = :digit
    }

    glyphs.push(Glyph { char, span, kind })
  }

  without_joining_points(glyphs)
}

// Single letters that are joined by points read as they would without them, so A.C. is like AC, and
// U.S.-made is like US-made.
fn without_joining_points(glyphs: [Glyph]) -> List<Glyph> {
  proved require are_in_order(glyphs.map(glyph => glyph.span))
  claim are_in_order(result.map(glyph => glyph.span))

  var kept = List<Glyph>()
  kept.reserve(glyphs.size)
  for i, glyph in glyphs {
    invariant are_in_order(kept.map(it => it.span))
    invariant every it in kept { i > 0 and it.span.end <= glyphs[i - 1].span.end }

    if is_joining_point(glyphs, i) or is_closing_point(glyphs, i) {
      kept[kept.size - 1].span.end = glyph.span.end
    } else {
      kept.push(glyph)
    }
  }

  kept
}

// The first point in A.C.
fn is_joining_point(glyphs: [Glyph], i: Size) -> Bool {
  plain_form(glyphs[i].char) == '.'
    and is_single(first_letters(glyphs[i + 1..]))
    and is_single(last_letters(glyphs[..i]))
}

// The last point in A.C., unless it parts that from another word, as in A.C.power.
fn is_closing_point(glyphs: [Glyph], i: Size) -> Bool {
  if plain_form(glyphs[i].char) != '.' or glyphs.get(i + 1)?.kind is some(:letter | :digit) {
    return false
  }

  start = i - last_letters(glyphs[..i]).size
  start > 0 and is_joining_point(glyphs, start - 1)
}

fn first_letters(glyphs: [Glyph]) -> [Glyph] {
  glyphs[..glyphs.find_where(it => it.kind is not :letter) else glyphs.size]
}

fn last_letters(glyphs: [Glyph]) -> [Glyph] {
  glyphs[(glyphs.find_last_where(it => it.kind is not :letter) else -1) + 1..]
}

// One letter may be written as several characters, such as e and an accent.
fn is_single(letters: [Glyph]) -> Bool { unicode.grapheme_count(text_of(letters)) == 1 }

fn text_of(glyphs: [Glyph]) -> Text {
  var text = ""
  for glyph in glyphs { text.push_char(glyph.char) }
  text
}

// The point in .5 begins a number, unlike those in Fig.5, 2.5 and ...5.
fn ends_with_leading_point(glyphs: [Glyph]) -> Bool {
  if glyphs.last().map(last => plain_form(last.char)) != '.' { return false }
  earlier = glyphs.get(glyphs.size - 2) else return true
  plain_form(earlier.char) != '.'
    and earlier.kind is not :digit | :letter | :ideograph | :ideograph_tail
}

const zero_width_space = '\u{200b}'

// A zero-width space parts words, and the tags after a black flag say whose flag it is.
fn is_invisible(char: Char, after: Char?) -> Bool {
  if char < '\u{ad}' or char == zero_width_space { return false }
  if is_tag(char) and after is some(last) and (last == '🏴' or is_tag(last)) { return false }
  unicode.is_default_ignorable(char)
}

fn is_tag(char: Char) -> Bool { char is '\u{e0020}'..='\u{e007f}' }

// Whatever isn't known to be a gap counts, so a font's own icon is a symbol too.
fn kind_alone(char: Char) -> CharKind {
  if unicode.category(char) is :decimal_number | :other_number { return :digit }
  if not unicode.is_word_char(char) {
    return if is_gap(char) { :gap } else { :symbol }
  }

  if is_ideograph(char) { :ideograph } else { :letter }
}

// The long vowel ー and a few other signs belong to no one script.
fn is_ideograph(char: Char) -> Bool {
  unicode.script(char) is :han | :hiragana | :katakana
    or char is 'ー' | 'ｰ' | '〆' | '〼' | '〱'..='〵'
}

// Unicode classes the half-width voicing marks as letters.
fn is_mark(char: Char) -> Bool {
  unicode.mark_category(char) is not none or char is '\u{ff9e}' | '\u{ff9f}'
}

// Spacing, and the punctuation that doesn't count.
fn is_gap(char: Char) -> Bool {
  match unicode.category(char) {
    :space_separator | :line_separator | :paragraph_separator | :control => true
    :connector_punctuation | :dash_punctuation | :open_punctuation | :close_punctuation => true
    :initial_punctuation | :final_punctuation => true
    :other_punctuation =>
      plain_form(char) is not '%' | '&' | '#' | '*' and counted_mark(char) is none
    else => char == zero_width_space
  }
}

fn is_sign(char: Char) -> Bool { plain_form(char) is '-' | '−' | '–' | '+' | '±' }
fn is_dash(char: Char) -> Bool { plain_form(char) is '-' | '–' }
fn is_currency(char: Char) -> Bool { unicode.category(char) is :currency_symbol }

// Unicode classes these as punctuation, but they're symbols, and each is like its other forms.
fn counted_mark(char: Char) -> Char? {
  match char {
    '′' | '\u{2033}' | '‴' | '§' | '¶' | '†' | '‡' => char
    '‰' | '\u{609}' => '‰'
    '‱' | '\u{60a}' => '‱'
    '@' | '\u{fe6b}' | '\u{ff20}' => '@'
    else => none
  }
}

// The last three are the spaces that group a long number's digits.
fn is_number_separator(char: Char) -> Bool {
  plain_form(char) is '.' | ',' | ':' | '/' | '-' | '–' | '\'' | '’' | '\u{a0}' | '\u{2009}'
    | '\u{202f}'
}

fn joiner_key(char: Char) -> Str? {
  match plain_form(char) {
    '-' => "-"
    '\'' | '’' => "'"
    else => none
  }
}

// A word processor's hyphens, and the full-width, small and Arabic forms of a mark, do the plain
// one's job. The Chinese comma and colon don't, since they part two numbers without a space.
table plain_form(char: Char) -> Char {
  '\u{2010}' or '\u{2011}' or '\u{2012}' or '\u{fe63}' or '\u{ff0d}' => '-'
  '\u{fe32}'                            => '–'
  '\u{66b}' or '\u{2024}' or '\u{fe52}' or '\u{ff0e}' => '.'
  '\u{66c}'                             => ','
  '\u{ff0f}'                            => '/'
  '\u{ff07}'                            => '\''
  '\u{66a}' or '\u{fe6a}' or '\u{ff05}' => '%'
  '\u{fe60}' or '\u{ff06}'              => '&'
  '\u{fe5f}' or '\u{ff03}'              => '#'
  '\u{fe61}' or '\u{ff0a}'              => '*'
  else                                  => char
}
