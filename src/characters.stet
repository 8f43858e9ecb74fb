// What each character is by itself, whatever its neighbors.
import unicode

// A digit or a letter is part of a word. So is a `bridge` in a number, as in -2.5, and a
// `joiner` inside any word, as in don't. An ideograph is a word by itself, since its script has no
// spaces, and so is a symbol. A tail is drawn as part of one, as in が or an emoji.
pub type CharKind =
  | digit
  | letter
  | bridge
  | joiner
  | ideograph
  | ideograph_tail
  | symbol
  | symbol_tail
  | gap

const zero_width_space = '\u{200b}'

// A zero-width space parts words, and the tags after a black flag say whose flag it is.
pub fn is_invisible(char: Char, after: Char?) -> Bool {
  if char < '\u{ad}' or char == zero_width_space { return false }
  if is_tag(char) and after is some(last) and (last == '🏴' or is_tag(last)) { return false }
  unicode.is_default_ignorable(char)
}

fn is_tag(char: Char) -> Bool { char is '\u{e0020}'..='\u{e007f}' }

// Whatever isn't known to be a gap counts, so a font's own icon is a symbol too.
pub fn kind_alone(char: Char) -> CharKind {
  if unicode.category(char) is :decimal_number | :other_number { return :digit }
  if not unicode.is_word_char(char) {
    return if is_gap(char) { :gap } else { :symbol }
  }

  if is_ideograph(char) { :ideograph } else { :letter }
}

// The long vowel ー and a few other signs belong to no one script.
fn is_ideograph(char: Char) -> Bool {
  unicode.script(char) is :han | :hiragana | :katakana
    or char is 'ー' | 'ｰ' | '〆' | '〼' | '〱'..='〵'
}

// Unicode classes the half-width voicing marks as letters.
pub fn is_mark(char: Char) -> Bool {
  unicode.mark_category(char) is not none or char is '\u{ff9e}' | '\u{ff9f}'
}

// Spacing, and the punctuation that doesn't count.
fn is_gap(char: Char) -> Bool {
  match unicode.category(char) {
    :space_separator | :line_separator | :paragraph_separator | :control => true
    :connector_punctuation | :dash_punctuation | :open_punctuation | :close_punctuation => true
    :initial_punctuation | :final_punctuation => true
    :other_punctuation =>
      plain_form(char) is not '%' | '&' | '#' | '*' and counted_mark(char) is none
    else => char == zero_width_space
  }
}

pub fn is_sign(char: Char) -> Bool { plain_form(char) is '-' | '−' | '–' | '+' | '±' }
pub fn is_dash(char: Char) -> Bool { plain_form(char) is '-' | '–' }
pub fn is_currency(char: Char) -> Bool { unicode.category(char) is :currency_symbol }

// Unicode classes these as punctuation, but they're symbols, and each is like its other forms.
pub fn counted_mark(char: Char) -> Char? {
  match char {
    '′' | '\u{2033}' | '‴' | '§' | '¶' | '†' | '‡' => char
    '‰' | '\u{609}' => '‰'
    '‱' | '\u{60a}' => '‱'
    '@' | '\u{fe6b}' | '\u{ff20}' => '@'
    else => none
  }
}

// The last three are the spaces that group a long number's digits.
pub fn is_number_separator(char: Char) -> Bool {
  plain_form(char) is '.' | ',' | ':' | '/' | '-' | '–' | '\'' | '’' | '\u{a0}' | '\u{2009}'
    | '\u{202f}'
}

pub fn joiner_key(char: Char) -> Str? {
  match plain_form(char) {
    '-' => "-"
    '\'' | '’' => "'"
    else => none
  }
}

// A word processor's hyphens, and the full-width, small and Arabic forms of a mark, do the plain
// one's job. The Chinese comma and colon don't, since they part two numbers without a space.
pub table plain_form(char: Char) -> Char {
  '\u{2010}' or '\u{2011}' or '\u{2012}' or '\u{fe63}' or '\u{ff0d}' => '-'
  '\u{fe32}'                            => '–'
  '\u{66b}' or '\u{2024}' or '\u{fe52}' or '\u{ff0e}' => '.'
  '\u{66c}'                             => ','
  '\u{ff0f}'                            => '/'
  '\u{ff07}'                            => '\''
  '\u{66a}' or '\u{fe6a}' or '\u{ff05}' => '%'
  '\u{fe60}' or '\u{ff06}'              => '&'
  '\u{fe5f}' or '\u{ff03}'              => '#'
  '\u{fe61}' or '\u{ff0a}'              => '*'
  else                                  => char
}
