// What each character is by itself, whatever its neighbors.
import unicode

// A digit or a letter is part of a word. So is a `bridge` in a number, as in -2.5, and a
// `joiner` inside any word, as in don't. An ideograph is a word by itself, since its script has no
// spaces, and so is a symbol. A tail is drawn as part of one, as in が or an emoji.
pub type CharKind =
  | digit
  | letter
  | bridge
  | joiner
  | ideograph
  | ideograph_tail
  | symbol
  | symbol_tail
  | gap

const zero_width_space = '\u{200b}'

// A zero-width space parts words, and the tags after a black flag say whose flag it is.
pub fn is_invisible(char: Char, after: Char?) -> Bool {
  if char < '\u{ad}' or char == zero_width_space { return false }
  if is_tag(char) and after is some(last) and (last == '🏴' or is_tag(last)) { return false }
  unicode.is_default_ignorable(char)
}

fn is_tag(char: Char) -> Bool { char is '\u{e0020}'..='\u{e007f}' }

// Whatever isn't known to be a gap counts, so a font's own icon is a symbol too.
pub fn kind_alone(char: Char) -> CharKind {
  if unicode.category(char) is :decimal_number | :other_number { return :digit }
  if not unicode.is_word_char(char) {
    is_gap = is_spacing_or_punctuation(char) and counted_mark(char) is none
    return if is_gap { :gap } else { :symbol }
  }

  if is_ideograph(char) { :ideograph } else { :letter }
}

// The long vowel ー and a few other signs belong to no one script.
fn is_ideograph(char: Char) -> Bool {
  unicode.script(char) is :han | :hiragana | :katakana
    or char is 'ー' | 'ｰ' | '〆' | '〼' | '〱'..='〵'
}

// Unicode classes the half-width voicing marks as letters.
pub fn is_combining(char: Char) -> Bool {
  unicode.mark_category(char) is not none or char is '\u{ff9e}' | '\u{ff9f}'
}

fn is_spacing_or_punctuation(char: Char) -> Bool {
  match unicode.category(char) {
    :space_separator | :line_separator | :paragraph_separator | :control => true
    :connector_punctuation | :dash_punctuation | :open_punctuation | :close_punctuation => true
    :initial_punctuation | :final_punctuation | :other_punctuation => true
    else => char == zero_width_space
  }
}

// This is all of the punctuation that counts as a symbol. Two marks are alike if they give the same
// character, so each form of % & # and * is a word of its own.
pub fn counted_mark(char: Char) -> Char? {
  match char {
    '%' | '\u{66a}' | '\u{fe6a}' | '\u{ff05}' => char
    '&' | '\u{fe60}' | '\u{ff06}' => char
    '#' | '\u{fe5f}' | '\u{ff03}' => char
    '*' | '\u{fe61}' | '\u{ff0a}' => char
    '′' | '\u{2033}' | '‴' | '§' | '¶' | '†' | '‡' => char
    '‰' | '\u{609}' => '‰'
    '‱' | '\u{60a}' => '‱'
    '@' | '\u{fe6b}' | '\u{ff20}' => '@'
    else => none
  }
}

// ## The marks that can be part of a word

pub fn is_point(char: Char) -> Bool { plain_form(char) == '.' }
pub fn is_sign(char: Char) -> Bool { plain_form(char) is '-' | '−' | '–' | '+' | '±' }
pub fn is_dash(char: Char) -> Bool { plain_form(char) is '-' | '–' }
pub fn is_currency(char: Char) -> Bool { unicode.category(char) is :currency_symbol }

// Like a point, these go between two figures. The last three are the spaces that group a long
// number's digits.
pub fn is_number_separator(char: Char) -> Bool {
  plain_form(char) is ',' | ':' | '/' | '-' | '–' | '\'' | '’' | '\u{a0}' | '\u{2009}' | '\u{202f}'
}

pub fn joiner_key(char: Char) -> Str? {
  match plain_form(char) {
    '-' => "-"
    '\'' | '’' => "'"
    else => none
  }
}

// A word processor's hyphens, and the full-width, small and Arabic forms of a mark, do the plain
// one's job. The Chinese comma and colon don't, since they part two numbers without a space.
table plain_form(char: Char) -> Char {
  '\u{2010}' or '\u{2011}' or '\u{2012}' or '\u{fe63}' or '\u{ff0d}' => '-'
  '\u{fe32}' => '–'
  '\u{66b}' or '\u{2024}' or '\u{fe52}' or '\u{ff0e}' => '.'
  '\u{66c}'  => ','
  '\u{ff0f}' => '/'
  '\u{ff07}' => '\''
  else       => char
}
