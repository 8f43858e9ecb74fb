// The characters that show in a text, and what each is among its neighbors. That's settled in three
// steps, since each needs the one before:
// 1. `visible_in` gives each character its kind, and leaves out the invisible ones, so that they
//    never come between two neighbors.
// 2. `with_points_settled` decides what each point means.
// 3. `kind_in_context` decides the signs, separators and hyphens. It comes after the points, since
//    the - in -.5 has to find a number after it, and the one in U.S.-made a letter before it.
import unicode
import ./characters { CharKind, is_point }
import ./words { are_in_order, Span }

// Its span takes in any invisible characters that follow it, and a point of A.C.
pub data Glyph { char: Char, span: Span, kind: CharKind }

// This takes the first two steps.
pub fn in_text(text: Str) -> List<Glyph> {
  claim are_in_order(result.map(glyph => glyph.span))

  with_points_settled(visible_in(text))
}

pub fn text_of(glyphs: [Glyph]) -> Text {
  var text = ""
  for glyph in glyphs { text.push_char(glyph.char) }
  text
}

fn visible_in(text: Str) -> List<Glyph> {
  claim are_in_order(result.map(glyph => glyph.span))

  var glyphs = List<Glyph>(), symbol_end = 0, end: Size = 0
  for char in text.chars {
    invariant are_in_order(glyphs.map(glyph => glyph.span))
    invariant every glyph in glyphs { glyph.span.end <= end }

    at = end
    end += char.utf8_size()
    span = Span { start: at, end }
    if characters.is_invisible(char, after: glyphs.last()?.char) {
      if not glyphs.is_empty() { glyphs[glyphs.size - 1].span.end = span.end }
      continue
    }

    var kind = characters.kind_alone(char)
    if glyphs.last()?.kind is some(:ideograph | :ideograph_tail) and characters.is_combining(char) {
      kind = :ideograph_tail
    }

    if at < symbol_end and kind is not :gap | :digit { kind = :symbol_tail }
    if kind is :symbol {
      symbol_end = at + unicode.first_graphemes(text[at..], 1).size
    }

    glyphs.push(Glyph { char, span, kind })
  }

  glyphs
}

// ## Points

type PointRole = begins_number | in_number | in_initials | ordinary

fn with_points_settled(glyphs: [Glyph]) -> List<Glyph> {
  proved require are_in_order(glyphs.map(glyph => glyph.span))
  claim are_in_order(result.map(glyph => glyph.span))

  var kept = List<Glyph>()
  kept.reserve(glyphs.size)
  for i, glyph in glyphs {
    invariant are_in_order(kept.map(it => it.span))
    invariant every it in kept { i > 0 and it.span.end <= glyphs[i - 1].span.end }

    match if is_point(glyph.char) { role_of_point(glyphs, i) } else { PointRole.ordinary } {
      // So .5 takes a sign, or ends a range, as 0.5 does.
      :begins_number => kept.push(Glyph { ..glyph, kind: :digit })
      :in_number => kept.push(Glyph { ..glyph, kind: :bridge })

      // So A.C. reads as AC does.
      :in_initials => kept[kept.size - 1].span.end = glyph.span.end
      :ordinary => kept.push(glyph)
    }
  }

  kept
}

fn role_of_point(glyphs: [Glyph], i: Size) -> PointRole {
  if is_joining_point(glyphs, i) or is_closing_point(glyphs, i) { return :in_initials }
  if glyphs.get(i + 1)?.kind != :digit { return :ordinary }

  // A figure follows, as in .5, 2.5, Fig.5 and ...5.
  previous = glyphs.get(i - 1) else return :begins_number
  match previous.kind {
    :digit => :in_number
    :letter | :ideograph | :ideograph_tail => :ordinary
    _ if is_point(previous.char) => :ordinary
    else => :begins_number
  }
}

// The first point in A.C., which is between two single letters.
fn is_joining_point(glyphs: [Glyph], i: Size) -> Bool {
  is_point(glyphs[i].char)
    and is_single(first_letters(glyphs[i + 1..]))
    and is_single(last_letters(glyphs[..i]))
}

// The last point in A.C., unless it parts that from another word, as in A.C.power.
fn is_closing_point(glyphs: [Glyph], i: Size) -> Bool {
  if glyphs.get(i + 1)?.kind is some(:letter | :digit) { return false }
  start = i - last_letters(glyphs[..i]).size
  start > 0 and is_joining_point(glyphs, start - 1)
}

fn first_letters(glyphs: [Glyph]) -> [Glyph] {
  glyphs[..glyphs.find_where(it => it.kind is not :letter) else glyphs.size]
}

fn last_letters(glyphs: [Glyph]) -> [Glyph] {
  glyphs[(glyphs.find_last_where(it => it.kind is not :letter) else -1) + 1..]
}

// One letter may be written as several characters, such as e and an accent.
fn is_single(letters: [Glyph]) -> Bool { unicode.grapheme_count(text_of(letters)) == 1 }

// ## Signs, separators and hyphens

// A sign, a separator or a hyphen is part of a word only between the right neighbors. The dash in
// -$5 is a word by itself, as a minus sign is there.
pub fn kind_in_context(glyphs: [Glyph], i: Size) -> CharKind {
  Glyph { char, kind, .. } = glyphs[i]
  if kind is not :gap | :symbol or i + 1 == glyphs.size { return kind }

  previous = if i == 0 { CharKind.gap } else { glyphs[i - 1].kind }
  next = glyphs[i + 1]
  may_be_sign = previous is not :digit | :letter
  match (previous, next.kind) {
    (_, :digit) if may_be_sign and characters.is_sign(char) => :bridge
    (_, :symbol)
      if may_be_sign and characters.is_dash(char) and characters.is_currency(next.char) => :symbol
    (:digit, :digit) if characters.is_number_separator(char) => :bridge
    (:digit | :letter, :digit | :letter) if characters.joiner_key(char) is not none => :joiner
    else => kind
  }
}
