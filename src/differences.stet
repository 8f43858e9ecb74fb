// Marks how a sentence differs from the one that a question was asked about.
import json { Json }
import ./casing
import ./distance { Step }
import ./spread
import ./words { Span, Word }

// An uncounted difference is in a number, or in a unit's capitals. It doesn't count toward the
// limit, but a translator still has to notice it. A spacer sets a word that was put back apart from
// its neighbor.
pub type Mark = same | removed | added | old_uncounted | new_uncounted | spacer

// A page that was open before a deploy reads the reply by these names.
pub Mark is Json {
  old_uncounted as "old_number"
  new_uncounted as "new_number"
}

pub data Piece { text: Text, mark: Mark }

pub data Comparison {
  pieces: List<Piece> = [],  // the sentence, with the words that it lacks put back in
  edits: Int = 0,
  changed_numbers: Int = 0,
  changed_capitals: Int = 0,
  phrase: Span? = none,  // where the phrase is in the sentence
}

pub fn compare(source: Str, phrase: Span, sentence: Str) -> Comparison {
  spec was = words.keys(source)
  spec now = words.keys(sentence)

  // A card counts the differences as the limit does, and finds none only if the words are alike.
  claim result.edits == distance.fewest_edits(was, now, was.size, now.size)
  claim (result.edits == 0) == (was == now)

  proof spread.no_edits_means_alike(was, now, was.size, now.size)
  (from, to) = (words.split(source), words.split(sentence))
  (old_numbers, new_numbers) = (numbers(source, from), numbers(sentence, to))
  steps = distance.steps(
    from.map(word => word.key),
    to.map(word => word.key),
    (i, j) => old_numbers[i] != new_numbers[j],
  )
  var comparison = Comparison { phrase: locate(phrase, from, to, steps) }, done: Size = 0
  for step in steps {
    if step is :kept(_, j) | :changed(_, j) | :added(j) {
      comparison.add(sentence[done..to[j].span.start], :same)
      done = to[j].span.end
    }

    match step {
      :kept(i, j) => {
        number_differs = old_numbers[i] != new_numbers[j]
        case_matters = may_have_unit(from, i) or may_have_unit(to, j)
        comparison.keep(
          from[i].span.of(source),
          to[j].span.of(sentence),
          number_differs,
          case_matters,
        )
      }
      :changed(i, j) => comparison.change(from[i].span.of(source), to[j].span.of(sentence))
      :added(j) => comparison.add(to[j].span.of(sentence), :added)
      :removed(i) => comparison.remove(from[i].span.of(source), is_at_start: done == 0)
    }
  }

  comparison.add(sentence[done..], :same)
  comparison.edits = steps.count(step => step.is_edit())
  comparison
}

// The spelling of each word that has a number in it.
fn numbers(text: Str, all: [Word]) -> List<Text?> {
  all.map(word => if word.has_number() { some(words.spelling(word.span.of(text))) } else { none })
}

// The text can't say what's a unit, so this goes by where one would be, as in 5mW or 5 mW.
fn may_have_unit(all: [Word], i: Size) -> Bool {
  all[i].has_number() or (i > 0 and all[i - 1].is_plain_number())
}

fn Comparison.keep(edit self, was: Str, now: Str, number_differs: Bool, case_matters: Bool) {
  case_differs = case_matters and casing.differ_in_case(was, now)
  if not number_differs and not case_differs { return @add(now, :same) }
  @add(was, :old_uncounted)
  @add(" ", :spacer)
  @add(now, :new_uncounted)
  if number_differs { @changed_numbers += 1 }
  if case_differs { @changed_capitals += 1 }
}

fn Comparison.change(edit self, was: Str, now: Str) {
  @add(was, :removed)
  @add(" ", :spacer)
  @add(now, :added)
}

fn Comparison.remove(edit self, was: Str, is_at_start: Bool) {
  if not is_at_start { @add(" ", :spacer) }
  @add(was, :removed)
  if is_at_start { @add(" ", :spacer) }
}

fn Comparison.add(edit self, text: Str, mark: Mark) {
  if text.is_empty() { return }
  if @pieces.last()?.mark == mark {
    @pieces[@pieces.size - 1].text.add(text)
  } else {
    @pieces.push(Piece { text, mark })
  }
}

// If the sentence has the phrase twice, this prefers the one that lines up with the question's.
fn locate(phrase: Span, from: [Word], to: [Word], steps: [Step]) -> Span? {
  first = try from.find_where(word => phrase.overlaps(word.span))
  wanted = from.filter(word => phrase.overlaps(word.span)).map(word => word.key)
  keys = to.map(word => word.key)
  var start = try spread.find_phrase(keys, wanted)
  for step in steps {
    :kept(i, j) = step else continue
    if i == first and spread.find_phrase(keys[j..], wanted) == 0 { start = j }
  }

  Span { start: to[start].span.start, end: to[start + wanted.size - 1].span.end }
}
