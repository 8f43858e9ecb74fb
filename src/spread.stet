// The rule for which sentences a question spreads to.
import ./distance { fewest_edits }
import ./words { Span, Word }

// The keys of the words in the sentence that a question was asked about, and of those in its
// phrase.
pub data Pattern { sentence: List<Text>, phrase: List<Text> }

pub fn Pattern.new(source: Str, phrase: Span) -> Pattern {
  spec cut = words.split(source)
  claim result.sentence == cut.map(word => word.key)
  claim result.phrase.is_empty() == every word in cut { not touches(phrase, word) }
  claim every first in 0..cut.size {
    every last in first..cut.size {
      if touches_just(phrase, cut, first, last) {
        result.phrase == result.sentence[first..last + 1]
      }
    }
  }

  all = words.split(source)
  picked = all.filter(word => phrase.overlaps(word.span))
  prove every first in 0..all.size {
    every last in first..all.size {
      if touches_just(phrase, all, first, last) { picked == all[first..last + 1] }
    }
  } by {
    picks_a_run(phrase, all, first, last)
  }

  Pattern { sentence: all.map(word => word.key), phrase: picked.map(word => word.key) }
}

pub spec fn touches(span: Span, word: Word) -> Bool {
  span.start < word.span.end and word.span.start < span.end
}

// Whether the span has some of each word from `first` to `last`, and none of any other.
pub spec fn touches_just(span: Span, all: [Word], first: Int, last: Int) -> Bool {
  every i in 0..all.size { touches(span, all[i]) == (first <= i <= last) }
}

pub fn Pattern.reaches(self, other: [Text], limit: Int) -> Bool {
  claim result
    == (has_phrase(other, @phrase)
      and fewest_edits(@sentence, other, @sentence.size, other.size) <= limit)

  find_phrase(other, @phrase) is not none and distance.is_within(@sentence, other, limit)
}

// A phrase has at least one word, or it would be found in every sentence.
pub spec fn has_phrase(sentence: [Text], phrase: [Text]) -> Bool {
  phrase.size > 0 and any start in 0..=sentence.size - phrase.size {
    sentence[start..start + phrase.size] == phrase
  }
}

// Returns the position of the word at which the phrase first begins.
pub fn find_phrase(sentence: [Text], phrase: [Text]) -> Size? {
  claim (result is not none) == has_phrase(sentence, phrase)

  if phrase.is_empty() { return none }
  for start in 0..=sentence.size - phrase.size {
    if sentence[start..start + phrase.size] == phrase { return start }
  }

  none
}

// ## What must never happen

// A translator never misses a question on a sentence with the very same words, whatever the limit.
pub proof fn same_words_are_never_missed(pattern: Pattern, limit: Size) {
  claim if has_phrase(pattern.sentence, pattern.phrase) { pattern.reaches(pattern.sentence, limit) }

  size = pattern.sentence.size
  no_edits_means_alike(pattern.sentence, pattern.sentence, size, size)
}

// An answer is never offered for a sentence that has no word of its phrase, or that lacks one.
pub proof fn the_phrase_is_always_there(pattern: Pattern, other: [Text], limit: Int) {
  claim if pattern.reaches(other, limit) {
    pattern.phrase.any(word => other.has(word)) and pattern.phrase.all(word => other.has(word))
  }
}

// An answer is never offered for a sentence that's longer or shorter by more than the limit. At a
// limit of 0, it's never offered for one in which any word differs.
pub proof fn strangers_are_never_reached(pattern: Pattern, other: [Text], limit: Size) {
  claim if pattern.reaches(other, limit) { -limit <= other.size - pattern.sentence.size <= limit }
  claim if pattern.reaches(other, 0) { other == pattern.sentence }

  distance.needs_the_difference(pattern.sentence, other, pattern.sentence.size, other.size)
  no_edits_means_alike(pattern.sentence, other, pattern.sentence.size, other.size)
}

pub proof fn no_edits_means_alike(from: [Text], to: [Text], i: Int, j: Int) {
  require 0 <= i <= from.size and 0 <= j <= to.size
  claim (fewest_edits(from, to, i, j) == 0) == (i == j and every k in 0..i { from[k] == to[k] })
  decreases i + j

  if i == 0 or j == 0 { return }
  distance.needs_the_difference(from, to, i - 1, j)
  distance.needs_the_difference(from, to, i, j - 1)
  distance.needs_the_difference(from, to, i - 1, j - 1)
  no_edits_means_alike(from, to, i - 1, j - 1)
}

proof fn picks_a_run(span: Span, all: [Word], first: Int, last: Int) {
  require 0 <= first <= last < all.size and touches_just(span, all, first, last)
  claim all.filter(word => span.overlaps(word.span)) == all[first..last + 1]

  (earlier, run, later) = (all[..first], all[first..last + 1], all[last + 1..])
  prove identical(all, earlier + run + later)
  filter_none(earlier, word => span.overlaps(word.span))
  filter_all(run, word => span.overlaps(word.span))
  filter_none(later, word => span.overlaps(word.span))
  filter_join(earlier, run, word => span.overlaps(word.span))
  filter_join(earlier + run, later, word => span.overlaps(word.span))
}
