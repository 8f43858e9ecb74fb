// Sentences with their phrases highlighted, or their differences marked.
import ../../src/differences { Comparison }
import ../../src/words { Span }

// Where highlights overlap, the tone that's later in this list wins.
pub type Tone = settled | waiting | urgent | reopened

pub data Highlight { span: Span, tone: Tone }

data Run { text: Text, tone: Tone? }

pub view Highlighted(text: Str, highlights: [Highlight]) {
  for i, run in runs(text, highlights) key i {
    if run.tone is some(tone) {
      <mark class="tone-{tone.name}">{run.text}</mark>
    } else {
      {run.text}
    }
  }
}

fn runs(text: Str, highlights: [Highlight]) -> List<Run> {
  var cuts: List<Size> = [0, text.size]
  for highlight in highlights { cuts.extend([highlight.span.start, highlight.span.end]) }
  cuts.sort()

  var found = List<Run>()
  for i in 1..cuts.size {
    (start, end) = (cuts[i - 1], cuts[i])
    if start == end { continue }
    over = highlights.filter(it => it.span.start <= start and end <= it.span.end)
    found.push(Run { text: text[start..end], tone: over.max_by(it => Int(it.tone))?.tone })
  }

  found
}

pub view Differences(comparison: Comparison) {
  <p class="source differences" dir="auto">
    for i, piece in comparison.pieces key i {
      match piece.mark {
        :same | :spacer => "{piece.text}"
        :removed => <del>{piece.text}</del>
        :added => <ins>{piece.text}</ins>
        :old_uncounted => <del class="uncounted">{piece.text}</del>
        :new_uncounted => <ins class="uncounted">{piece.text}</ins>
      }
    }
  </p>
}

pub fn has_differences(comparison: Comparison) -> Bool {
  comparison.edits > 0 or comparison.changed_numbers > 0 or comparison.changed_capitals > 0
}

pub fn describe(comparison: Comparison) -> Text {
  match (comparison.edits, comparison.changed_numbers, comparison.changed_capitals) {
    (0, 0, 0) => "Same words"
    (0, 1, 0) => "Only a number differs"
    (0, _, 0) => "Only numbers differ"
    (0, 0, _) => "Capitals differ"
    (0, _, _) => "Numbers and capitals differ"
    (1, _, _) => "1 word differs"
    (edits, _, _) => "{edits} words differ"
  }
}
