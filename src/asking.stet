// Attaching a question to a phrase.
import calls { Seen }
import server/backend { Tx, User }
import server/private_rows { Private }
import ./access
import ./differences { Comparison }
import ./source { Source }
import ./spread { Pattern }
import ./state { max_threads, Post, PostText, Question, State, Thread }
import ./words { Span }

// A phrase, as the positions of its first and last words in a sentence.
pub data Selection { first: Size, last: Size }

pub data Similar { number: Int, comparison: Comparison }
pub data Preview { total: Int, first_few: List<Similar> }

const preview_size = 20

// The words that a selection's positions refer to.
export query words_in(user: User, db: State, manual_id: Text, sentence_id: Text) -> List<Text> {
  wording = access.open(db, user, manual_id).sentence(db, sentence_id).text
  words.split(wording).map(word => word.span.of(wording))
}

// The other sentences that a question about this phrase would spread to.
export query preview(
  user: User,
  db: State,
  manual_id: Text,
  sentence_id: Text,
  selection: Selection,
) -> Preview {
  pass = access.open(db, user, manual_id)
  wording = pass.sentence(db, sentence_id).text
  phrase = selected_span(wording, selection)
  others = Source(db, pass).lines_like(Pattern(wording, phrase)).filter(it => it.id != sentence_id)
  first_few = others[..min(others.size, preview_size)].map(line => Similar {
    number: line.number,
    comparison: differences.compare(wording, phrase, line.text),
  })

  Preview { total: others.size, first_few }
}

// `seen` is the sentence's text. If that has changed, the selection may be of other words.
export mutation ask(
  user: User,
  edit db: State,
  edit tx: Tx,
  manual_id: Text,
  sentence_id: Text,
  seen: Seen<Text>,
  selection: Selection,
  text: PostText,
) -> Text {
  spec keys = words.keys(seen.value)
  claim succeeds
    == (access.may_open(old db, user, manual_id)
      and access.saved_sentence(old db, manual_id, sentence_id)?.text == seen.value
      and selection.first <= selection.last < keys.size
      and (old db).threads.count_in(:under(manual_id)) < 500)

  // The question is about the wording that was seen, and just the words that were picked.
  claim if succeeds {
    access.saved_thread(db, manual_id, result) is some(Thread { question, .. })
      and question.source == seen.value
      and Pattern(question.source, question.phrase).phrase
        == keys[selection.first..selection.last + 1]
  }

  // Whatever the limit, the asker finds their question where they asked it.
  claim if succeeds
      and db.manuals.row(manual_id) is some(manual)
      and manual.outline.has(sentence_id) {
    source.is_on(db, manual_id, result, sentence_id)
  }

  pass = access.open(db, user, manual_id)
  wording = pass.sentence(db, sentence_id).text
  seen.check_unchanged(wording, "This sentence has been reworded. Pick your phrase again.")
  phrase = selected_span(wording, selection)
  if db.threads.count_under(manual_id) >= max_threads {
    fail calls.invalid("This manual has {max_threads} questions, which is all that it can hold.")
  }

  proof spread.no_edits_means_alike(keys, keys, keys.size, keys.size)
  id = tx.new_id()
  post = Post { text, author_id: user.id, at: tx.now }
  thread = Thread { question: Question { sentence_id, source: wording, phrase, post } }
  db.threads.insert((manual_id, id), Private(manual_id, thread))
  id
}

fn selected_span(sentence: Str, selection: Selection) -> Span {
  spec cut = words.split(sentence)
  claim succeeds == (selection.first <= selection.last < cut.size)
  claim if succeeds {
    spread.touches_just(result, cut, selection.first, selection.last)
  }

  all = words.split(sentence)
  if not (selection.first <= selection.last < all.size) {
    fail calls.invalid("Pick the words that you're asking about.")
  }

  Span { start: all[selection.first].span.start, end: all[selection.last].span.end }
}
