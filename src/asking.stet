// Attaching a question to a phrase.
import calls { Seen }
import server/backend { Tx, User }
import server/private_rows { Private }
import ./access
import ./state { max_threads, Post, PostText, Question, State, Thread }
import ./words { Span }

// A phrase, as the positions of its first and last words in a sentence.
pub data Selection { first: Size, last: Size }

// `seen` is the sentence's text. If that has changed, the selection may be of other words.
export mutation ask(
  user: User,
  edit db: State,
  edit tx: Tx,
  manual_id: Text,
  sentence_id: Text,
  seen: Seen<Text>,
  selection: Selection,
  text: PostText,
) -> Text {
  pass = access.open(db, user, manual_id)
  source = pass.sentence(db, sentence_id).text
  seen.check_unchanged(source, "This sentence has been reworded. Pick your phrase again.")
  phrase = selected_span(source, selection)
  if db.threads.count_under(manual_id) >= max_threads {
    fail calls.invalid("This manual has {max_threads} questions, which is all that it can hold.")
  }

  id = tx.new_id()
  post = Post { text, author_id: user.id, at: tx.now }
  thread = Thread { question: Question { sentence_id, source, phrase, post } }
  db.threads.insert((manual_id, id), Private(manual_id, thread))
  id
}

fn selected_span(sentence: Str, selection: Selection) -> Span {
  all = words.split(sentence)
  if not (selection.first <= selection.last < all.size) {
    fail calls.invalid("Pick the words that you're asking about.")
  }

  Span { start: all[selection.first].span.start, end: all[selection.last].span.end }
}
