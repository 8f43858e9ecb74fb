// What the page is told about a thread, and about its place on one sentence.
import ./access { Pass }
import ./account
import ./confirmations { Target }
import ./differences { Comparison }
import ./sentences { Line }
import ./standing { Standing }
import ./state { Post, State, Thread, Version }
import ./words

pub data SignedPost { text: Text, author: Text, language: Text?, at: Moment }

pub fn SignedPost.new(db: State, pass: Pass, post: Post) -> SignedPost {
  SignedPost {
    text: post.text,
    author: account.name_of(db, post.author_id),
    language: db.team.get((pass.manual_id, post.author_id)),
    at: post.at,
  }
}

pub data Summary { id: Text, phrase: Text, question: SignedPost, answer: SignedPost? }

pub fn Summary.new(db: State, pass: Pass, id: Str, thread: Thread) -> Summary {
  Summary {
    id,
    phrase: thread.question.whole_phrase().of(thread.question.source),
    question: SignedPost(db, pass, thread.question.post),
    answer: thread.answers.last().map(post => SignedPost(db, pass, post)),
  }
}

// A thread on one sentence.
pub data Place {
  was_asked_here: Bool,
  comparison: Comparison,
  target: Target,
  my_standing: Standing?,   // This is none for a manager who isn't on the team.
  answer_i_applied: Text?,  // This is only given if another has replaced it.
  applied_count: Int,
}

pub fn Place.new(db: State, pass: Pass, thread_id: Str, thread: Thread, line: Line) -> Place {
  question = thread.question
  version = Version { answer: thread.answers.size, sentence: line.revision }
  mine = db.confirmations.get((pass.manual_id, thread_id, line.id, pass.user_id))
  Place {
    was_asked_here: question.sentence_id == line.id,
    comparison: differences.compare(question.source, question.phrase, line.text),
    target: Target(pass, thread_id, line.id, version),
    my_standing: my_standing(db, pass, thread_id, thread, line),
    answer_i_applied: replaced_answer(thread, mine),
    applied_count: applied_count(db, pass, thread_id, thread, line),
  }
}

pub fn my_standing(db: State, pass: Pass, thread_id: Str, thread: Thread, line: Line) -> Standing? {
  if pass.language is none { return none }
  mine = db.confirmations.get((pass.manual_id, thread_id, line.id, pass.user_id))
  Standing(thread, line.revision, mine)
}

pub fn applied_count(db: State, pass: Pass, thread_id: Str, thread: Thread, line: Line) -> Int {
  everyones = db.confirmations.all().under((pass.manual_id, thread_id, line.id)).values()
  everyones.count(it => Standing(thread, line.revision, it) is :applied)
}

fn replaced_answer(thread: Thread, confirmed: Version?) -> Text? {
  number = (try confirmed).answer
  if number < thread.answers.size { thread.answers[number - 1].text } else { none }
}

// Whether a card is true to what's saved. Its button confirms just the answer that it shows, in its
// reader's language, and it says "Applied" only to someone who has confirmed that answer on this
// wording. Every other translator is asked to apply it.
pub spec fn is_true_card(
  summary: Summary,
  place: Place,
  line: Line,
  db: State,
  manual_id: Str,
  user_id: Str,
) -> Bool {
  opaque

  thread = access.saved_thread(db, manual_id, summary.id) else return false
  (answer, revision) = (thread.answers.size, line.revision)
  language = db.team.row((manual_id, user_id))
  is_due = answer > 0 and language is not none
  has_applied = is_due
    and db.confirmations.row((manual_id, summary.id, line.id, user_id))
      == Version { answer, sentence: revision }
  summary.question.text == thread.question.post.text
    and summary.answer?.text == thread.answers.last()?.text
    and place.target
      == Target { thread_id: summary.id, sentence_id: line.id, answer, revision, language }
    and (place.comparison.edits == 0)
      == (words.keys(thread.question.source) == words.keys(line.text))
    and (place.my_standing == :applied) == has_applied
    and (place.my_standing is some(:to_apply | :answer_changed | :sentence_changed))
      == (is_due and not has_applied)
}
