// Whether a translator has applied a thread's answer to a sentence.
import ./sentences { Line }
import ./state { State, Thread, Version }

pub type Standing = unanswered | to_apply | answer_changed | sentence_changed | applied

pub fn Standing.needs_applying(self) -> Bool { self is :to_apply or @is_reopened() }
pub fn Standing.is_reopened(self) -> Bool { self is :answer_changed | :sentence_changed }

// `revision` is the sentence's, and `confirmed` is what the translator last confirmed there.
pub fn Standing.new(thread: Thread, revision: Int, confirmed: Version?) -> Standing {
  claim (result is :unanswered) == thread.answers.is_empty()
  claim (result is :applied)
    == (confirmed is some(version)
      and 0 < version.answer
      and version.answer == thread.answers.size
      and version.sentence == revision)

  if thread.answers.is_empty() { return :unanswered }
  last = confirmed else return :to_apply
  if last.answer != thread.answers.size { return :answer_changed }
  if last.sentence != revision { :sentence_changed } else { :applied }
}

// The ids are Text, since a Str would be copied into the key for every card.
pub fn Standing.saved(
  db: State,
  manual_id: Text,
  user_id: Text,
  thread_id: Text,
  thread: Thread,
  line: Line,
) -> Standing {
  Standing(thread, line.revision, db.confirmations.get((manual_id, thread_id, line.id, user_id)))
}

// Nobody is left thinking that they've applied an answer which they never saw. The rules only let
// answers be added, so this covers any run of changes, even one that ends with the first wording.
pub proof fn nobody_is_left_with_an_old_answer(
  thread: Thread,
  later: Thread,
  revision: Int,
  later_revision: Int,
  confirmed: Version,
) {
  claim if Standing(thread, revision, confirmed) is :applied
      and later.answers.size > thread.answers.size {
    Standing(later, later_revision, confirmed).needs_applying()
  }
}

// The same goes for a sentence that has been reworded, since the rules then raise its revision.
pub proof fn nobody_is_left_with_an_old_sentence(
  thread: Thread,
  later: Thread,
  revision: Int,
  later_revision: Int,
  confirmed: Version,
) {
  claim if Standing(thread, revision, confirmed) is :applied
      and later.answers.size >= thread.answers.size
      and later_revision > revision {
    Standing(later, later_revision, confirmed).is_reopened()
  }
}
