// A translator's word that they've applied an answer to a sentence.
import calls { Seen }
import server/backend { User }
import ./access
import ./sentences
import ./source
import ./state { State, Version }

// What was on a translator's screen when they confirmed.
pub data Target { thread_id: Text, sentence_id: Text, answer: Int, revision: Int }

pub fn Target.new(thread_id: Str, sentence_id: Str, version: Version) -> Target {
  Target { thread_id, sentence_id, answer: version.answer, revision: version.sentence }
}

export mutation confirm(user: User, edit db: State, manual_id: Text, seen: Seen<Target>) {
  pass = access.translate(db, user, manual_id)
  Target { thread_id, sentence_id, .. } = seen.value
  (thread, sentence) = (pass.thread(db, thread_id), pass.sentence(db, sentence_id))
  version = Version { answer: thread.answers.size, sentence: sentence.revision }
  if version.answer == 0 {
    fail calls.invalid("That question hasn't been answered yet.")
  }

  changed = if version.answer == seen.value.answer { "sentence" } else { "answer" }
  message: Text = "The {changed} has changed since you saw it. Read it again before you confirm."
  seen.check_unchanged(Target(thread_id, sentence_id, version), message)

  if not source.shows_on(thread, sentences.line_with_id(db, pass, sentence_id), pass.manual.limit) {
    fail calls.invalid("That question no longer applies to this sentence.")
  }

  db.confirmations.put((manual_id, thread_id, sentence_id, user.id), version)
}

// An old screen can't undo the confirmation of a newer answer.
export mutation undo(user: User, edit db: State, manual_id: Text, seen: Seen<Target>) {
  _ = access.translate(db, user, manual_id)
  Target { thread_id, sentence_id, .. } = seen.value
  version = db.confirmations.get((manual_id, thread_id, sentence_id, user.id)) else return
  seen.check_unchanged(Target(thread_id, sentence_id, version))
  db.confirmations.remove((manual_id, thread_id, sentence_id, user.id))
}
