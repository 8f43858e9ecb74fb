// A translator's word that they've applied an answer to a sentence.
import calls { Seen }
import server/backend { User }
import ./access { Pass }
import ./sentences
import ./source
import ./state { State, Version }

// What was on a translator's screen when they confirmed.
pub data Target {
  thread_id: Text,
  sentence_id: Text,
  answer: Size,
  revision: Int,
  language: Text?,  // This is none for a manager who isn't on the team.
}

pub fn Target.new(pass: Pass, thread_id: Str, sentence_id: Str, version: Version) -> Target {
  Version { answer, sentence: revision } = version
  Target { thread_id, sentence_id, answer, revision, language: pass.language }
}

fn Target.version(self) -> Version { Version { answer: @answer, sentence: @revision } }

export mutation confirm(user: User, edit db: State, manual_id: Text, seen: Seen<Target>) {
  spec shown = seen.value
  spec key = (manual_id, shown.thread_id, shown.sentence_id, user.id)

  // A confirmation from an old screen is refused, and a translator's from a current one never is.
  claim succeeds
    == ((old db).team.row((manual_id, user.id)) is some(language)
      and shown.language == language
      and source.is_on(old db, manual_id, shown.thread_id, shown.sentence_id)
      and shown.answer > 0
      and access.saved_thread(old db, manual_id, shown.thread_id)?.answers.size == shown.answer
      and access.saved_sentence(old db, manual_id, shown.sentence_id)?.revision == shown.revision)

  // Nobody is put down as having applied anything but what they saw.
  claim if succeeds {
    db.confirmations.row(key) == Version { answer: shown.answer, sentence: shown.revision }
  }

  claim db.confirmations.differs_only_at((old db).confirmations, key)

  pass = access.translate(db, user, manual_id, "confirm its answers")
  pass.check_language(seen.value.language)
  Target { thread_id, sentence_id, .. } = seen.value
  (thread, sentence) = (pass.thread(db, thread_id), pass.sentence(db, sentence_id))
  version = Version { answer: thread.answers.size, sentence: sentence.revision }
  if version.answer == 0 {
    fail calls.invalid("That question hasn't been answered yet.")
  }

  changed = if version.answer == seen.value.answer { "sentence" } else { "answer" }
  message: Text = "The {changed} has changed since you saw it. Read it again before you confirm."
  seen.check_unchanged(Target(pass, thread_id, sentence_id, version), message)

  if not source.shows_on(thread, sentences.line_with_id(db, pass, sentence_id), pass.manual.limit) {
    fail calls.invalid("That question no longer applies to this sentence.")
  }

  // This saves what was seen, so that `State.rules` would refuse an old screen too.
  db.set_confirmation((manual_id, thread_id, sentence_id, user.id), seen.value.version())
}

// An old screen can't undo the confirmation of a newer answer, or in another language.
export mutation undo(user: User, edit db: State, manual_id: Text, seen: Seen<Target>) {
  spec shown = seen.value
  spec key = (manual_id, shown.thread_id, shown.sentence_id, user.id)
  spec may_undo = (old db).confirmations.row(key) is none
    or ((old db).confirmations.row(key)
        == Version { answer: shown.answer, sentence: shown.revision }
      and (old db).team.row((manual_id, user.id)) == shown.language)
  claim succeeds
    == (may_undo and (old db).manuals.has(manual_id) and (old db).team.has((manual_id, user.id)))
  claim if succeeds { db.confirmations.row(key) is none }
  claim db.confirmations.differs_only_at((old db).confirmations, key)

  pass = access.translate(db, user, manual_id, "confirm its answers")
  Target { thread_id, sentence_id, .. } = seen.value
  version = db.confirmations.get((manual_id, thread_id, sentence_id, user.id)) else return
  pass.check_language(seen.value.language)
  seen.check_unchanged(Target(pass, thread_id, sentence_id, version))
  db.set_confirmation((manual_id, thread_id, sentence_id, user.id), none)
}
