// A manager's word that a thread doesn't fit one of the sentences that it has spread to.
import calls { Seen }
import server/backend { Staff }
import ./access { Pass }
import ./sentences { Line }
import ./source
import ./standing { Standing }
import ./state { State, Thread }

// What was on a manager's screen when they chose. It leaves out the answer and the sentence's
// number, since the choice outlasts those.
pub data Spot { thread_id: Text, sentence_id: Text, revision: Int }

export mutation take_off(staff: Staff, edit db: State, manual_id: Text, seen: Seen<Spot>) {
  (pass, thread_id) = (access.manage(db, staff, manual_id), seen.value.thread_id)
  var thread = pass.thread(db, thread_id)
  line = unchanged_line(db, pass, seen)
  if line.id == thread.question.sentence_id {
    fail calls.invalid("A thread can't be taken off the sentence where it was asked.")
  }

  if thread.is_taken_off(line.id, line.revision) { return }
  if not source.shows_on(thread, line, pass.manual.limit) {
    fail calls.invalid("That question no longer applies to this sentence.")
  }

  // A release that cuts words differently can bring a card to someone who has signed off. They show
  // as lapsed then, and taking it away mustn't bring their sign-off back.
  if is_left_for_a_signer(db, manual_id, thread_id, thread, line) { db.begin_edition(manual_id) }

  thread.taken_off[line.id] = line.revision
  db.put_thread(manual_id, thread_id, thread)
}

export mutation put_back(staff: Staff, edit db: State, manual_id: Text, seen: Seen<Spot>) {
  (pass, thread_id) = (access.manage(db, staff, manual_id), seen.value.thread_id)
  var thread = pass.thread(db, thread_id)
  line = unchanged_line(db, pass, seen)
  if not thread.is_taken_off(line.id, line.revision) { return }

  _ = thread.taken_off.swap_remove(line.id)
  db.put_thread(manual_id, thread_id, thread)

  // Nobody stays signed off with a card to apply, or is signed off again just because it has gone.
  if source.shows_on(thread, line, pass.manual.limit)
      and is_left_for_a_signer(db, manual_id, thread_id, thread, line) {
    db.begin_edition(manual_id)
  }
}

// Whether anyone whose sign-off stands has yet to apply the thread's answer to this sentence.
fn is_left_for_a_signer(
  db: State,
  manual_id: Str,
  thread_id: Str,
  thread: Thread,
  line: Line,
) -> Bool {
  db.sign_offs.keys_in(:under(manual_id)).any(key => {
    confirmed = db.confirmations.get((manual_id, thread_id, line.id, key.1))
    db.is_signed_off(manual_id, key.1)
      and Standing(thread, line.revision, confirmed).needs_applying()
  })
}

fn unchanged_line(db: State, pass: Pass, seen: Seen<Spot>) -> Line {
  line = sentences.line_with_id(db, pass, seen.value.sentence_id)
  seen.check_unchanged(
    Spot { ..seen.value, revision: line.revision },
    "This sentence has been reworded since you saw it. Read it again.",
  )
  line
}
