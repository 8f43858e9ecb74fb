// A manager's word that a thread doesn't fit one of the sentences that it has spread to.
import calls { Seen }
import server/backend { Staff, User }
import ./access { Pass }
import ./cards
import ./sentences { Line }
import ./source
import ./state { State }

// What was on a manager's screen when they chose. It leaves out the answer and the sentence's
// number, since the choice outlasts those.
pub data Spot { thread_id: Text, sentence_id: Text, revision: Int }

export mutation take_off(staff: Staff, edit db: State, manual_id: Text, seen: Seen<Spot>) {
  spec spot = seen.value
  claim succeeds
    == (may_choose(old db, staff, manual_id, spot)
      and access.saved_thread(old db, manual_id, spot.thread_id)?.question.sentence_id
        != spot.sentence_id
      and (source.is_on(old db, manual_id, spot.thread_id, spot.sentence_id)
        or source.is_off(old db, manual_id, spot.thread_id, spot.sentence_id)))
  claim if succeeds {
    source.is_off(db, manual_id, spot.thread_id, spot.sentence_id)
      and not source.is_on(db, manual_id, spot.thread_id, spot.sentence_id)
  }

  claim leaves_the_rest(old db, db, manual_id, spot)
  claim sign_offs_follow(old db, db, manual_id, spot)

  (pass, thread_id) = (access.manage(db, staff, manual_id), seen.value.thread_id)
  var thread = pass.thread(db, thread_id)
  line = unchanged_line(db, pass, seen)
  if line.id == thread.question.sentence_id {
    fail calls.invalid("A thread can't be taken off the sentence where it was asked.")
  }

  if thread.is_taken_off(line.id, line.revision) { return }
  if not source.shows_on(thread, line, pass.manual.limit) {
    fail calls.invalid("That question no longer applies to this sentence.")
  }

  // Whoever applied it here has to check it again, so no earlier screen may sign.
  is_confirmed = not db.confirmations.keys_in(:under((manual_id, thread_id, line.id))).is_empty()
  if is_confirmed { db.begin_edition(manual_id) } else { db.lapse_any_signers(manual_id, thread) }

  thread.taken_off[line.id] = line.revision
  db.put_thread(manual_id, thread_id, thread)
}

export mutation put_back(staff: Staff, edit db: State, manual_id: Text, seen: Seen<Spot>) {
  spec spot = seen.value
  claim succeeds == may_choose(old db, staff, manual_id, spot)
  claim if succeeds {
    not source.is_off(db, manual_id, spot.thread_id, spot.sentence_id)
  }

  claim leaves_the_rest(old db, db, manual_id, spot)
  claim sign_offs_follow(old db, db, manual_id, spot)

  (pass, thread_id) = (access.manage(db, staff, manual_id), seen.value.thread_id)
  var thread = pass.thread(db, thread_id)
  line = unchanged_line(db, pass, seen)
  if not thread.is_taken_off(line.id, line.revision) { return }

  _ = thread.taken_off.swap_remove(line.id)
  db.put_thread(manual_id, thread_id, thread)
  if source.shows_on(thread, line, pass.manual.limit) { db.lapse_any_signers(manual_id, thread) }
}

fn unchanged_line(db: State, pass: Pass, seen: Seen<Spot>) -> Line {
  spec spot = seen.value
  claim succeeds
    == (pass.manual.outline.has(spot.sentence_id)
      and access.saved_sentence(db, pass.manual_id, spot.sentence_id)?.revision == spot.revision)
  claim if succeeds {
    (result.id, result.revision) == (spot.sentence_id, spot.revision)
      and access.saved_sentence(db, pass.manual_id, result.id)?.text == result.text
  }

  line = sentences.line_with_id(db, pass, seen.value.sentence_id)
  seen.check_unchanged(
    Spot { ..seen.value, revision: line.revision },
    "This sentence has been reworded since you saw it. Read it again.",
  )
  line
}

// ## For the claims

// Whether the manager's screen had a thread of this manual, and the sentence as it reads now.
spec fn may_choose(db: State, staff: Staff, manual_id: Str, spot: Spot) -> Bool {
  access.may_open(db, User.of_staff(staff), manual_id)
    and db.manuals.row(manual_id) is some(manual)
    and manual.outline.has(spot.sentence_id)
    and access.saved_thread(db, manual_id, spot.thread_id) is not none
    and access.saved_sentence(db, manual_id, spot.sentence_id)?.revision == spot.revision
}

// No other thread or sentence gains or loses a card, and nobody loses a confirmation.
spec fn leaves_the_rest(before: State, after: State, manual_id: Str, spot: Spot) -> Bool {
  identical(after, State { ..before, manuals: after.manuals, threads: after.threads })
    and every thread_id: Text {
      every id: Text {
        (thread_id, id) == (spot.thread_id, spot.sentence_id)
          or (source.is_on(after, manual_id, thread_id, id)
              == source.is_on(before, manual_id, thread_id, id)
            and source.is_off(after, manual_id, thread_id, id)
              == source.is_off(before, manual_id, thread_id, id))
      }
    }
}

// A new edition lapses everyone for good, and stops an earlier screen from signing. One begins if
// someone gets a confirmation to check again, or a signer gains or loses a due card. Otherwise
// every sign-off stands.
spec fn sign_offs_follow(before: State, after: State, manual_id: Str, spot: Spot) -> Bool {
  (thread_id, sentence_id) = (spot.thread_id, spot.sentence_id)
  has_more_to_check = any id: Text {
    cards.is_to_check(after, manual_id, id, thread_id, sentence_id)
      and not cards.is_to_check(before, manual_id, id, thread_id, sentence_id)
  }

  has_changed_for_a_signer = (any id: Text { before.has_signature(manual_id, id) })
    and access.saved_thread(before, manual_id, thread_id)?.answers.size != 0
    and source.is_on(before, manual_id, thread_id, sentence_id)
      != source.is_on(after, manual_id, thread_id, sentence_id)
  if has_more_to_check or has_changed_for_a_signer {
    after.has_later_edition(before, manual_id)
  } else {
    after.manuals.row(manual_id) == before.manuals.row(manual_id)
  }
}
