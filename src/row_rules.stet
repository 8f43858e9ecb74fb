// The parts of `State.rules` that look inside private rows. `was` is none for a row that's being
// added, and `now` for one that's being removed.
import server/private_rows { Private }
import ./state { Manual, Post, Sentence, SignOff, Thread, Version }

// A higher revision is what reopens the answers on a sentence.
pub fn revision_follows_text(was: Private<Sentence>?, now: Private<Sentence>?) -> Bool {
  earlier = inside(was) else return true
  sentence = inside(now) else return true
  if sentence.text == earlier.text {
    sentence.revision == earlier.revision
  } else {
    sentence.revision > earlier.revision
  }
}

pub fn question_stands(was: Private<Thread>?, now: Private<Thread>?, user_id: Str) -> Bool {
  thread = inside(now) else return true
  match inside(was) {
    some(earlier) => thread.question == earlier.question
    none => thread.question.post.author_id == user_id
  }
}

// So an answer can only change by there being one more, which is what reopens it.
pub fn answers_stand(
  was: Private<Thread>?,
  now: Private<Thread>?,
  user_id: Str,
  is_manager: Bool,
) -> Bool {
  thread = inside(now) else return true
  earlier = inside(was) else return thread.answers.is_empty()
  thread.answers == earlier.answers
    or (is_manager and adds_own_answer(earlier.answers, thread.answers, user_id))
}

pub fn take_offs_stand(was: Private<Thread>?, now: Private<Thread>?, is_manager: Bool) -> Bool {
  thread = inside(now) else return true
  earlier = inside(was) else return thread.taken_off.is_empty()
  asked_on = thread.question.sentence_id
  (is_manager or thread.taken_off == earlier.taken_off)
    and (not thread.taken_off.has(asked_on) or earlier.taken_off.has(asked_on))
}

// An edition never comes back, even if what changed is put back.
pub fn edition_follows(was: Manual?, now: Manual?) -> Bool {
  earlier = was else return true
  manual = now else return true
  manual.edition > earlier.edition
    or (manual.edition == earlier.edition
      and manual.limit == earlier.limit
      and manual.outline == earlier.outline)
}

pub fn has_same_answers(was: Private<Thread>?, now: Private<Thread>?) -> Bool {
  (inside(was)?.answers.size else 0) == (inside(now)?.answers.size else 0)
}

pub fn is_signed_now_or_withdrawn(
  was: SignOff?,
  now: SignOff?,
  manual: Manual?,
  time: Moment,
) -> Bool {
  signed = now else return true
  (manual?.edition == signed.edition and signed.at == time)
    or (was is some(earlier) and signed == SignOff { ..earlier, is_withdrawn: true })
}

pub fn is_current(
  version: Version,
  thread: Private<Thread>?,
  sentence: Private<Sentence>?,
) -> Bool {
  answered = inside(thread) else return false
  0 < version.answer
    and version.answer == answered.answers.size
    and inside(sentence)?.revision == version.sentence
}

// The same words again would reopen the answer for nothing.
fn adds_own_answer(was: [Post], now: [Post], user_id: Str) -> Bool {
  now.size == was.size + 1
    and now[..was.size] == was
    and now[was.size].author_id == user_id
    and was.last()?.text != now[was.size].text
}

fn inside<T: Copy>(row: Private<T>?) -> T? {
  stored = try row
  copy try stored.read(private_rows.read_as(stored.owner))
}
