// The rules about a thread's question, its answers, and where it's taken off.
import server/saved_state { Tx }
import ../state { is_by_manager, Post, State }
import ./private_row { inside }

pub fn only_the_team_writes(before: State, after: State, edit tx: Tx) {
  holds = after.threads.all_changes(before.threads, ((manual_id, _), _, _) => {
    is_by_manager(tx) or after.team.has((manual_id, tx.user_id))
  })

  kept = tx.keeps_rule("only its team and the managers write in a manual", holds)
  proved require kept
}

// Otherwise its answers would go with it, and one that's put back would count them from 1 again.
pub fn threads_stay(before: State, after: State, edit tx: Tx) {
  holds = after.threads.all_changes(before.threads, (_, _, now) => now is not none)
  kept = tx.keeps_rule("a thread is never removed", holds)
  proved require kept
}

pub fn questions_stand(before: State, after: State, edit tx: Tx) {
  holds = after.threads.all_changes(before.threads, (_, was, now) => {
    thread = inside(now) else return true
    match inside(was) {
      some(earlier) => thread.question == earlier.question
      none => thread.question.post.author_id == tx.user_id
    }
  })

  kept = tx.keeps_rule("a question is its asker's own, and is never reworded", holds)
  proved require kept
}

// So an answer can only change by there being one more, which is what reopens it.
pub fn answers_stand(before: State, after: State, edit tx: Tx) {
  holds = after.threads.all_changes(before.threads, (_, was, now) => {
    thread = inside(now) else return true
    earlier = inside(was) else return thread.answers.is_empty()
    thread.answers == earlier.answers
      or (is_by_manager(tx) and adds_own_answer(earlier.answers, thread.answers, tx.user_id))
  })

  kept = tx.keeps_rule("only a manager answers, and no answer is lost", holds)
  proved require kept
}

// The same words again would reopen the answer for nothing.
fn adds_own_answer(was: [Post], now: [Post], user_id: Str) -> Bool {
  now.size == was.size + 1
    and now[..was.size] == was
    and now[was.size].author_id == user_id
    and was.last()?.text != now[was.size].text
}

pub fn only_managers_take_off(before: State, after: State, edit tx: Tx) {
  holds = after.threads.all_changes(before.threads, (_, was, now) => {
    thread = inside(now) else return true
    earlier = inside(was) else return thread.taken_off.is_empty()
    asked_on = thread.question.sentence_id
    (is_by_manager(tx) or thread.taken_off == earlier.taken_off)
      and (not thread.taken_off.has(asked_on) or earlier.taken_off.has(asked_on))
  })

  kept = tx.keeps_rule(
    "only a manager takes a thread off or puts it back, and never where it was asked",
    holds,
  )
  proved require kept
}
