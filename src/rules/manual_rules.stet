// The rules about a manual and its sentences.
import server/saved_state { Tx }
import ../state { max_sentences, max_threads, State }
import ./private_row { inside }

// A higher revision is what reopens the answers on a sentence.
pub fn revisions_follow_text(before: State, after: State, edit tx: Tx) {
  holds = after.sentences.all_changes(before.sentences, (_, was, now) => {
    earlier = inside(was) else return true
    sentence = inside(now) else return true
    if sentence.text == earlier.text {
      sentence.revision == earlier.revision
    } else {
      sentence.revision > earlier.revision
    }
  })

  kept = tx.keeps_rule("a sentence's revision goes up just when its text changes", holds)
  proved require kept
}

// An edition never comes back, even if what changed is put back.
pub fn changes_begin_editions(before: State, after: State, edit tx: Tx) {
  for_manuals = after.manuals.all_changes(before.manuals, (_, was, now) => {
    earlier = was else return true
    manual = now else return true
    manual.edition > earlier.edition
      or (manual.edition == earlier.edition
        and manual.limit == earlier.limit
        and manual.outline == earlier.outline)
  })

  for_sentences = after.sentences.all_changes(before.sentences, ((manual_id, _), was, now) => {
    was == now or after.has_later_edition(before, manual_id)
  })

  for_answers = after.threads.all_changes(before.threads, ((manual_id, _), was, now) => {
    (inside(was)?.answers.size else 0) == (inside(now)?.answers.size else 0)
      or after.has_later_edition(before, manual_id)
  })

  holds = for_manuals and for_sentences and for_answers
  kept = tx.keeps_rule("a change to a sentence, an answer or the limit begins an edition", holds)
  proved require kept
}

pub fn caps_hold(before: State, after: State, edit tx: Tx) {
  few_sentences = after.manuals.all_changes(before.manuals, (_, was, now) => {
    (now?.outline.size else 0) <= max(max_sentences, was?.outline.size else 0)
  })

  few_threads = after.threads.all_changes(before.threads, ((manual_id, _), was, _) => {
    was is not none or after.threads.count_under(manual_id) <= max_threads
  })

  kept = tx.keeps_rule("a manual never outgrows its caps", few_sentences and few_threads)
  proved require kept
}
