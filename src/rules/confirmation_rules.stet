// The rules about who confirms what.
import server/saved_state { Tx }
import ../state { is_by_manager, State }
import ./private_row { inside }

// A manager removes a confirmation only along with its sentence or its translator.
pub fn only_for_oneself(before: State, after: State, edit tx: Tx) {
  holds = after.confirmations.all_changes(before.confirmations, (key, _, now) => {
    (manual_id, _, _, user_id) = key
    (user_id == tx.user_id and after.team.has((manual_id, tx.user_id)))
      or (is_by_manager(tx) and now is none and not after.has_place_for(key))
  })

  kept = tx.keeps_rule("a translator confirms only for themselves", holds)
  proved require kept
}

pub fn only_what_is_current(before: State, after: State, edit tx: Tx) {
  holds = after.confirmations.all_changes(before.confirmations, (key, _, now) => {
    (manual_id, thread_id, sentence_id, _) = key
    version = now else return true
    thread = inside(after.threads.get((manual_id, thread_id))) else return false
    0 < version.answer
      and version.answer == thread.answers.size
      and inside(after.sentences.get((manual_id, sentence_id)))?.revision == version.sentence
  })

  kept = tx.keeps_rule("only the current answer and sentence are confirmed", holds)
  proved require kept
}

// A confirmation is for the language that its translator has in `team`.
pub fn languages_stand(before: State, after: State, edit tx: Tx) {
  holds = after.team.all_changes(before.team, ((manual_id, user_id), was, now) => {
    was is none
      or now is none
      or was == now
      or after.confirmations.keys_in(:under(manual_id))
        .all(((_, _, _, confirmer_id)) => confirmer_id != user_id)
  })

  kept = tx.keeps_rule("a confirmation never passes to another language", holds)
  proved require kept
}
