// The rules about signatures, and the wordings that were signed.
import server/saved_state { Tx }
import ../state { SignOff, State }

// A manager removes a sign-off only along with its translator.
pub fn only_for_oneself(before: State, after: State, edit tx: Tx) {
  holds = after.sign_offs.all_changes(before.sign_offs, (key, _, now) => {
    (_, user_id) = key
    if now is none {
      not after.team.has(key)
    } else {
      user_id == tx.user_id and after.team.has(key)
    }
  })

  kept = tx.keeps_rule("a translator signs off only for themselves", holds)
  proved require kept
}

// A row is either signed afresh, or withdrawn.
pub fn only_what_is_current(before: State, after: State, edit tx: Tx) {
  holds = after.sign_offs.all_changes(before.sign_offs, ((manual_id, _), was, now) => {
    signed = now else return true
    (after.manuals.get(manual_id)?.edition == signed.edition and signed.at == tx.now)
      or (was is some(earlier) and signed == SignOff { ..earlier, is_withdrawn: true })
  })

  kept = tx.keeps_rule("only the current edition is signed off", holds)
  proved require kept
}

// A sign-off is for the language that its translator has in `team`.
pub fn languages_stand(before: State, after: State, edit tx: Tx) {
  holds = after.team.all_changes(before.team, (key, was, now) => {
    was is none or was == now or not after.sign_offs.has(key)
  })

  kept = tx.keeps_rule("a sign-off never passes to another language", holds)
  proved require kept
}

pub fn signed_wordings_stay(before: State, after: State, edit tx: Tx) {
  by_signer = after.signed_wordings.all_changes(before.signed_wordings, (key, _, now) => {
    (manual_id, user_id) = key
    if now is none {
      not after.team.has(key)
    } else {
      user_id == tx.user_id and now?.owner == manual_id and after.has_signature(manual_id, user_id)
    }
  })

  none_left = after.team.all_changes(before.team, (key, _, now) => {
    now is not none or not after.signed_wordings.has(key)
  })

  holds = by_signer and none_left
  kept = tx.keeps_rule("what was signed stays until its translator signs again or leaves", holds)
  proved require kept
}

// Signing itself ends the confirmations that were to be checked again.
pub fn undoing_lapses(before: State, after: State, edit tx: Tx) {
  holds = after.confirmations.all_changes(before.confirmations, (key, was, now) => {
    (manual_id, _, _, user_id) = key
    was == now
      or (now is none and after.sign_offs.get((manual_id, user_id))?.at == tx.now)
      or not after.has_place_for(key)
      or not after.has_signature(manual_id, user_id)
  })

  kept = tx.keeps_rule("a sign-off lapses when its confirmations change", holds)
  proved require kept
}
