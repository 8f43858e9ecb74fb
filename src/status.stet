// Whether a translator is signed off. Two ideas go into that:
// - They *have a signature* if they signed the manual's current edition, and haven't withdrawn
//   that. It takes only a lookup, so the store's rules and the notices of a lapse go by it.
// - They're *signed off* if they also have nothing to apply or to check again. That takes comparing
//   the whole manual. The Team tab and "Ready to deliver" go by it.
//
// No call leaves a signature with work to do, so the two differ only on data from an earlier
// release, which may have cut words differently, or taken a thread off without lapsing anyone. Such
// a signer is lapsed on the Team tab, with no notice elsewhere. Only signing again may bring them
// back, so any other change that could clear their work also ends their signature (lapsing.stet).
import ./cards { Tally }
import ./state { ConfirmationKey, State }

pub type Status = working | lapsed | signed_off

pub spec fn is_signed_off(db: State, manual_id: Str, user_id: Str) -> Bool {
  db.sign_offs.row((manual_id, user_id)) is some(signed)
    and db.manuals.row(manual_id)?.edition == signed.edition
    and not signed.is_withdrawn
    and cards.has_none_left(db, manual_id, user_id)
    and cards.has_none_to_check(db, manual_id, user_id)
}

pub fn Status.new(
  db: State,
  manual_id: Str,
  user_id: Str,
  tally: Tally,
  to_check: [ConfirmationKey],
) -> Status {
  proved require (tally.left == 0) == cards.has_none_left(db, manual_id, user_id)
  proved require is_enough_for(to_check, db, manual_id, user_id)
  claim (result is :signed_off) == is_signed_off(db, manual_id, user_id)
  claim (result is :working) == (db.sign_offs.row((manual_id, user_id)) is none)

  if db.has_lapsed_signature(manual_id, user_id) { return :lapsed }
  if not db.has_signature(manual_id, user_id) { return :working }
  if tally.left == 0 and cards.has_none_of(to_check, user_id) { :signed_off } else { :lapsed }
}

// Whether the keys tell if this translator has anything to check again, which only matters if they
// have a signature. One list can then serve a whole team.
pub spec fn is_enough_for(
  keys: [ConfirmationKey],
  db: State,
  manual_id: Str,
  user_id: Str,
) -> Bool {
  not db.has_signature(manual_id, user_id)
    or cards.has_none_of(keys, user_id) == cards.has_none_to_check(db, manual_id, user_id)
}
