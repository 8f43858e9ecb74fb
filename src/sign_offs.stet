// A translator's word that they've finished a manual.
import calls { Seen }
import server/backend { Tx, User }
import server/private_rows { Private }
import ./access { Pass }
import ./cards { Cards }
import ./changes
import ./state { SignOff, State }

// What was on a translator's screen when they signed off.
pub data Basis {
  edition: Int,
  language: Text?,  // This is none for a manager who isn't on the team.
}

pub fn Basis.new(pass: Pass) -> Basis {
  Basis { edition: pass.manual.edition, language: pass.language }
}

export mutation sign(user: User, edit db: State, edit tx: Tx, manual_id: Text, seen: Seen<Basis>) {
  spec key = (manual_id, user.id)

  // A sign-off is refused from an old screen or with a card left, and otherwise it never is.
  claim succeeds
    == ((old db).team.row(key) is some(language)
      and seen.value.language == language
      and (old db).manuals.row(manual_id)?.edition == seen.value.edition
      and cards.has_none_left(old db, manual_id, user.id))

  // Nobody is put down as having signed for anything but what they saw.
  claim if succeeds {
    db.sign_offs.row(key) is some(signed)
      and signed.edition == seen.value.edition
      and not signed.is_withdrawn
  }

  claim db.sign_offs.differs_only_at((old db).sign_offs, key)

  pass = access.translate(db, user, manual_id, "sign it off")
  check_screen(pass, seen)
  all = Cards(db, pass)
  left = all.tally(db, user.id).left
  if left > 0 {
    fail calls.invalid("You still have {left.with_noun("card", "cards")} to apply.")
  }

  if db.is_signed_off(manual_id, user.id) { return }

  // This saves what was seen, so that `State.rules` would refuse an old screen too.
  db.sign_offs.put((manual_id, user.id), SignOff { edition: seen.value.edition, at: tx.now })
  db.signed_wordings.put((manual_id, user.id), Private(manual_id, changes.wordings(all.lines)))
}

// An old screen can't withdraw the sign-off of a later edition, or in another language.
export mutation withdraw(user: User, edit db: State, manual_id: Text, seen: Seen<Basis>) {
  claim if succeeds { not db.is_signed_off(manual_id, user.id) }
  claim db.sign_offs.differs_only_at((old db).sign_offs, (manual_id, user.id))

  pass = access.translate(db, user, manual_id, "sign it off")
  if not db.is_signed_off(manual_id, user.id) { return }
  check_screen(pass, seen)
  db.withdraw_sign_off(manual_id, user.id)
}

fn check_screen(pass: Pass, seen: Seen<Basis>) {
  language = pass.language else panic("only a translator signs off")
  message: Text = if seen.value.language == language {
    "The manual has changed since you saw this. Look at what's changed first."
  } else {
    "Your language has changed to {language} since you saw this. Read it again."
  }

  seen.check_unchanged(Basis(pass), message)
}
