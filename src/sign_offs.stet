// A translator's word that they've finished a manual.
import calls { Seen }
import server/backend { Tx, User }
import server/private_rows { Private }
import ./access { Pass }
import ./cards { Cards }
import ./changes
import ./rechecks { Recheck }
import ./state { ConfirmationKey, SignOff, State }
import ./status { Status }

// What was on a translator's screen when they signed off.
pub data Basis {
  edition: Int,
  language: Text?,  // This is none for a manager who isn't on the team.

  // The sentences under "Check these again", by thread id. Their numbers last as long as the
  // edition, and keep a long list small enough to send.
  rechecks: Map<Text, Set<Int>> = Map(),
}

pub fn Basis.new(pass: Pass, shown: [Recheck]) -> Basis {
  claim (result.edition, result.language) == (pass.manual.edition, pass.language)
  claim result.lists_just(shown)

  var basis = Basis { edition: pass.manual.edition, language: pass.language }
  for it in shown {
    basis.rechecks.get_or_insert(it.thread_id, Set()).add(it.line.number)
  }

  basis
}

fn Basis.lists(self, thread_id: Str, number: Int) -> Bool {
  @rechecks.get(thread_id) is some(numbers) and numbers.has(number)
}

pub spec fn Basis.lists_just(self, shown: [Recheck]) -> Bool {
  every thread_id: Text {
    every number: Int {
      @lists(thread_id, number)
        == shown.any(it => (it.thread_id, it.line.number) == (thread_id, number))
    }
  }
}

// Whether the screen showed all that this translator has to check again.
spec fn Basis.lists_all(self, db: State, manual_id: Str, user_id: Str) -> Bool {
  every thread_id: Text {
    every sentence_id: Text {
      if cards.is_to_check(db, manual_id, user_id, thread_id, sentence_id) {
        db.manuals.row(manual_id)?.outline.find(sentence_id) is some(position)
          and @lists(thread_id, position + 1)
      }
    }
  }
}

export mutation sign(user: User, edit db: State, edit tx: Tx, manual_id: Text, seen: Seen<Basis>) {
  spec key = (manual_id, user.id)

  // A sign-off is refused from an old screen or with a card left, and otherwise it never is.
  claim succeeds
    == ((old db).team.row(key) is some(language)
      and seen.value.language == language
      and (old db).manuals.row(manual_id)?.edition == seen.value.edition
      and seen.value.lists_all(old db, manual_id, user.id)
      and cards.has_none_left(old db, manual_id, user.id))

  // Nobody is put down as having signed for anything but what they saw.
  claim if succeeds {
    db.sign_offs.row(key) is some(signed)
      and signed.edition == seen.value.edition
      and not signed.is_withdrawn
  }

  claim db.sign_offs.differs_only_at((old db).sign_offs, key)

  // It ends just the confirmations that they had to check again.
  claim every it: ConfirmationKey {
    is_ended = succeeds and cards.is_theirs_to_check(old db, manual_id, [user.id], it)
    db.confirmations.row(it) == if is_ended { none } else { (old db).confirmations.row(it) }
  }

  pass = access.translate(db, user, manual_id, "sign it off")
  check_screen(pass, seen)
  all = Cards(db, pass)
  tally = all.tally(db, user.id)
  if tally.left > 0 {
    fail calls.invalid("You still have {tally.left.with_noun("card", "cards")} to apply.")
  }

  // Signing ends these, so the screen has to have shown them all.
  to_check = all.to_check(db, [user.id])
  were_all_shown = to_check.all(((_, thread_id, sentence_id, _)) => {
    all.line(db, sentence_id) is some(line) and seen.value.lists(thread_id, line.number)
  })

  if not were_all_shown {
    fail calls.invalid("You have more to check again than you saw. Look at that first.")
  }

  // Signing again keeps the first time.
  if Status(db, manual_id, user.id, tally, to_check) is :signed_off { return }
  db.end_confirmations(to_check)

  // This saves what was seen, so that `State.rules` would refuse an old screen too.
  db.sign_offs.put((manual_id, user.id), SignOff { edition: seen.value.edition, at: tx.now })
  db.signed_wordings.put((manual_id, user.id), Private(manual_id, changes.wordings(all.lines)))
}

// An old screen can't withdraw the sign-off of a later edition, or in another language.
export mutation withdraw(user: User, edit db: State, manual_id: Text, seen: Seen<Basis>) {
  claim if succeeds { not db.has_signature(manual_id, user.id) }
  claim db.sign_offs.differs_only_at((old db).sign_offs, (manual_id, user.id))

  pass = access.translate(db, user, manual_id, "sign it off")
  if not db.has_signature(manual_id, user.id) { return }
  check_screen(pass, seen)
  db.withdraw_signature(manual_id, user.id)
}

// The list to check again may have shrunk since, which does no harm.
fn check_screen(pass: Pass, seen: Seen<Basis>) {
  pass.check_language(seen.value.language)
  Seen.of(seen.value.edition).check_unchanged(
    pass.manual.edition,
    "The manual has changed since you saw this. Look at what's changed first.",
  )
}
