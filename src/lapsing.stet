// A signature stands until its manual has another edition, or its translator takes it back. Its row
// stays after that, which is how a lapsed translator is told from one who has never signed.
// status.stet says how having a signature differs from being signed off.
part of state

pub fn State.has_signature(self, manual_id: Str, user_id: Str) -> Bool {
  @sign_offs.get((manual_id, user_id)) is some(signed)
    and not signed.is_withdrawn
    and @manuals.get(manual_id)?.edition == signed.edition
}

pub fn State.has_lapsed_signature(self, manual_id: Str, user_id: Str) -> Bool {
  @sign_offs.has((manual_id, user_id)) and not @has_signature(manual_id, user_id)
}

// This lapses every signature in the manual.
pub fn State.begin_edition(edit self, manual_id: Str) {
  manual = @manuals.get(manual_id) else panic("the caller has opened the manual")
  @manuals.put(manual_id, Manual { ..manual, edition: manual.edition + 1 })
}

// Call this when the thread comes onto a sentence, or off one. If it's answered, that changes what
// everyone has to apply.
pub fn State.lapse_any_signers(edit self, manual_id: Str, moved: Thread) {
  if not moved.answers.is_empty() and @has_any_signature(manual_id) { @begin_edition(manual_id) }
}

fn State.has_any_signature(self, manual_id: Str) -> Bool {
  claim result == any user_id: Text { @has_signature(manual_id, user_id) }

  @sign_offs.keys_in(:under(manual_id)).any(((_, user_id)) => @has_signature(manual_id, user_id))
}

pub fn State.withdraw_signature(edit self, manual_id: Str, user_id: Str) {
  signed = @sign_offs.get((manual_id, user_id)) else return
  @sign_offs.put((manual_id, user_id), SignOff { ..signed, is_withdrawn: true })
}

// Saves a translator's confirmation, or removes it for none. Any change withdraws their signature.
pub fn State.set_confirmation(edit self, key: ConfirmationKey, version: Version?) {
  (manual_id, _, _, user_id) = key
  if @confirmations.get(key) != version { @withdraw_signature(manual_id, user_id) }
  match version {
    some(confirmed) => @confirmations.put(key, confirmed)
    none => @confirmations.remove(key)
  }
}

// This is for signing, so it leaves the signature alone.
pub fn State.end_confirmations(edit self, keys: [ConfirmationKey]) {
  claim identical(self, State { ..old self, confirmations: @confirmations })
  claim every key: ConfirmationKey {
    @confirmations.row(key) == if keys.has(key) { none } else { (old self).confirmations.row(key) }
  }

  for done, ended in keys {
    invariant every key: ConfirmationKey {
      @confirmations.row(key)
        == if keys[..done].has(key) { none } else { (old self).confirmations.row(key) }
    }

    @confirmations.remove(ended)
  }
}

pub fn State.has_later_edition(self, earlier: State, manual_id: Str) -> Bool {
  (@manuals.get(manual_id)?.edition else 0) > (earlier.manuals.get(manual_id)?.edition else 0)
}

// Nobody's signature is taken for a manual that they never saw. The rules only let an edition go
// up, so this covers any run of changes, even one that puts everything back.
pub proof fn a_change_lapses_for_good(signed: State, later: State, manual_id: Str, user_id: Str) {
  claim if signed.has_signature(manual_id, user_id)
      and later.has_later_edition(signed, manual_id)
      and later.sign_offs.row((manual_id, user_id)) == signed.sign_offs.row((manual_id, user_id)) {
    later.has_lapsed_signature(manual_id, user_id)
  }
}
