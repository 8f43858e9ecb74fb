// A confirmation is a stray once its sentence has been deleted, or its translator has left the
// team.
part of state

pub fn State.has_place_for(self, key: ConfirmationKey) -> Bool {
  (manual_id, _, sentence_id, user_id) = key
  @sentences.has((manual_id, sentence_id)) and @team.has((manual_id, user_id))
}

pub spec fn State.is_tidy(self, manual_id: Str) -> Bool {
  every key: ConfirmationKey {
    (its_manual_id, _, _, _) = key
    if its_manual_id == manual_id and @confirmations.row(key) is not none { @has_place_for(key) }
  }
}

fn State.has_no_strays(self, manual_id: Str) -> Bool {
  claim result == @is_tidy(manual_id)

  @confirmations.keys_in(:under(manual_id)).all(key => @has_place_for(key))
}

// Call this after removing a sentence or a translator.
pub fn State.remove_stray_confirmations(edit self, manual_id: Str) {
  claim identical(self, State { ..old self, confirmations: @confirmations })
  claim @is_tidy(manual_id)
  claim @lacks_only_strays(old self)

  keys = @confirmations.keys_in(:under(manual_id))
  for done, key in keys {
    invariant @lacks_only_strays(old self)
    invariant every i in 0..done {
      @has_place_for(keys[i]) or @confirmations.row(keys[i]) is none
    }

    if not @has_place_for(key) { @confirmations.remove(key) }
  }
}

pub spec fn State.lacks_only_strays(self, earlier: State) -> Bool {
  every key: ConfirmationKey {
    @confirmations.row(key) == earlier.confirmations.row(key)
      or (@confirmations.row(key) is none and not @has_place_for(key))
  }
}
