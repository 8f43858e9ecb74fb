// Who may see and do what. Every query and mutation about a manual begins by getting a Pass here,
// and doesn't test the user itself. An export that takes `Staff` is only for managers.
import calls { Seen }
import server/backend { Staff, User }
import server/private_rows { Reader }
import ./roles { Role }
import ./state { Manual, Sentence, State, Thread, Wordings }

// Shows that someone may open a manual. Only this module can make one.
pub check Pass {
  pub readonly manual_id: Text,
  pub readonly manual: Manual,
  pub readonly user_id: Text,
  pub readonly is_manager: Bool,
  pub readonly language: Text?,  // This is none for a manager who isn't on the team.
  reader: Reader,
} where reader.owner == manual_id

pub spec fn may_open(db: State, user: User, manual_id: Str) -> Bool {
  db.manuals.has(manual_id)
    and (user.role >= Role.manager.rank() or db.team.has((manual_id, user.id)))
}

// Whether the pass was made from this data.
pub spec fn Pass.is_from(self, db: State) -> Bool {
  db.manuals.row(@manual_id) == @manual and db.team.row((@manual_id, @user_id)) == @language
}

pub fn open(db: State, user: User, manual_id: Str) -> Pass {
  claim succeeds == may_open(db, user, manual_id)
  claim if succeeds { result.reader.owner == manual_id }
  claim if succeeds {
    result.is_from(db) and (result.manual_id, result.user_id) == (manual_id, user.id)
  }

  // A stranger gets the same answer whether or not the manual exists.
  missing = calls.not_found("That manual has been deleted, or you aren't on its team.")
  manual = db.manuals.get(manual_id) else fail missing
  language = db.team.get((manual_id, user.id))
  is_manager = user.role >= Role.manager.rank()
  if language is none and not is_manager { fail missing }
  reader = private_rows.read_as(manual_id)
  Pass { manual_id, manual, user_id: user.id, is_manager, language, reader }
}

pub fn manage(db: State, staff: Staff, manual_id: Str) -> Pass {
  open(db, User.of_staff(staff), manual_id)
}

// `deed` ends the refusal.
pub fn translate(db: State, user: User, manual_id: Str, deed: Str) -> Pass {
  pass = open(db, user, manual_id)
  if pass.language is none {
    fail calls.forbidden("Only the translators on a manual's team {deed}.")
  }

  pass
}

// A pass for each manual that the user may open, newest first.
pub fn open_all(db: State, user: User) -> List<Pass> {
  db.manuals.all().reversed().keys().filter_map(id => some(open(db, user, id)) catch _ { none })
}

// Refuses a translator's screen that showed another language.
pub fn Pass.check_language(self, seen: Text?) {
  language = @language else panic("only a translator has a language")
  message: Text = "Your language has changed to {language} since you saw this. Read it again."
  Seen.of(seen).check_unchanged(@language, message)
}

pub fn Pass.sentence(self, db: State, id: Str) -> Sentence {
  stored =
    db.sentences.get((@manual_id, id)) else fail calls.not_found("That sentence has been deleted.")
  stored.read(@reader) else panic("a sentence belongs to its own manual")
}

pub fn Pass.thread(self, db: State, id: Str) -> Thread {
  stored =
    db.threads.get((@manual_id, id)) else fail calls.not_found("This manual has no such question.")
  stored.read(@reader) else panic("a thread belongs to its own manual")
}

// The manual's threads by id, oldest first.
pub fn Pass.threads(self, db: State) -> Map<Text, Thread> {
  claim every id: Text { identical(result.get(id), saved_thread(db, @manual_id, id)) }

  var found = Map<Text, Thread>()
  keys = db.threads.keys_in(:under(@manual_id))
  for done, key in keys {
    invariant every id, thread in found {
      identical(saved_thread(db, @manual_id, id), some(thread))
    }

    invariant every i in 0..done {
      identical(found.get(keys[i].1), saved_thread(db, @manual_id, keys[i].1))
    }

    stored = db.threads.get(key) else panic("the key came from this table")
    found[key.1] = stored.read(@reader) else panic("a thread belongs to its own manual")
  }

  found
}

// The sentences as they read when the pass's holder last signed off.
pub fn Pass.signed_wordings(self, db: State) -> Wordings? {
  stored = try db.signed_wordings.get((@manual_id, @user_id))
  stored.read(@reader) else panic("what was signed belongs to its own manual")
}

// ## For claims, which can look inside a row without a pass

pub spec fn saved_sentence(db: State, manual_id: Str, id: Str) -> Sentence? {
  (try db.sentences.row((manual_id, id))).read(private_rows.read_as(manual_id))
}

pub spec fn saved_thread(db: State, manual_id: Str, id: Str) -> Thread? {
  (try db.threads.row((manual_id, id))).read(private_rows.read_as(manual_id))
}
