// These tests break each rule on purpose. The mutations never do, so nothing else would notice if a
// rule were weakened or removed.

fn sample_state() -> State {
  var sample = State {}
  sample.manuals.insert("m", Manual { title: "Kettle", limit: 2 })
  sample.team.insert(("m", "ann"), "German")
  sample.team.insert(("m", "bo"), "Swedish")
  sample.sentences.insert(("m", "s"), sentence_row("Prime it.", 2))
  sample
}

fn sentence_row(text: SentenceText, revision: Int) -> Private<Sentence> {
  Private("m", Sentence { text, is_heading: false, revision })
}

// Mia is the only manager.
fn is_allowed(user_id: Str, make_edit: fn(edit State)) -> Bool {
  before = sample_state()
  role = if user_id == "mia" { Role.manager } else { Role.translator }
  var after = copy before, tx = saved_state.fake_tx(user_id, Moment.epoch(), role.rank())
  make_edit(edit after)
  saved_state.run_rules(before, after, edit tx)
  tx.broken_rule is none
}

test "only a manager can set someone else's name" {
  expect is_allowed(each("ann", "mia"), db => db.names.put("ann", "Ann"))
  expect not is_allowed("bo", db => db.names.put("ann", "Ann"))
}

test "only a manager changes a manual, its team or its sentences" {
  user = each("mia", "ann")
  expect is_allowed(user, db => db.manuals.put("m", Manual { title: "Kettle", limit: 9 }))
    == (user == "mia")
  expect is_allowed(user, db => db.manuals.remove("m")) == (user == "mia")
  expect is_allowed(user, db => db.team.put(("m", "cy"), "Polish")) == (user == "mia")
  expect is_allowed(user, db => db.team.remove(("m", "bo"))) == (user == "mia")
  expect is_allowed(user, db => db.sentences.put(("m", "s"), sentence_row("Fill it.", 3)))
    == (user == "mia")
}
