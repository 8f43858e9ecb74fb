// These tests break each rule on purpose. The mutations never do, so nothing else would notice if a
// rule were weakened or removed.

fn sample_state() -> State {
  var sample = State {}
  sample.manuals.insert("m", Manual { title: "Kettle", limit: 2 })
  sample.team.insert(("m", "ann"), "German")
  sample.team.insert(("m", "bo"), "Swedish")
  sample.sentences.insert(("m", "s"), sentence_row("Prime it.", 2))
  sample.put_thread("m", "t", answered_twice())
  sample.put_thread("m", "open", asked_by("ann"))
  sample.confirmations.insert(("m", "t", "s", "ann"), Version { answer: 1, sentence: 1 })
  sample
}

fn post_by(author_id: Str, text: PostText = "Which?") -> Post {
  Post { text, author_id, at: Moment.epoch() }
}

fn asked_by(user_id: Str) -> Thread {
  phrase = Span { start: 0, end: 5 }
  Thread {
    question: Question { sentence_id: "s", source: "Prime it.", phrase, post: post_by(user_id) },
  }
}

fn answered_twice() -> Thread {
  Thread { ..asked_by("ann"), answers: [post_by("mia", "Air."), post_by("mia", "Water.")] }
}

fn sentence_row(text: SentenceText, revision: Int) -> Private<Sentence> {
  Private("m", Sentence { text, is_heading: false, revision })
}

// Mia is the only manager.
fn passes_rules(before: State, user_id: Str, make_edit: fn(edit State)) -> Bool {
  role = if user_id == "mia" { Role.manager } else { Role.translator }
  var after = copy before, tx = saved_state.fake_tx(user_id, Moment.epoch(), role.rank())
  make_edit(edit after)
  saved_state.run_rules(before, after, edit tx)
  tx.broken_rule is none
}

// Mia's edit also begins an edition, so that it's never refused just for the lack of one.
fn is_allowed(user_id: Str, make_edit: fn(edit State)) -> Bool {
  passes_rules(sample_state(), user_id, db => {
    make_edit(edit db)
    if user_id == "mia" and db.manuals.has("m") { db.begin_edition("m") }
  })
}

fn may_edit_thread(user_id: Str, make_edit: fn(edit Thread)) -> Bool {
  var thread = answered_twice()
  make_edit(edit thread)
  is_allowed(user_id, db => db.put_thread("m", "t", thread))
}

test "only a manager can set someone else's name" {
  expect is_allowed(each("ann", "mia"), db => db.names.put("ann", "Ann"))
  expect not is_allowed("bo", db => db.names.put("ann", "Ann"))
}

test "only a manager changes a manual, its team or its sentences" {
  user = each("mia", "ann")
  expect is_allowed(user, db => db.manuals.put("m", Manual { title: "Kettle", limit: 9 }))
    == (user == "mia")
  expect is_allowed(user, db => db.manuals.remove("m")) == (user == "mia")
  expect is_allowed(user, db => db.team.put(("m", "cy"), "Polish")) == (user == "mia")
  expect is_allowed(user, db => db.team.remove(("m", "bo"))) == (user == "mia")
  expect is_allowed(user, db => db.sentences.put(("m", "s"), sentence_row("Fill it.", 3)))
    == (user == "mia")
}

test "a sentence's revision goes up just when its text changes" {
  revision = each(1, 2, 3, 4)
  expect is_allowed("mia", db => db.sentences.put(("m", "s"), sentence_row("Fill it.", revision)))
    == (revision > 2)
  expect is_allowed("mia", db => db.sentences.put(("m", "s"), sentence_row("Prime it.", revision)))
    == (revision == 2)
}

test "only its team and the managers write in a manual" {
  user = each("bo", "mia", "mal")
  expect is_allowed(user, db => db.put_thread("m", "new", asked_by(user))) == (user != "mal")
}

test "a question is its asker's own, and is never reworded" {
  user = each("ann", "mia")
  expect not is_allowed(user, db => db.put_thread("m", "new", asked_by("bo")))
  expect not may_edit_thread(user, thread => { thread.question.post.text = "Why?" })
  expect not may_edit_thread(user, thread => { thread.question.phrase.end = 8 })
}

test "only a manager answers, and no answer is lost" {
  expect may_edit_thread("mia", thread => thread.answers.push(post_by("mia")))
  expect not may_edit_thread("ann", thread => thread.answers.push(post_by(each("ann", "mia"))))
  expect not may_edit_thread("mia", thread => thread.answers.push(post_by("ann")))
  expect not is_allowed("ann", db => db.put_thread("m", "new", answered_twice()))
  expect not may_edit_thread("mia", thread => { thread.answers[1].text = "Milk." })
  expect not may_edit_thread("mia", thread => thread.answers.truncate(1))
}

test "nobody removes a thread, with or without answers" {
  expect not is_allowed(each("ann", "bo", "mia"), db => db.threads.remove(("m", each("t", "open"))))
}

test "an answer that's saved again unchanged isn't a new one" {
  expect not may_edit_thread("mia", thread => thread.answers.push(post_by("mia", "Water.")))
  expect may_edit_thread("mia", thread => thread.answers.push(post_by("mia", "Air.")))
}

test "only a manager takes a thread off or puts it back, and never where it was asked" {
  (user, sentence_id) = (each("ann", "bo", "mia"), each("s", "other"))
  expect may_edit_thread(user, thread => { thread.taken_off[sentence_id] = 2 })
    == (user == "mia" and sentence_id == "other")

  taken_off = Map.of(["other"], id => (Text(id), 2))
  expect not is_allowed(user, db => db.put_thread("m", "new", Thread {
    ..asked_by(user),
    taken_off,
  }))

  var before = sample_state()
  before.put_thread("m", "t", Thread { ..answered_twice(), taken_off })
  expect passes_rules(before, user, db => db.put_thread("m", "t", answered_twice()))
    == (user == "mia")
}

fn may_confirm(user_id: Str, for_id: Str, answer: Size, sentence: Int) -> Bool {
  is_allowed(user_id, db => db.confirmations.put(("m", "t", "s", for_id), Version {
    answer,
    sentence,
  }))
}

test "a translator confirms only for themselves" {
  expect may_confirm("bo", "bo", 2, 2)
  expect not may_confirm(each("ann", "mia"), "bo", 2, 2)
  expect not may_confirm("mia", "mia", 2, 2)
  expect not is_allowed("bo", db => db.confirmations.remove(("m", "t", "s", "ann")))
}

test "only the current answer and sentence are confirmed" {
  expect not may_confirm("bo", "bo", each(0, 1, 3), 2)
  expect not may_confirm("bo", "bo", 2, each(1, 3))
}

test "a confirmation goes just when its sentence or its translator does" {
  (loses_sentence, loses_ann, loses_confirmation) =
    (each(true, false), each(true, false), each(true, false))
  is_accepted = is_allowed("mia", db => {
    if loses_sentence { db.sentences.remove(("m", "s")) }
    if loses_ann { db.team.remove(("m", "ann")) }
    if loses_confirmation { db.confirmations.remove(("m", "t", "s", "ann")) }
  })

  expect is_accepted == (loses_confirmation == (loses_sentence or loses_ann))
}

test "a confirmation never passes to another language" {
  (user, language) = (each("ann", "bo"), each("German", "Dutch", "german"))
  is_put_back = each(false, true)
  is_accepted = is_allowed("mia", db => {
    if is_put_back { db.team.remove(("m", user)) }
    db.team.put(("m", user), Language.of(Text(language)) else never)
  })

  // Bo has confirmed nothing.
  expect is_accepted == (user == "bo" or language == "German")
}

test "a sentence or a thread belongs to its own manual" {
  owner = each("m", "other")
  sentence = Sentence { text: "Fill it.", is_heading: false }
  expect is_allowed("mia", db => db.sentences.put(("m", "new"), Private(owner, sentence)))
    == (owner == "m")
  expect is_allowed("mia", db => db.threads.put(("m", "new"), Private(owner, asked_by("mia"))))
    == (owner == "m")
}

test "a manual holds up to 2,000 sentences and 500 questions" {
  extra = each(0, 1)
  outline = List.filled_by(2_000 + extra, i => Text("s{i}"))
  expect is_allowed("mia", db => db.manuals.put("m", Manual { title: "Kettle", limit: 2, outline }))
    == (extra == 0)
  may_ask = is_allowed("ann", db => {
    for i in db.threads.size()..500 + extra { db.put_thread("m", "t{i}", asked_by("ann")) }
  })

  expect may_ask == (extra == 0)
}

test "a change to a sentence, an answer or the limit begins an edition" {
  (change, step) = (each(0..7), each(-1, 0, 1))
  is_accepted = passes_rules(sample_state(), "mia", db => {
    var manual = Manual { title: "Kettle", limit: 2, edition: step }
    match change {
      0 => manual.title = "Urn"
      1 => db.put_thread("m", "new", asked_by("mia"))
      2 => manual.limit = 3
      3 => manual.outline.push("s")
      4 => db.sentences.put(("m", "new"), sentence_row("Fill it.", 1))
      5 => db.sentences.put(("m", "s"), sentence_row("Fill it.", 3))
      else => db.put_thread("m", "open", Thread { ..asked_by("ann"), answers: [post_by("mia")] })
    }

    db.manuals.put("m", manual)
  })

  expect is_accepted == (step >= if change < 2 { 0 } else { 1 })
}

// Ann signed off an hour before the tests' edits.
const anns = SignOff { edition: 4, at: Moment.epoch() - 1h }

fn passes_once_signed(user_id: Str, make_edit: fn(edit State), signed: SignOff = anns) -> Bool {
  var before = sample_state()
  before.manuals.put("m", Manual { title: "Kettle", limit: 2, edition: 4 })
  before.sign_offs.put(("m", "ann"), signed)
  passes_rules(before, user_id, make_edit)
}

test "a translator signs off only for themselves" {
  (user, signer) = (each("ann", "bo", "mia"), each("ann", "mia"))
  signed = SignOff { edition: 4, at: Moment.epoch(), is_withdrawn: each(false, true) }
  expect passes_once_signed(user, db => db.sign_offs.put(("m", signer), signed))
    == (user == "ann" and signer == "ann")
  expect not passes_once_signed(user, db => db.sign_offs.remove(("m", "ann")))
}

test "only the current edition is signed off, and only signing brings a sign-off back" {
  lapsed = each(SignOff { ..anns, is_withdrawn: true }, SignOff { ..anns, edition: 3 })
  signed = SignOff { edition: each(3, 4, 5), at: Moment.epoch() }
  expect passes_once_signed("ann", db => db.sign_offs.put(("m", "ann"), signed), lapsed)
    == (signed.edition == 4)
  expect not passes_once_signed("ann", db => db.sign_offs.put(("m", "ann"), anns), lapsed)
}

test "a sign-off goes with its translator, and never passes to another language" {
  (is_put_back, loses_sign_off) = (each(false, true), each(false, true))
  is_accepted = passes_once_signed("mia", db => {
    db.team.remove(("m", "ann"))
    db.remove_stray_confirmations("m")
    if loses_sign_off { db.sign_offs.remove(("m", "ann")) }
    if is_put_back { db.team.put(("m", "ann"), "Dutch") }
  })

  expect is_accepted == (loses_sign_off and not is_put_back)
}

test "a sign-off lapses when its confirmations change" {
  (is_undone, lapses) = (each(false, true), each(false, true))
  is_accepted = passes_once_signed("ann", db => {
    db.confirmations.put(("m", "t", "s", "ann"), Version { answer: 2, sentence: 2 })
    if is_undone { db.confirmations.remove(("m", "t", "s", "ann")) }
    if lapses { db.withdraw_signature("m", "ann") }
  })

  expect is_accepted == lapses
}

test "signing may end a confirmation, but not make one" {
  is_ended = each(false, true)
  is_accepted = passes_once_signed("ann", db => {
    db.confirmations.put(("m", "t", "s", "ann"), Version { answer: 2, sentence: 2 })
    if is_ended { db.confirmations.remove(("m", "t", "s", "ann")) }
    db.sign_offs.put(("m", "ann"), SignOff { edition: 4, at: Moment.epoch() })
  })

  expect is_accepted == is_ended
}

test "what was signed stays until its translator signs again or leaves" {
  var before = sample_state()
  signed = Wordings { by_id: Map.of(["s"], id => (Text(id), Text("Prime it."))) }
  before.sign_offs.put(("m", "bo"), SignOff { edition: 0, at: Moment.epoch(), is_withdrawn: true })
  before.signed_wordings.put(("m", "bo"), Private("m", signed))
  (user, owner, signs_again) = (each("bo", "mia"), each("m", "other"), each(false, true))
  is_accepted = passes_rules(before, user, db => {
    if signs_again {
      db.sign_offs.put(("m", "bo"), SignOff { edition: 0, at: Moment.epoch() })
    }

    db.signed_wordings.put(("m", "bo"), Private(owner, Wordings { by_id: Map() }))
  })

  expect is_accepted == (user == "bo" and owner == "m" and signs_again)
  expect not passes_rules(before, user, db => db.signed_wordings.remove(("m", "bo")))
  expect not passes_rules(before, "mia", db => {
    db.team.remove(("m", "bo"))
    db.sign_offs.remove(("m", "bo"))
  })
}
