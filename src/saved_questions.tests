// A saved phrase is a span of bytes, which may have been picked when words were cut differently.
import calls { Seen }
import server/backend { fake_user }
import server/private_rows { Private }
import server/saved_state
import ./access
import ./board
import ./confirmations
import ./progress
import ./reader
import ./sign_offs { Basis }
import ./spread { span_of }
import ./state {
  Limit, Manual, Post, Question, Sentence, SentenceText, SignOff, State, Thread, Version,
}
import ./threads

// Ann has asked about part of the first sentence, and has confirmed the answer there.
fn saved_with(phrase: Str, sentences: [SentenceText]) -> State {
  var db = State {}, manual = Manual { title: "Kettle", limit: 2 }
  for i, text in sentences {
    manual.outline.push("s{i}")
    db.sentences.insert(("m", "s{i}"), Private("m", Sentence { text, is_heading: false }))
  }

  post = Post { text: "Which?", author_id: "ann", at: Moment.epoch() }
  source = sentences[0]
  question = Question { sentence_id: "s0", source, phrase: span_of(source, phrase), post }
  db.manuals.insert("m", manual)
  db.team.insert(("m", "ann"), "German")
  db.put_thread("m", "t", Thread { question, answers: [Post { ..post, text: "That." }] })
  db.confirmations.insert(("m", "t", "s0", "ann"), Version { answer: 1, sentence: 1 })
  db
}

test "a question on the 5 of .5 is about the whole number, and keeps its answer and confirmation" {
  db = saved_with("5", ["Set the gap to .5 mm.", "Set the gap to 7 mm.", "Set the gap to zero mm."])
  ann = fake_user("ann")
  entries = reader.page(ann, db, "m", "", 1).entries
  expect entries.map(entry => entry.notes.size) == [1, 1, 0]

  note = entries[0].notes[0]
  expect note.thread.phrase == ".5" and note.thread.answer?.text == "That."
  expect note.place.comparison.phrase == span_of(entries[0].line.text, ".5")
  expect note.place.my_standing == :applied

  detail = threads.detail(ann, db, "m", "t")
  expect detail.phrase.of(detail.asked_about) == ".5"
  row = copy board.list(ann, db, "m")[0]
  expect row.phrase == ".5" and row.sentences == 2 and row.applied == 1
}

test "a saved phrase needs the symbols inside it, but not those beside it" {
  (phrase, count) = each(("the + button", 1), ("button", 2))
  db = saved_with(phrase, ["Press the + button*.", "Press the ▲ button."])
  expect board.list(fake_user("ann"), db, "m")[0].sentences == count
}

test "a saved phrase that has no words is found nowhere, and stays on the board" {
  db = saved_with("—", ["Stop — now.", "Stop now.", "Go."])
  ann = fake_user("ann")
  expect reader.page(ann, db, "m", "", 1).entries.all(entry => entry.notes.is_empty())
  expect threads.detail(ann, db, "m", "t").appearances.is_empty()
  expect board.list(ann, db, "m").map(row => row.sentences) == [0]
}

test "a thread that a symbol now keeps off a sentence is still applied there when it returns" {
  var db = saved_with("slack", ["Leave 5′ of slack.", "Leave 5\u{2033} of slack."])
  db.confirmations.insert(("m", "t", "s1", "ann"), Version { answer: 1, sentence: 1 })
  limit: Limit = each(0, 1)
  _ = db.manuals.update("m", manual => { manual.limit = limit })

  ann = fake_user("ann")
  entries = reader.page(ann, db, "m", "", 1).entries
  expect entries.map(entry => entry.notes.size) == [1, limit]
  for note in entries.flat_map(entry => entry.notes) {
    expect note.thread.answer?.text == "That." and note.place.my_standing == :applied
  }

  row = copy board.list(ann, db, "m")[0]
  expect row.sentences == 1 + limit and row.applied == 1 + limit
}

test "a card that new rules for words bring to someone lapses their sign-off for good" {
  var db = saved_with("slack", ["Leave 5′ of slack.", "Leave 6′ of slack."])
  db.sign_offs.insert(("m", "ann"), SignOff { edition: 0, at: Moment.epoch() })
  ann = fake_user("ann")
  expect progress.report(ann, db, "m").mine?.status == :lapsed

  card = copy threads.detail(ann, db, "m", "t").appearances[1].place.target
  confirmations.confirm(ann, edit db, "m", Seen.of(card))
  expect progress.report(ann, db, "m").team.map(row => (row.applied, row.status)) == [(2, :lapsed)]
}

test "a manual from before sign-offs has everyone working, with counts that match their cards" {
  var db = saved_with("slack", ["Leave 5′ of slack.", "Leave 6′ of slack.", "Go."])
  db.team.insert(("m", "bo"), "Swedish")
  team = progress.report(fake_user("ann"), db, "m").team
  expect team.map(row => (row.status, row.applied, row.due)) == [(:working, 1, 2), (:working, 0, 2)]
}

test "a thread from before taking off has nothing taken off, and is where it was" {
  db = saved_with("Clear", ["Clear the display.", "Clear the area.", "Close the lid."])
  detail = threads.detail(fake_user("ann"), db, "m", "t")
  expect detail.taken_off.is_empty() and detail.appearances.map(it => it.line.number) == [1, 2]
}

test "a thread is off just the wording that it was taken off" {
  var db = saved_with("Clear", ["Clear the display.", "Clear the area.", "Clear the area."])
  ann = fake_user("ann")
  var thread = access.open(db, ann, "m").thread(db, "t")
  revision = each(0, 1)
  thread.taken_off["s1"] = revision
  db.put_thread("m", "t", thread)
  expect reader.page(ann, db, "m", "", 1).entries.map(entry => entry.notes.size)
    == [1, 1 - revision, 1]
  expect board.list(ann, db, "m")[0].sentences == 3 - revision
}

// Ann signed, and an earlier release took the thread off sentence 2 and left her sign-off standing.
fn taken_off_under_a_sign_off(was_applied: Bool) -> State {
  var db = saved_with("Clear", ["Clear the display.", "Clear the area."])
  var thread = access.open(db, fake_user("ann"), "m").thread(db, "t")
  thread.taken_off["s1"] = 1
  db.put_thread("m", "t", thread)
  db.sign_offs.insert(("m", "ann"), SignOff { edition: 0, at: Moment.epoch() })
  if was_applied {
    db.confirmations.insert(("m", "t", "s1", "ann"), Version { answer: 1, sentence: 1 })
  }

  db
}

test "an earlier release's sign-off stands, unless its translator has something to check again" {
  was_applied = each(false, true)
  report = progress.report(fake_user("ann"), taken_off_under_a_sign_off(was_applied), "m")
  expect report.mine?.status == if was_applied { :lapsed } else { :signed_off }
  expect report.readiness.is_ready != was_applied
  expect report.rechecks.map(it => it.line.number) == if was_applied { [2] } else { [] }
}

test "an earlier release's screen had no list, so only a new one can sign it away" {
  var db = taken_off_under_a_sign_off(true)
  (ann, later) = (fake_user("ann"), Moment.epoch() + 1h)
  var tx = saved_state.fake_tx("ann", later, 0)
  earlier = Seen.of(Basis { edition: 0, language: "German" })
  expect sign_offs.sign(ann, edit db, edit tx, "m", earlier) fails calls.CallError(e)
    and e.message.contains("more to check again than you saw")

  fresh = progress.report(ann, db, "m")
  expect fresh.rechecks.size == 1
  sign_offs.sign(ann, edit db, edit tx, "m", Seen.of(fresh.basis))
  signed = progress.report(ann, db, "m")
  expect signed.rechecks.is_empty()
    and signed.readiness.is_ready
    and signed.mine?.signed_at == later
}

test "a signer is lapsed once a thread on AC reaches A.C., or one on its A no longer reaches A/C" {
  var db = saved_with("AC", ["Use AC power only.", "Use A.C. power only."])
  db.sign_offs.insert(("m", "ann"), SignOff { edition: 0, at: Moment.epoch() })
  team = progress.report(fake_user("ann"), db, "m").team
  expect team.map(row => (row.status, row.applied, row.due)) == [(:lapsed, 1, 2)]

  db = saved_with("A", ["Use A.C. power only.", "Use A/C power only."])
  db.confirmations.insert(("m", "t", "s1", "ann"), Version { answer: 1, sentence: 1 })
  db.sign_offs.insert(("m", "ann"), SignOff { edition: 0, at: Moment.epoch() })
  report = progress.report(fake_user("ann"), db, "m")
  expect report.mine?.status == :lapsed
  expect report.rechecks.map(it => (it.line.number, it.phrase)) == [(2, Text("A.C."))]
}
