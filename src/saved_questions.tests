// A saved phrase is a span of bytes, which may have been picked when words were cut differently.
import server/backend { fake_user }
import server/private_rows { Private }
import ./board
import ./reader
import ./spread { span_of }
import ./state { Limit, Manual, Post, Question, Sentence, SentenceText, State, Thread, Version }
import ./threads

// Ann has asked about part of the first sentence, and has confirmed the answer there.
pub fn saved_with(phrase: Str, sentences: [SentenceText]) -> State {
  var db = State {}, manual = Manual { title: "Kettle", limit: 2 }
  for i, text in sentences {
    manual.outline.push("s{i}")
    db.sentences.insert(("m", "s{i}"), Private("m", Sentence { text, is_heading: false }))
  }

  post = Post { text: "Which?", author_id: "ann", at: Moment.epoch() }
  source = sentences[0]
  question = Question { sentence_id: "s0", source, phrase: span_of(source, phrase), post }
  db.manuals.insert("m", manual)
  db.team.insert(("m", "ann"), "German")
  db.put_thread("m", "t", Thread { question, answers: [Post { ..post, text: "That." }] })
  db.confirmations.insert(("m", "t", "s0", "ann"), Version { answer: 1, sentence: 1 })
  db
}

test "a question on the 5 of .5 is about the whole number, and keeps its answer and confirmation" {
  db = saved_with("5", ["Set the gap to .5 mm.", "Set the gap to 7 mm.", "Set the gap to zero mm."])
  ann = fake_user("ann")
  entries = reader.page(ann, db, "m", "", 1).entries
  expect entries.map(entry => entry.margin.size) == [1, 1, 0]

  (thread, card) = (entries[0].margin[0].thread, entries[0].margin[0].card)
  expect thread.phrase == ".5" and thread.answer?.text == "That."
  expect card.comparison.phrase == span_of(entries[0].line.text, ".5")
  expect card.my_standing == :applied

  detail = threads.detail(ann, db, "m", "t")
  expect detail.phrase.of(detail.asked_about) == ".5"
  row = copy board.list(ann, db, "m")[0]
  expect row.phrase == ".5" and row.sentences == 2 and row.applied == 1
}

test "a saved phrase needs the symbols inside it, but not those beside it" {
  (phrase, count) = each(("the + button", 1), ("button", 2))
  db = saved_with(phrase, ["Press the + button*.", "Press the ▲ button."])
  expect board.list(fake_user("ann"), db, "m")[0].sentences == count
}

test "a saved phrase that has no words is found nowhere, and stays on the board" {
  db = saved_with("—", ["Stop — now.", "Stop now.", "Go."])
  ann = fake_user("ann")
  expect reader.page(ann, db, "m", "", 1).entries.all(entry => entry.margin.is_empty())
  expect threads.detail(ann, db, "m", "t").cards.is_empty()
  expect board.list(ann, db, "m").map(row => row.sentences) == [0]
}

test "a thread that a symbol now keeps off a sentence is still applied there when it returns" {
  var db = saved_with("slack", ["Leave 5′ of slack.", "Leave 5\u{2033} of slack."])
  db.confirmations.insert(("m", "t", "s1", "ann"), Version { answer: 1, sentence: 1 })
  limit: Limit = each(0, 1)
  _ = db.manuals.update("m", manual => { manual.limit = limit })

  ann = fake_user("ann")
  entries = reader.page(ann, db, "m", "", 1).entries
  expect entries.map(entry => entry.margin.size) == [1, limit]
  for it in entries.flat_map(entry => entry.margin) {
    expect it.thread.answer?.text == "That." and it.card.my_standing == :applied
  }

  row = copy board.list(ann, db, "m")[0]
  expect row.sentences == 1 + limit and row.applied == 1 + limit
}
