// What a translator has to check again: each answer that they confirmed on a sentence which its
// thread is no longer on.
import ./access { Pass }
import ./cards { Cards }
import ./sentences { Line }
import ./state { State }

// `answer` is the one that they confirmed, which may have been replaced since.
pub data Recheck { thread_id: Text, line: Line, phrase: Text, answer: Text }

// Returns those of the pass's holder, in reading order.
pub fn list(db: State, pass: Pass, all: Cards) -> List<Recheck> {
  proved require all.manual_id == pass.manual_id and all.are_all_of(db)
  claim is_whole_list(result, db, pass.manual_id, pass.user_id)

  keys = all.to_check(db, [pass.user_id])
  prove every thread_id: Text {
    every sentence_id: Text {
      keys.has((pass.manual_id, thread_id, sentence_id, pass.user_id))
        == cards.is_to_check(db, pass.manual_id, pass.user_id, thread_id, sentence_id)
    }
  }

  entries = keys.map(
    ((_, thread_id, sentence_id, _)) => Recheck(db, all, pass.user_id, thread_id, sentence_id)
  )
  prove is_whole_list(entries, db, pass.manual_id, pass.user_id)
  entries.sorted_by(it => it.line.number)
}

fn Recheck.new(db: State, all: Cards, user_id: Str, thread_id: Str, sentence_id: Str) -> Recheck {
  proved require all.are_all_of(db)
  claim (result.thread_id, result.line.id) == (thread_id, sentence_id)
    and result.is_true(db, all.manual_id, user_id)

  confirmed = db.confirmations.get((all.manual_id, thread_id, sentence_id, user_id))
    else panic("the caller found it in this table")
  thread = all.threads.get(thread_id) else panic("a thread is never removed")
  line = all.line(db, sentence_id) else panic("a confirmation goes when its sentence does")
  phrase = thread.question.phrase_text()
  Recheck { thread_id, line, phrase, answer: thread.answers[confirmed.answer - 1].text }
}

// Whether it has the sentence as that reads now, and the very answer that this translator
// confirmed.
spec fn Recheck.is_true(self, db: State, manual_id: Str, user_id: Str) -> Bool {
  sentences.is_saved(@line, db, manual_id)
    and db.confirmations.row((manual_id, @thread_id, @line.id, user_id)) is some(confirmed)
    and access.saved_thread(db, manual_id, @thread_id) is some(thread)
    and thread.answers.get(confirmed.answer - 1)?.text == @answer
}

pub spec fn is_whole_list(entries: [Recheck], db: State, manual_id: Str, user_id: Str) -> Bool {
  (every it in entries { it.is_true(db, manual_id, user_id) }) and every thread_id: Text {
    every sentence_id: Text {
      entries.any(it => (it.thread_id, it.line.id) == (thread_id, sentence_id))
        == cards.is_to_check(db, manual_id, user_id, thread_id, sentence_id)
    }
  }
}
