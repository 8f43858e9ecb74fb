// One thread in full, and the manager's answer to it.
import calls { Edit }
import unicode
import server/backend { Staff, Tx, User }
import ./access
import ./manuals { Overview }
import ./notes { Place, SignedPost, Summary }
import ./sentences { Line }
import ./source { Source }
import ./standing { Standing }
import ./state { Post, PostText, State }
import ./team { Translator }
import ./words { Span }

pub data Appearance { line: Line, place: Place, yet_to_apply: List<Translator> }

pub data ThreadDetail {
  manual: Overview,  // so that the heading always names the cards' language
  summary: Summary,
  asked_about: Text,
  phrase: Span,
  earlier_answers: List<SignedPost>,  // newest first
  appearances: List<Appearance>,
  taken_off: List<Line>,
}

export query detail(user: User, db: State, manual_id: Text, thread_id: Text) -> ThreadDetail {
  claim if succeeds {
    every id: Text {
      result.appearances.any(it => it.line.id == id) == source.is_on(db, manual_id, thread_id, id)
    }
  }

  claim if succeeds {
    every it in result.appearances {
      sentences.is_saved(it.line, db, manual_id)
        and notes.is_true_card(result.summary, it.place, it.line, db, manual_id, user.id)
    }
  }

  claim if succeeds {
    every id: Text {
      result.taken_off.any(line => line.id == id) == source.is_off(db, manual_id, thread_id, id)
    }
  }

  // No sentence is in both lists, and "Put back" is for the wording that's beside it.
  claim if succeeds {
    every line in result.taken_off {
      sentences.is_saved(line, db, manual_id)
        and result.appearances.all(it => it.line.id != line.id)
    }
  }

  claim if succeeds { result.manual.language == db.team.row((manual_id, user.id)) }

  pass = access.open(db, user, manual_id)
  thread = pass.thread(db, thread_id)
  earlier = thread.answers[..max(0, thread.answers.size - 1)]
  text = Source(db, pass)
  lines = text.lines_with(thread)
  prove every line in text.lines {
    lines.has(line) == source.is_on(db, manual_id, thread_id, line.id)
  }

  prove every id: Text {
    lines.any(line => line.id == id) == source.is_on(db, manual_id, thread_id, id)
  }

  everyone = team.translators(db, pass)
  ThreadDetail {
    manual: Overview(db, pass),
    summary: Summary(db, pass, thread_id, thread),
    asked_about: thread.question.source,
    phrase: thread.question.whole_phrase(),
    earlier_answers: earlier.reversed().map(post => SignedPost(db, pass, post)),
    appearances: lines.map(line => Appearance {
      line,
      place: Place(db, pass, thread_id, thread, line),
      yet_to_apply: everyone.filter(translator => {
        confirmed = db.confirmations.get((manual_id, thread_id, line.id, translator.id))
        Standing(thread, line.revision, confirmed).needs_applying()
      }),
    }),
    taken_off: text.lines.filter(line => thread.is_taken_off(line.id, line.revision)),
  }
}

// The first answer is an edit of "". Saving the same words again reopens nothing.
export mutation answer(
  staff: Staff,
  edit db: State,
  edit tx: Tx,
  manual_id: Text,
  thread_id: Text,
  change: Edit<Text>,
) -> Text {
  var thread = access.manage(db, staff, manual_id).thread(db, thread_id)
  current = Text(thread.answers.last()?.text else "")
  text = PostText.of(Text(unicode.trim(change.over(current))))
    else fail calls.invalid("Write an answer of up to 1,000 characters.")

  if text != current {
    thread.answers.push(Post { text, author_id: tx.user_id, at: tx.now })
    db.put_thread(manual_id, thread_id, thread)
    db.begin_edition(manual_id)
  }

  text
}
