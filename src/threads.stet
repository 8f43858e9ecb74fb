// One thread in full, and the manager's answer to it.
import calls { Edit }
import json { Json }
import unicode
import server/backend { Staff, Tx, User }
import ./access
import ./cards { Card }
import ./manuals { Overview }
import ./sentences { Line }
import ./source { Source }
import ./standing { Standing }
import ./state { Post, PostText, State }
import ./summary { SignedPost, Summary }
import ./team { Translator }
import ./words { Span }

pub data CardWithLine { line: Line, card: Card, yet_to_apply: List<Translator> }

pub data ThreadDetail {
  manual: Overview,  // so that the heading always names the cards' language
  summary: Summary,
  asked_about: Text,
  phrase: Span,
  earlier_answers: List<SignedPost>,  // newest first
  cards: List<CardWithLine>,
  taken_off: List<Line>,
}

// A page that was open before a deploy reads the reply by these names.
pub CardWithLine is Json { card as "place" }
pub ThreadDetail is Json { cards as "appearances" }

export query detail(user: User, db: State, manual_id: Text, thread_id: Text) -> ThreadDetail {
  claim if succeeds {
    every id: Text {
      result.cards.any(it => it.line.id == id) == source.is_on(db, manual_id, thread_id, id)
    }
  }

  claim if succeeds {
    every it in result.cards {
      sentences.is_saved(it.line, db, manual_id)
        and cards.is_true_card(result.summary, it.card, it.line, db, manual_id, user.id)
    }
  }

  claim if succeeds {
    every id: Text {
      result.taken_off.any(line => line.id == id) == source.is_off(db, manual_id, thread_id, id)
    }
  }

  // No sentence is in both lists, and "Put back" is for the wording that's beside it.
  claim if succeeds {
    every line in result.taken_off {
      sentences.is_saved(line, db, manual_id) and result.cards.all(it => it.line.id != line.id)
    }
  }

  claim if succeeds { result.manual.language == db.team.row((manual_id, user.id)) }

  pass = access.open(db, user, manual_id)
  thread = pass.thread(db, thread_id)
  earlier = thread.answers[..max(0, thread.answers.size - 1)]
  text = Source(db, pass)
  lines = text.lines_with(thread)
  prove every line in text.lines {
    lines.has(line) == source.is_on(db, manual_id, thread_id, line.id)
  }

  prove every id: Text {
    lines.any(line => line.id == id) == source.is_on(db, manual_id, thread_id, id)
  }

  everyone = team.translators(db, pass)
  ThreadDetail {
    manual: Overview(db, pass),
    summary: Summary(db, pass, thread_id, thread),
    asked_about: thread.question.source,
    phrase: thread.question.whole_phrase(),
    earlier_answers: earlier.reversed().map(post => SignedPost(db, pass, post)),
    cards: lines.map(line => CardWithLine {
      line,
      card: Card(db, pass, thread_id, thread, line),
      yet_to_apply: everyone.filter(
        it => Standing.saved(db, manual_id, it.id, thread_id, thread, line).needs_applying()
      ),
    }),
    taken_off: text.lines.filter(line => thread.is_taken_off(line.id, line.revision)),
  }
}

// The first answer is an edit of "". Saving the same words again reopens nothing.
export mutation answer(
  staff: Staff,
  edit db: State,
  edit tx: Tx,
  manual_id: Text,
  thread_id: Text,
  change: Edit<Text>,
) -> Text {
  var thread = access.manage(db, staff, manual_id).thread(db, thread_id)
  current = Text(thread.answers.last()?.text else "")
  text = PostText.of(Text(unicode.trim(change.over(current))))
    else fail calls.invalid("Write an answer of up to 1,000 characters.")

  if text != current {
    thread.answers.push(Post { text, author_id: tx.user_id, at: tx.now })
    db.put_thread(manual_id, thread_id, thread)
    db.begin_edition(manual_id)
  }

  text
}
