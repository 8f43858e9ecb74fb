// All of a manual's questions, with how far each answer has been applied.
import fields
import server/backend { User }
import ./access
import ./cards { Cards, Tally }
import ./state { State }

// An answer is `due` once for each translator on each of its sentences.
pub data BoardRow {
  id: Text,
  phrase: Text,
  question: Text,
  answer: Text,  // This is empty until there is one.
  sentences: Int,
  due: Int = 0,
  applied: Int = 0,
  left_for_me: Int = 0,
  reopened_for_me: Int = 0,
}

pub BoardRow is fields.Fields

// What needs attention comes first, and otherwise the oldest.
export query list(user: User, db: State, manual_id: Text) -> List<BoardRow> {
  pass = access.open(db, user, manual_id)
  all = Cards(db, pass)
  team_size = db.team.count_under(manual_id)
  var rows = List<BoardRow>()
  for id, thread in all.threads {
    mine = if pass.language is none { Tally {} } else { all.tally_of(db, user.id, id) }
    rows.push(BoardRow {
      id,
      phrase: thread.question.phrase_text(),
      question: thread.question.post.text,
      answer: thread.answers.last()?.text else "",
      sentences: all.count_of(id),
      due: if thread.answers.is_empty() { 0 } else { all.count_of(id) * team_size },
      applied: all.times_applied(db, id),
      left_for_me: mine.left,
      reopened_for_me: mine.reopened,
    })
  }

  rows.sorted_by(row => (row.left_for_me == 0, not row.answer.is_empty()))
}
