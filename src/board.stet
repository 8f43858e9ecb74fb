// All of a manual's questions, with how far each answer has been applied.
import fields
import server/backend { User }
import ./access { Pass }
import ./cards
import ./source { Source }
import ./state { State }

// An answer is `due` once for each translator on each of its sentences.
pub data BoardRow {
  id: Text,
  phrase: Text,
  question: Text,
  answer: Text,  // This is empty until there is one.
  sentences: Int,
  due: Int = 0,
  applied: Int = 0,
  left_for_me: Int = 0,
  reopened_for_me: Int = 0,
}

pub BoardRow is fields.Fields

export query list(user: User, db: State, manual_id: Text) -> List<BoardRow> {
  rows(db, access.open(db, user, manual_id))
}

// What needs attention comes first, and otherwise the oldest.
fn rows(db: State, pass: Pass) -> List<BoardRow> {
  text = Source(db, pass)
  team_size = db.team.count_under(pass.manual_id)
  var found = List<BoardRow>()
  for id, thread in pass.threads(db) {
    positions = text.positions_with(thread)
    var row = BoardRow {
      id,
      phrase: thread.question.whole_phrase().of(thread.question.source),
      question: thread.question.post.text,
      answer: thread.answers.last()?.text else "",
      sentences: positions.size,
      due: if thread.answers.is_empty() { 0 } else { positions.size * team_size },
    }

    for position in positions {
      line = text.lines[position]
      row.applied += cards.applied_count(db, pass, id, thread, line)
      if cards.my_standing(db, pass, id, thread, line) is some(mine) {
        if mine.needs_applying() { row.left_for_me += 1 }
        if mine.is_reopened() { row.reopened_for_me += 1 }
      }
    }

    found.push(row)
  }

  found.sorted_by(row => (row.left_for_me == 0, not row.answer.is_empty()))
}
