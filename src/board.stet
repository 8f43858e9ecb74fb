// All of a manual's questions, with how far each answer has been applied.
import fields
import server/backend { User }
import ./access { Pass }
import ./source { Source }
import ./standing { Standing }
import ./state { State }

// An answer is `due` once for each translator on each of its sentences.
pub data BoardRow {
  id: Text,
  phrase: Text,
  question: Text,
  answer: Text,  // This is empty until there is one.
  sentences: Int,
  due: Int = 0,
  applied: Int = 0,
  left_for_me: Int = 0,
  reopened_for_me: Int = 0,
}

pub BoardRow is fields.Fields

export query list(user: User, db: State, manual_id: Text) -> List<BoardRow> {
  rows(db, access.open(db, user, manual_id))
}

// What needs attention comes first, and otherwise the oldest.
fn rows(db: State, pass: Pass) -> List<BoardRow> {
  text = Source(db, pass)
  team_ids = db.team.all().under(pass.manual_id).keys().map(key => key.1)
  var found = List<BoardRow>()
  for id, thread in pass.threads(db) {
    lines = text.lines_with(thread)
    var row = BoardRow {
      id,
      phrase: thread.question.whole_phrase().of(thread.question.source),
      question: thread.question.post.text,
      answer: thread.answers.last()?.text else "",
      sentences: lines.size,
    }

    for line in lines {
      for user_id in team_ids {
        confirmed = db.confirmations.get((pass.manual_id, id, line.id, user_id))
        row.count(Standing(thread, line.revision, confirmed), is_mine: user_id == pass.user_id)
      }
    }

    found.push(row)
  }

  found.sorted_by(row => (row.left_for_me == 0, not row.answer.is_empty()))
}

fn BoardRow.count(edit self, standing: Standing, is_mine: Bool) {
  if standing is not :unanswered { @due += 1 }
  if standing is :applied { @applied += 1 }
  if is_mine and standing.needs_applying() { @left_for_me += 1 }
  if is_mine and standing.is_reopened() { @reopened_for_me += 1 }
}
