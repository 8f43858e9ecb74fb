// The parts of `State.rules` that look inside private rows. `was` is none for a row that's being
// added, and `now` for one that's being removed.
import server/private_rows { Private }
import ./state { Thread }

pub fn question_stands(was: Private<Thread>?, now: Private<Thread>?, user_id: Str) -> Bool {
  thread = inside(now) else return true
  match inside(was) {
    some(earlier) => thread.question == earlier.question
    none => thread.question.post.author_id == user_id
  }
}

fn inside<T: Copy>(row: Private<T>?) -> T? {
  stored = try row
  copy try stored.read(private_rows.read_as(stored.owner))
}
