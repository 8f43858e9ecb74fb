// Each thread of a manual on each sentence that it shows on, and what that leaves a translator to
// do. A card is due once its thread is answered.
import ./access { Pass }
import ./sentences { Line }
import ./source { Source }
import ./standing { Standing }
import ./state { State, Thread }

pub type Cards {
  manual_id: Text,
  lines: List<Line>,
  threads: Map<Text, Thread>,
  positions: Map<Text, List<Size>>,  // in `lines`, by thread id
}

pub fn Cards.new(db: State, pass: Pass) -> Cards {
  (text, threads) = (Source(db, pass), pass.threads(db))
  positions = text.positions_by_id(threads)
  Cards { manual_id: pass.manual_id, lines: text.lines, threads, positions }
}

// One translator's due cards. Those that are `reopened` are among those that are `left`.
pub data Tally { applied: Int = 0, left: Int = 0, reopened: Int = 0 }

pub fn Cards.tally(self, db: State, user_id: Str) -> Tally {
  var tally = Tally {}
  for id, thread in @threads {
    for position in @positions[id] {
      line = @lines[position]
      confirmed = db.confirmations.get((@manual_id, id, line.id, user_id))
      theirs = Standing(thread, line.revision, confirmed)
      if theirs is :applied { tally.applied += 1 }
      if theirs.needs_applying() { tally.left += 1 }
      if theirs.is_reopened() { tally.reopened += 1 }
    }
  }

  tally
}
