// Each thread of a manual on each sentence that it shows on, and what that leaves a translator to
// do. A card is due once its thread is answered.
import ./access { Pass }
import ./sentences { Line }
import ./source { Source }
import ./standing { Standing }
import ./state { State, Thread }

pub type Cards {
  manual_id: Text,
  pub readonly lines: List<Line>,
  threads: Map<Text, Thread>,
  positions: Map<Text, List<Size>>,  // in `lines`, by thread id
}

pub fn Cards.new(db: State, pass: Pass) -> Cards { Cards.on(db, pass, sentences.lines(db, pass)) }

pub fn Cards.on(db: State, pass: Pass, take lines: List<Line>) -> Cards {
  (text, threads) = (Source.of_lines(lines, pass.manual.limit), pass.threads(db))
  positions = text.positions_by_id(threads)
  Cards { manual_id: pass.manual_id, lines: text.lines, threads, positions }
}

// One translator's due cards. Those that are `reopened` are among those that are `left`.
pub data Tally { applied: Int = 0, left: Int = 0, reopened: Int = 0 }

pub fn Cards.tally(self, db: State, user_id: Str) -> Tally {
  var tally = Tally {}
  for id, thread in @threads {
    for position in @positions[id] {
      theirs = @standing(db, user_id, id, thread, @lines[position])
      if theirs is :applied { tally.applied += 1 }
      if theirs.needs_applying() { tally.left += 1 }
      if theirs.is_reopened() { tally.reopened += 1 }
    }
  }

  tally
}

// The sentences that have a due card which this translator hasn't applied, in reading order.
pub fn Cards.lines_left(self, db: State, user_id: Str) -> List<Line> {
  var left = Set<Text>()
  for id, thread in @threads {
    for position in @positions[id] {
      line = @lines[position]
      if @standing(db, user_id, id, thread, line).needs_applying() { left.add(line.id) }
    }
  }

  @lines.filter(line => left.has(line.id))
}

pub fn Cards.has_unanswered(self) -> Bool {
  @threads.any((id, thread) => thread.answers.is_empty() and not @positions[id].is_empty())
}

fn Cards.standing(self, db: State, user_id: Str, id: Str, thread: Thread, line: Line) -> Standing {
  Standing(thread, line.revision, db.confirmations.get((@manual_id, id, line.id, user_id)))
}
