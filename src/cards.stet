// A card is one thread on one sentence that it shows on, and it's due once the thread is answered.
import ./access { Pass }
import ./confirmations { Target }
import ./differences { Comparison }
import ./sentences { Line }
import ./source { Source }
import ./standing { Standing }
import ./state { ConfirmationKey, State, Thread, Version }
import ./summary { Summary }
import ./words

// ## One card

// What the page is told about a card.
pub data Card {
  was_asked_here: Bool,
  comparison: Comparison,
  target: Target,
  my_standing: Standing?,   // This is none for a manager who isn't on the team.
  answer_i_applied: Text?,  // This is only given if another has replaced it.
  applied_count: Int,
}

pub fn Card.new(db: State, pass: Pass, thread_id: Str, thread: Thread, line: Line) -> Card {
  question = thread.question
  version = Version { answer: thread.answers.size, sentence: line.revision }
  mine = db.confirmations.get((pass.manual_id, thread_id, line.id, pass.user_id))
  Card {
    was_asked_here: question.sentence_id == line.id,
    comparison: differences.compare(question.source, question.phrase, line.text),
    target: Target(pass, thread_id, line.id, version),
    my_standing: pass.language.map(
      _ => Standing.saved(db, pass.manual_id, pass.user_id, thread_id, thread, line)
    ),
    answer_i_applied: replaced_answer(thread, mine),
    applied_count: applied_count(db, pass.manual_id, thread_id, thread, line),
  }
}

fn applied_count(db: State, manual_id: Text, thread_id: Str, thread: Thread, line: Line) -> Int {
  everyones = db.confirmations.all().under((manual_id, thread_id, line.id)).values()
  everyones.count(it => Standing(thread, line.revision, it) is :applied)
}

fn replaced_answer(thread: Thread, confirmed: Version?) -> Text? {
  number = (try confirmed).answer
  if number < thread.answers.size { thread.answers[number - 1].text } else { none }
}

// Whether a card is true to what's saved. Its button confirms just the answer that it shows, in its
// reader's language, and it says "Applied" only to someone who has confirmed that answer on this
// wording. Every other translator is asked to apply it.
pub spec fn is_true_card(
  summary: Summary,
  card: Card,
  line: Line,
  db: State,
  manual_id: Str,
  user_id: Str,
) -> Bool {
  opaque

  thread = access.saved_thread(db, manual_id, summary.id) else return false
  (answer, revision) = (thread.answers.size, line.revision)
  language = db.team.row((manual_id, user_id))
  is_due = answer > 0 and language is not none
  has_applied = is_due
    and db.confirmations.row((manual_id, summary.id, line.id, user_id))
      == Version { answer, sentence: revision }
  summary.question.text == thread.question.post.text
    and summary.answer?.text == thread.answers.last()?.text
    and card.target
      == Target { thread_id: summary.id, sentence_id: line.id, answer, revision, language }
    and (card.comparison.edits == 0)
      == (words.keys(thread.question.source) == words.keys(line.text))
    and (card.my_standing == :applied) == has_applied
    and (card.my_standing is some(:to_apply | :answer_changed | :sentence_changed))
      == (is_due and not has_applied)
}

// ## What cards leave people to do

// Whether the card is due, and this translator hasn't applied it as it reads now.
pub spec fn is_left(
  db: State,
  manual_id: Str,
  user_id: Str,
  thread_id: Str,
  sentence_id: Str,
) -> Bool {
  source.is_on(db, manual_id, thread_id, sentence_id)
    and access.saved_thread(db, manual_id, thread_id) is some(thread)
    and access.saved_sentence(db, manual_id, sentence_id) is some(sentence)
    and thread.answers.size > 0
    and db.confirmations.row((manual_id, thread_id, sentence_id, user_id))
      != Version { answer: thread.answers.size, sentence: sentence.revision }
}

pub spec fn has_none_left(db: State, manual_id: Str, user_id: Str) -> Bool {
  every thread_id: Text {
    every sentence_id: Text { not is_left(db, manual_id, user_id, thread_id, sentence_id) }
  }
}

// Whether this translator has confirmed one of the thread's answers on a sentence that it's no
// longer on, for any reason. Their translation may then have an answer that doesn't fit.
pub spec fn is_to_check(
  db: State,
  manual_id: Str,
  user_id: Str,
  thread_id: Str,
  sentence_id: Str,
) -> Bool {
  db.confirmations.row((manual_id, thread_id, sentence_id, user_id)) is not none
    and not source.is_on(db, manual_id, thread_id, sentence_id)
}

// Whether this is a confirmation in the manual that one of these translators has to check again.
pub spec fn is_theirs_to_check(
  db: State,
  manual_id: Str,
  user_ids: [Text],
  key: ConfirmationKey,
) -> Bool {
  (its_manual_id, thread_id, sentence_id, user_id) = key
  its_manual_id == manual_id
    and user_ids.has(user_id)
    and is_to_check(db, manual_id, user_id, thread_id, sentence_id)
}

pub spec fn has_none_to_check(db: State, manual_id: Str, user_id: Str) -> Bool {
  every thread_id: Text {
    every sentence_id: Text {
      not is_to_check(db, manual_id, user_id, thread_id, sentence_id)
    }
  }
}

// Whether every question that's on a sentence has an answer.
pub spec fn are_all_answered(db: State, manual_id: Str) -> Bool {
  every thread_id: Text {
    every sentence_id: Text {
      if source.is_on(db, manual_id, thread_id, sentence_id) {
        access.saved_thread(db, manual_id, thread_id)?.answers.size != 0
      }
    }
  }
}

// ## All of a manual's cards

pub type Cards {
  pub readonly manual_id: Text,
  pub readonly lines: List<Line>,
  pub readonly threads: Map<Text, Thread>,
  positions: Map<Text, List<Size>>,  // in `lines`, by thread id
  line_positions: Map<Text, Size>,   // by sentence id
}

// Whether these are just the cards that the saved data has on their lines.
pub spec fn Cards.are_from(self, db: State) -> Bool {
  (every line in @lines { sentences.is_saved(line, db, @manual_id) })
    and (every i, line in @lines { @line_positions.get(line.id) is some(first) and first <= i })
    and (every id, position in @line_positions { @lines.get(position)?.id == id })
    and (every id: Text {
      identical(@threads.get(id), access.saved_thread(db, @manual_id, id))
    })
    and every id, _ in @threads {
      @positions.get(id) is some(found)
        and (every position in found { position < @lines.size })
        and every i, line in @lines { found.has(i) == source.is_on(db, @manual_id, id, line.id) }
    }
}

pub spec fn Cards.are_all_of(self, db: State) -> Bool {
  @are_from(db)
    and db.manuals.row(@manual_id)?.outline == @lines.map(line => line.id)
    and every i, line in @lines { line.number == i + 1 }
}

pub fn Cards.new(db: State, pass: Pass) -> Cards {
  proved require pass.is_from(db)
  claim result.manual_id == pass.manual_id and result.are_all_of(db)

  Cards.on(db, pass, sentences.lines(db, pass))
}

pub fn Cards.on(db: State, pass: Pass, take lines: List<Line>) -> Cards {
  proved require pass.is_from(db)
  proved require every line in lines { sentences.is_saved(line, db, pass.manual_id) }
  claim result.manual_id == pass.manual_id and result.lines == lines and result.are_from(db)

  (text, threads) = (Source.of_lines(lines, pass.manual.limit), pass.threads(db))
  positions = text.positions_by_id(threads)
  var line_positions = Map<Text, Size>()
  for position, line in text.lines {
    invariant every i in 0..position {
      line_positions.get(text.lines[i].id) is some(first) and first <= i
    }

    invariant every id, first in line_positions { first < position and text.lines[first].id == id }

    _ = line_positions.get_or_insert(line.id, position)
  }

  Cards { manual_id: pass.manual_id, lines: text.lines, threads, positions, line_positions }
}

// One translator's due cards. Those that are `reopened` are among those that are `left`.
pub data Tally { applied: Int = 0, left: Int = 0, reopened: Int = 0 }

pub fn Cards.tally(self, db: State, user_id: Str) -> Tally {
  proved require @are_all_of(db)
  claim result.left >= 0 and (result.left == 0) == has_none_left(db, @manual_id, user_id)

  var tally = Tally {}
  for id, _ in @threads {
    invariant tally.left >= 0
    invariant (tally.left == 0) == every done, _ in @threads {
      _rest.has(done)
        or every position in @positions[done] { not @is_left_at(db, user_id, done, position) }
    }

    Tally { applied, left, reopened } = @tally_of(db, user_id, id)
    tally.applied += applied
    tally.left += left
    tally.reopened += reopened
  }

  tally
}

// The same, for just one thread's cards.
pub fn Cards.tally_of(self, db: State, user_id: Text, thread_id: Str) -> Tally {
  proved require @are_from(db) and @threads.has(thread_id)
  claim result.left >= 0
  claim (result.left == 0)
    == every position in @positions[thread_id] { not @is_left_at(db, user_id, thread_id, position) }

  thread = @threads[thread_id]
  positions = @positions[thread_id]
  var tally = Tally {}
  for count, position in positions {
    invariant tally.left >= 0
    invariant (tally.left == 0)
      == every i in 0..count { not @is_left_at(db, user_id, thread_id, positions[i]) }

    theirs = Standing.saved(db, @manual_id, user_id, thread_id, thread, @lines[position])
    if theirs is :applied { tally.applied += 1 }
    if theirs.needs_applying() { tally.left += 1 }
    if theirs.is_reopened() { tally.reopened += 1 }
  }

  tally
}

pub fn Cards.count_of(self, thread_id: Str) -> Int { @positions[thread_id].size }

// How many times the whole team has applied the thread's answer.
pub fn Cards.times_applied(self, db: State, thread_id: Str) -> Int {
  thread = @threads[thread_id]
  @positions[thread_id].sum(
    position => applied_count(db, @manual_id, thread_id, thread, @lines[position])
  )
}

// The sentences that have a due card which this translator hasn't applied, in reading order.
pub fn Cards.lines_left(self, db: State, user_id: Str) -> List<Line> {
  proved require @are_from(db)
  claim every line in result { @lines.has(line) }
  claim every line in @lines {
    result.has(line) == any id: Text { is_left(db, @manual_id, user_id, id, line.id) }
  }

  var left = Set<Text>()
  for id, thread in @threads {
    invariant every sentence_id in left {
      any done: Text { is_left(db, @manual_id, user_id, done, sentence_id) }
    }

    invariant every done, _ in @threads {
      _rest.has(done) or every line in @lines {
        if is_left(db, @manual_id, user_id, done, line.id) { left.has(line.id) }
      }
    }

    spec earlier = left
    for count, position in @positions[id] {
      invariant every sentence_id in earlier { left.has(sentence_id) }
      invariant every sentence_id in left {
        earlier.has(sentence_id) or is_left(db, @manual_id, user_id, id, sentence_id)
      }

      invariant every i in 0..count {
        if @is_left_at(db, user_id, id, @positions[id][i]) {
          left.has(@lines[@positions[id][i]].id)
        }
      }

      line = @lines[position]
      if Standing.saved(db, @manual_id, user_id, id, thread, line).needs_applying() {
        left.add(line.id)
      }
    }
  }

  @lines.filter(line => left.has(line.id))
}

// The confirmations that these translators have to check again.
pub fn Cards.to_check(self, db: State, user_ids: [Text]) -> List<ConfirmationKey> {
  proved require @are_all_of(db)
  claim every key: ConfirmationKey {
    result.has(key) == is_theirs_to_check(db, @manual_id, user_ids, key)
  }

  // So it has none of one translator's just when they have nothing to check again.
  claim every user_id in user_ids {
    has_none_of(result, user_id) == has_none_to_check(db, @manual_id, user_id)
  }

  // This walks the rows, since a list of all their keys could outgrow a request's memory.
  var found = List<ConfirmationKey>()
  for row in db.confirmations.all().under(@manual_id) {
    invariant every key: ConfirmationKey {
      found.has(key)
        == (is_theirs_to_check(db, @manual_id, user_ids, key) and not _rest.rows_left().has(key))
    }

    key = row.key()
    (_, thread_id, sentence_id, user_id) = key
    if user_ids.has(user_id) and not @has(db, thread_id, sentence_id) { found.push(key) }
  }

  prove every user_id in user_ids {
    every thread_id: Text {
      every sentence_id: Text {
        found.has((@manual_id, thread_id, sentence_id, user_id))
          == is_to_check(db, @manual_id, user_id, thread_id, sentence_id)
      }
    }
  }

  found
}

pub fn has_none_of(keys: [ConfirmationKey], user_id: Str) -> Bool {
  keys.all(((_, _, _, confirmer_id)) => confirmer_id != user_id)
}

fn Cards.has(self, db: State, thread_id: Str, sentence_id: Str) -> Bool {
  proved require @are_all_of(db)
  claim result == source.is_on(db, @manual_id, thread_id, sentence_id)

  @threads.has(thread_id)
    and @line_positions.get(sentence_id) is some(position)
    and @positions[thread_id].has(position)
}

pub fn Cards.line(self, db: State, id: Str) -> Line? {
  proved require @are_all_of(db)
  spec position = db.manuals.row(@manual_id)?.outline.find(id)
  claim (result is none) == (position is none)
  claim if result is some(line) {
    line.id == id and position == line.number - 1 and sentences.is_saved(line, db, @manual_id)
  }

  @lines[try @line_positions.get(id)]
}

pub fn Cards.has_unanswered(self, db: State) -> Bool {
  proved require @are_all_of(db)
  claim result != are_all_answered(db, @manual_id)

  prove every id, _ in @threads {
    if @positions[id].first() is some(position) {
      source.is_on(db, @manual_id, id, @lines[position].id)
    }
  }

  prove every id: Text {
    every sentence_id: Text {
      if source.is_on(db, @manual_id, id, sentence_id) {
        @threads.has(id) and not @positions[id].is_empty()
      }
    }
  }

  @threads.any((id, thread) => thread.answers.is_empty() and not @positions[id].is_empty())
}

spec fn Cards.is_left_at(self, db: State, user_id: Str, id: Str, position: Size) -> Bool {
  is_left(db, @manual_id, user_id, id, @lines[position].id)
}
