// A manual's sentences, ready to be compared with its threads. Where a thread shows is never saved,
// but worked out from these each time, so it can't fall behind a new sentence or a new limit.
import ./access { Pass }
import ./distance { fewest_edits }
import ./sentences { Line }
import ./spread { Pattern }
import ./state { Question, State, Thread }
import ./words

// The rule for where a thread shows, in terms of what's saved.
pub spec fn is_on(db: State, manual_id: Str, thread_id: Str, sentence_id: Str) -> Bool {
  db.manuals.row(manual_id) is some(manual)
    and manual.outline.has(sentence_id)
    and access.saved_thread(db, manual_id, thread_id) is some(thread)
    and access.saved_sentence(db, manual_id, sentence_id) is some(sentence)
    and spreads_to(thread.question, sentence.text, manual.limit)
    and thread.taken_off.get(sentence_id) != sentence.revision
}

// Whether the thread is taken off the sentence, as that reads now.
pub spec fn is_off(db: State, manual_id: Str, thread_id: Str, sentence_id: Str) -> Bool {
  db.manuals.row(manual_id) is some(manual)
    and manual.outline.has(sentence_id)
    and access.saved_thread(db, manual_id, thread_id) is some(thread)
    and access.saved_sentence(db, manual_id, sentence_id) is some(sentence)
    and thread.taken_off.get(sentence_id) == sentence.revision
}

pub spec fn belongs_on(thread: Thread, line: Line, limit: Int) -> Bool {
  spreads_to(thread.question, line.text, limit) and thread.taken_off.get(line.id) != line.revision
}

// The usual rule of phrase and limit.
pub spec fn spreads_to(question: Question, sentence: Str, limit: Int) -> Bool {
  opaque

  (asked, keys) = (Pattern(question.source, question.phrase), words.keys(sentence))
  spread.has_phrase(keys, asked.phrase)
    and fewest_edits(asked.sentence, keys, asked.sentence.size, keys.size) <= limit
}

pub type Source { pub readonly lines: List<Line>, keys: List<List<Text>>, pub readonly limit: Int }
  claim @keys.size == @lines.size
  claim every i in 0..@lines.size { @keys.get(i) == words.keys(@lines[i].text) }

pub fn Source.new(db: State, pass: Pass) -> Source {
  Source.of_lines(sentences.lines(db, pass), pass.manual.limit)
}

pub fn Source.of_lines(take lines: List<Line>, limit: Int) -> Source {
  keys = lines.map(line => words.keys(line.text))
  Source { lines, keys, limit }
}

// Returns the positions of the sentences that the pattern reaches, in reading order.
pub fn Source.matches(self, pattern: Pattern) -> List<Size> {
  claim every position in result { position < @keys.size }
  claim every position in 0..@keys.size {
    result.has(position) == pattern.reaches(@keys[position], @limit)
  }

  var found = List<Size>()
  for position, keys in @keys {
    if pattern.reaches(keys, @limit) { found.push(position) }
  }

  found
}

pub fn Source.lines_like(self, pattern: Pattern) -> List<Line> {
  @matches(pattern).map(position => @lines[position])
}

pub spec fn Source.are_positions_of(self, positions: [Size], thread: Thread) -> Bool {
  every i in 0..@lines.size { positions.has(i) == belongs_on(thread, @lines[i], @limit) }
}

fn Source.positions_in_reach(self, question: Question) -> List<Size> {
  claim every position in result { position < @lines.size }
  claim every i in 0..@lines.size {
    result.has(i) == spreads_to(question, @lines[i].text, @limit)
  }

  @matches(Pattern(question.source, question.phrase))
}

pub fn Source.positions_with(self, thread: Thread) -> List<Size> {
  claim every position in result { position < @lines.size }
  claim @are_positions_of(result, thread)

  @positions_in_reach(thread.question)
    .filter(position => not thread.is_taken_off(@lines[position].id, @lines[position].revision))
}

pub fn Source.positions_by_id(self, threads: Map<Text, Thread>) -> Map<Text, List<Size>> {
  claim every id, thread in threads {
    result.get(id) is some(found)
      and @are_positions_of(found, thread)
      and every position in found { position < @lines.size }
  }

  var positions = Map<Text, List<Size>>()
  for id, thread in threads { positions[id] = @positions_with(thread) }
  positions
}

// Returns the sentences that the thread shows on.
pub fn Source.lines_with(self, thread: Thread) -> List<Line> {
  claim every line in result { @lines.has(line) and belongs_on(thread, line, @limit) }
  claim every line in @lines {
    if belongs_on(thread, line, @limit) { result.has(line) }
  }

  @positions_with(thread).map(position => @lines[position])
}

pub fn shows_on(thread: Thread, line: Line, limit: Int) -> Bool {
  claim result == belongs_on(thread, line, limit)

  not Source.of_lines([line], limit).lines_with(thread).is_empty()
}
