// A manual's sentences, ready to be compared with its threads. Where a thread shows is never saved,
// but worked out from these each time, so it can't fall behind a new sentence or a new limit.
import ./access { Pass }
import ./sentences { Line }
import ./spread { Pattern }
import ./state { State, Thread }
import ./words

pub data Source { lines: List<Line>, keys: List<List<Text>>, limit: Int }

pub fn Source.new(db: State, pass: Pass) -> Source {
  Source.of_lines(sentences.lines(db, pass), pass.manual.limit)
}

pub fn Source.of_lines(take lines: List<Line>, limit: Int) -> Source {
  keys = lines.map(line => words.keys(line.text))
  Source { lines, keys, limit }
}

// Returns the positions of the sentences that the pattern reaches, in reading order.
pub fn Source.matches(self, pattern: Pattern) -> List<Size> {
  claim every position in result { position < @keys.size }
  claim every position in 0..@keys.size {
    result.has(position) == pattern.reaches(@keys[position], @limit)
  }

  var found = List<Size>()
  for position, keys in @keys {
    if pattern.reaches(keys, @limit) { found.push(position) }
  }

  found
}

pub fn Source.lines_like(self, pattern: Pattern) -> List<Line> {
  @matches(pattern).map(position => @lines[position])
}

// Returns the sentences that the thread shows on.
pub fn Source.lines_with(self, thread: Thread) -> List<Line> {
  @lines_like(Pattern(thread.question.source, thread.question.phrase))
}

pub fn shows_on(thread: Thread, line: Line, limit: Int) -> Bool {
  not Source.of_lines([line], limit).lines_with(thread).is_empty()
}
