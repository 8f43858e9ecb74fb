// A manual's source sentences, which a manager enters.
import calls { Edit, Seen }
import unicode
import server/backend { Staff, Tx, User }
import server/private_rows { Private }
import ./access { Pass }
import ./state { Manual, max_sentences, Sentence, SentenceText, State }

// A sentence as the page gets it. `number` is its place in the manual, from 1.
pub data Line { key id: Text, number: Int, text: Text, is_heading: Bool, revision: Int }

fn Line.new(id: Str, position: Size, sentence: Sentence) -> Line {
  Sentence { text, is_heading, revision } = sentence
  Line { id, number: position + 1, text, is_heading, revision }
}

pub fn lines(db: State, pass: Pass) -> List<Line> {
  claim if succeeds { result.map(line => line.id) == pass.manual.outline }
  claim if succeeds {
    every i, line in result { line.number == i + 1 }
  }

  claim if succeeds and pass.is_from(db) {
    every line in result { is_saved(line, db, pass.manual_id) }
  }

  var all = List<Line>()
  for position, id in pass.manual.outline {
    sentence = pass.sentence(db, id) catch _ { panic("each id in the outline has a sentence") }
    all.push(Line(id, position, sentence))
  }

  all
}

// Whether the line is the sentence that has its number, as that's saved now.
pub spec fn is_saved(line: Line, db: State, manual_id: Str) -> Bool {
  db.manuals.row(manual_id) is some(manual)
    and manual.outline.get(line.number - 1) == line.id
    and access.saved_sentence(db, manual_id, line.id) is some(sentence)
    and (line.text, line.revision) == (sentence.text, sentence.revision)
}

pub fn line_with_id(db: State, pass: Pass, id: Str) -> Line {
  Line(id, position_of(pass.manual, id), pass.sentence(db, id))
}

fn position_of(manual: Manual, id: Str) -> Size {
  manual.outline.find(id) else fail calls.not_found("That sentence has been deleted.")
}

// Adds a sentence for each line, after `after_id` or else at the end, and returns how many.
export mutation add(
  staff: Staff,
  edit db: State,
  edit tx: Tx,
  manual_id: Text,
  after_id: Text?,
  text: Text,
) -> Int {
  var manual = copy access.manage(db, staff, manual_id).manual
  added = parse(text)
  room = max_sentences - manual.outline.size
  if added.size > room {
    fail calls.invalid(
      "This manual has room for {room.with_commas()} more sentences.",
      field: "text",
    )
  }

  start = if after_id is some(id) { position_of(manual, id) + 1 } else { manual.outline.size }
  for offset, sentence in added {
    invariant manual.outline.size == max_sentences - room + offset

    id = tx.new_id()
    db.sentences.insert((manual_id, id), Private(manual_id, sentence))
    manual.outline.insert(start + offset, id)
  }

  db.manuals.put(manual_id, manual)
  db.begin_edition(manual_id)
  added.size
}

// A new revision reopens the answers on the sentence, so saving the same text doesn't make one.
export mutation reword(
  staff: Staff,
  edit db: State,
  manual_id: Text,
  id: Text,
  change: Edit<Text>,
) -> Text {
  saved = access.manage(db, staff, manual_id).sentence(db, id)
  text = SentenceText.of(Text(unicode.trim(change.over(saved.text))))
    else fail calls.invalid("Enter a sentence of up to 500 characters.")

  if text != saved.text {
    reworded = Sentence { ..saved, text, revision: saved.revision + 1 }
    db.sentences.put((manual_id, id), Private(manual_id, reworded))
    db.begin_edition(manual_id)
  }

  text
}

// What was on a manager's screen when they deleted. It leaves out the sentence's number, since one
// that has only moved hasn't changed.
pub data SeenSentence { id: Text, revision: Int }

// A thread that began here stays, since it may be on other sentences too.
export mutation delete(staff: Staff, edit db: State, manual_id: Text, seen: Seen<SeenSentence>) {
  spec shown = seen.value

  // A deletion is refused from a screen that's older than a rewording, and otherwise it never is.
  claim succeeds
    == (access.may_open(old db, User.of_staff(staff), manual_id)
      and (old db).manuals.row(manual_id)?.outline.has(shown.id) == true
      and access.saved_sentence(old db, manual_id, shown.id)?.revision == shown.revision)

  // Nobody deletes any sentence but the one that they saw.
  claim if succeeds { db.sentences.row((manual_id, shown.id)) is none }
  claim db.sentences.differs_only_at((old db).sentences, (manual_id, shown.id))

  (pass, id) = (access.manage(db, staff, manual_id), seen.value.id)
  seen.check_unchanged(SeenSentence { id, revision: line_with_id(db, pass, id).revision })
  outline = pass.manual.outline.filter(other => other != id)
  db.manuals.put(manual_id, Manual { ..pass.manual, outline })
  db.sentences.remove((manual_id, id))
  db.begin_edition(manual_id)
  db.remove_stray_confirmations(manual_id)
}

// Blank lines are skipped, and one that begins with # and a space is a heading, as in Markdown.
fn parse(text: Str) -> List<Sentence> {
  var parsed = List<Sentence>()
  for index, untrimmed in text.lines() {
    line = unicode.trim(untrimmed)
    if line.is_empty() { continue }

    heading = heading_in(line)
    wording = SentenceText.of(Text(heading else line)) else {
      message: Text = "Line {index + 1} has over 500 characters. Put each sentence on its own line."
      fail calls.invalid(message, field: "text")
    }

    parsed.push(Sentence { text: wording, is_heading: heading is not none })
  }

  if parsed.is_empty() {
    fail calls.invalid("Enter at least one sentence.", field: "text")
  }

  parsed
}

fn heading_in(line: Str) -> Str? {
  (marker, rest) = line.cut(' ')
  if marker.bytes.all(byte => byte == '#') { unicode.trim(try rest) } else { none }
}
