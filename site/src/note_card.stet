// A thread, as it's shown in the margin beside a sentence.
import ../../src/manuals { Overview }
import ../../src/notes { Place }
import ../../src/reader { Note }
import ./confirming { Confirming }
import ./marked_text { Differences, Tone }

pub view NoteCard(manual: Overview, number: Int, note: Note) {
  live thread = note.thread

  <article class="note tone-{tone(note).name}">
    <div class="row">
      <h3 class="source" dir="auto">
        <a href="/manuals/{manual.id}/questions/{@thread.id}">"“{@thread.phrase}”"</a>
      </h3>
      <small class="muted likeness">{likeness(note.place)}</small>
      if @thread.answer is none {
        if manual.may_manage {
          <a class="button small end" href="/manuals/{manual.id}/questions/{@thread.id}">
            "Answer"
          </a>
        } else {
          <span class="badge warning end">"No answer yet"</span>
        }
      }
    </div>
    <p class="question" dir="auto">{@thread.question.text}</p>
    if @thread.answer is some(answer) { <p class="answer" dir="auto">{answer.text}</p> }
    if marked_text.has_differences(note.place.comparison) {
      <Differences comparison={note.place.comparison}/>
    }
    <Confirming manual_id={manual.id} phrase={@thread.phrase} number={number} place={note.place}/>
  </article>
}

pub fn tone(note: Note) -> Tone {
  if note.thread.answer is none { return :waiting }
  match note.place.my_standing {
    none | some(:applied) => :settled
    some(:answer_changed | :sentence_changed) => :reopened
    else => :urgent
  }
}

pub fn likeness(place: Place) -> Text {
  if not place.was_asked_here { return marked_text.describe(place.comparison) }
  if marked_text.has_differences(place.comparison) {
    "Asked here, since reworded"
  } else {
    "Asked here"
  }
}
