// A thread, as it's shown in the margin beside a sentence.
import ../../src/notes { Place, SignedPost }
import ../../src/reader { Note }
import ./marked_text { Differences }

pub view NoteCard(note: Note) {
  live thread = note.thread

  <article class="note tone-waiting">
    <h3 class="source" dir="auto">"“{@thread.phrase}”"</h3>
    <p class="question" dir="auto">{@thread.question.text}</p>
    if marked_text.has_differences(note.place.comparison) {
      <Differences comparison={note.place.comparison}/>
    }
    <div class="row">
      <small class="muted likeness">{likeness(note.place)}</small>
    </div>
  </article>
}

pub fn likeness(place: Place) -> Text {
  if not place.was_asked_here { return marked_text.describe(place.comparison) }
  if marked_text.has_differences(place.comparison) {
    "Asked here, since reworded"
  } else {
    "Asked here"
  }
}
