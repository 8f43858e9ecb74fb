// A card, as it's shown in the margin beside its sentence.
import ../../src/cards { Card }
import ../../src/manuals { Overview }
import ../../src/summary { Summary }
import ./confirming { Confirming }
import ./marked_text { Differences, Tone }

pub view MarginCard(manual: Overview, number: Int, thread: Summary, card: Card) {
  <article class="margin-card tone-{tone(thread, card).name}">
    <div class="row">
      <h3 class="source" dir="auto">
        <a href="/manuals/{manual.id}/questions/{thread.id}">"“{thread.phrase}”"</a>
      </h3>
      <small class="muted likeness">{likeness(card)}</small>
      if thread.answer is none {
        if manual.may_manage {
          <a class="button small end" href="/manuals/{manual.id}/questions/{thread.id}">"Answer"</a>
        } else {
          <span class="badge warning end">"No answer yet"</span>
        }
      }
    </div>
    <p class="question" dir="auto">{thread.question.text}</p>
    if thread.answer is some(answer) { <p class="answer" dir="auto">{answer.text}</p> }
    if marked_text.has_differences(card.comparison) {
      <Differences comparison={card.comparison}/>
    }
    <Confirming manual_id={manual.id} phrase={thread.phrase} number={number} card={card}/>
  </article>
}

pub fn tone(thread: Summary, card: Card) -> Tone {
  if thread.answer is none { return :waiting }
  match card.my_standing {
    none | some(:applied) => :settled
    some(:answer_changed | :sentence_changed) => :reopened
    else => :urgent
  }
}

pub fn likeness(card: Card) -> Text {
  if not card.was_asked_here { return marked_text.describe(card.comparison) }
  if marked_text.has_differences(card.comparison) {
    "Asked here, since reworded"
  } else {
    "Asked here"
  }
}
