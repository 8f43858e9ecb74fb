// One thread: what was asked and answered, and each sentence that it shows on or is taken off.
import calls
import ../../src/manuals
import ../../src/sentences { Line }
import ../../src/taking_off { Spot }
import ../../src/team { Translator }
import ../../src/threads { CardWithLine }
import ./answer_panel { AnswerPanel }
import ./confirming { Confirming }
import ./layout { Shell }
import ./manual_header { ManualHeader }
import ./margin_card
import ./marked_text { Differences, Highlight, Highlighted }
import ./post { Post }
import ./sentence_link { SentenceLink }

view ThreadScreen(
  manual_id: Text,
  thread_id: Text,
) at "/manuals/{manual_id}/questions/{thread_id}" in Shell {
  live thread = await Server.threads.detail(manual_id, thread_id)
  live manual = @thread.manual

  <ManualHeader manual={@manual} section={:questions}/>
  <div class="thread">
    <div class="stack">
      <p class="source quotation" dir="auto">
        <Highlighted
          text={@thread.asked_about}
          highlights={[Highlight { span: @thread.phrase, tone: :waiting }]}
        />
      </p>
      <Post post={@thread.summary.question} verb="asked"/>
      <AnswerPanel key={thread_id} manual={@manual} thread={@thread}/>
    </div>
    <div class="stack">
      <h2>"On {@thread.cards.size.with_noun("sentence", "sentences")}"</h2>
      if @thread.cards.is_empty() {
        <p class="empty">"This thread no longer shows on any sentence."</p>
      }
      <ul class="sentence-list" tabindex="-1">
        for listed in @thread.cards key listed.line.id {
          <CardRow manual={@manual} phrase={@thread.summary.phrase} listed={listed}/>
        }
      </ul>
      if not @thread.taken_off.is_empty() {
        <h2>"Taken off"</h2>
        <ul class="sentence-list" tabindex="-1">
          for line in @thread.taken_off {
            <TakenOffRow manual={@manual} thread_id={thread_id} line={line}/>
          }
        </ul>
      }
    </div>
  </div>
}

view CardRow(manual: manuals.Overview, phrase: Text, listed: CardWithLine) {
  live number = listed.line.number

  <li class="card-row">
    <div class="row">
      <SentenceLink manual_id={manual.id} number={@number}/>
      <small class="muted">{margin_card.likeness(listed.card)}</small>
      if manual.may_manage and not listed.card.was_asked_here {
        <TakeOffButton
          manual_id={manual.id}
          thread_id={listed.card.target.thread_id}
          line={listed.line}
        />
      }
    </div>
    <Differences comparison={listed.card.comparison}/>
    <Confirming manual_id={manual.id} phrase={phrase} number={@number} card={listed.card}/>
    <YetToApply translators={listed.yet_to_apply}/>
  </li>
}

view TakeOffButton(manual_id: Text, thread_id: Text, line: Line) {
  live decision = calls.deciding_on(spot(thread_id, line))

  <button
    class="small end"
    aria-label="Doesn't fit here, in sentence {line.number}"
    on.click={await Server.taking_off.take_off(manual_id, @decision.seen)}
  >
    "Doesn't fit here"
  </button>
}

view TakenOffRow(manual: manuals.Overview, thread_id: Text, line: Line) {
  live decision = calls.deciding_on(spot(thread_id, line))

  <li class="taken-off">
    <div class="row">
      <SentenceLink manual_id={manual.id} number={line.number}/>
      if manual.may_manage {
        <button
          class="small end"
          aria-label="Put back on sentence {line.number}"
          on.click={await Server.taking_off.put_back(manual.id, @decision.seen)}
        >
          "Put back"
        </button>
      }
    </div>
    <p class="source muted" dir="auto">{line.text}</p>
  </li>
}

fn spot(thread_id: Str, line: Line) -> Spot {
  Spot { thread_id, sentence_id: line.id, revision: line.revision }
}

const max_names_shown = 5

view YetToApply(translators: List<Translator>) {
  // This is one text, since a tag for each name takes a minute to draw on 2,000 sentences.
  names = translators.map(it => Text("{it.name} ({it.language})")).join(", ")

  if translators.size > max_names_shown {
    <details class="muted yet-to-apply">
      <summary>"{translators.size} have yet to apply it"</summary>
      <p>{names}</p>
    </details>
  } else if not translators.is_empty() {
    <p class="muted yet-to-apply"><strong>"Yet to apply: "</strong>{names}</p>
  }
}
