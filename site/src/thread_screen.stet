// One thread: what was asked and answered, and each sentence that it shows on.
import ../../share/paging
import ../../src/manuals
import ../../src/team { Translator }
import ../../src/threads { Appearance }
import ./answer_panel { AnswerPanel }
import ./confirming { Confirming }
import ./layout { Shell }
import ./manual_header { ManualHeader }
import ./marked_text { Differences, Highlight, Highlighted }
import ./note_card
import ./post { Post }

view ThreadScreen(
  manual_id: Text,
  thread_id: Text,
) at "/manuals/{manual_id}/questions/{thread_id}" in Shell {
  live thread = await Server.threads.detail(manual_id, thread_id)
  live manual = @thread.manual

  <ManualHeader manual={@manual} section={:questions}/>
  <div class="thread">
    <div class="stack">
      <p class="source quotation" dir="auto">
        <Highlighted
          text={@thread.asked_about}
          highlights={[Highlight { span: @thread.phrase, tone: :waiting }]}
        />
      </p>
      <Post post={@thread.summary.question} verb="asked"/>
      <AnswerPanel key={thread_id} manual={@manual} thread={@thread}/>
    </div>
    <div class="stack">
      <h2>"On {@thread.appearances.size.with_noun("sentence", "sentences")}"</h2>
      if @thread.appearances.is_empty() {
        <p class="empty">"This thread no longer shows on any sentence."</p>
      }
      <ul class="appearances" tabindex="-1">
        for appearance in @thread.appearances key appearance.line.id {
          <AppearanceRow manual={@manual} phrase={@thread.summary.phrase} appearance={appearance}/>
        }
      </ul>
    </div>
  </div>
}

view AppearanceRow(manual: manuals.Overview, phrase: Text, appearance: Appearance) {
  live number = appearance.line.number

  <li class="appearance">
    <div class="row">
      <a href="/manuals/{manual.id}?page={paging.page_of(@number)}#sentence-{@number}">
        "Sentence {@number}"
      </a>
      <small class="muted">{note_card.likeness(appearance.place)}</small>
    </div>
    <Differences comparison={appearance.place.comparison}/>
    <Confirming manual_id={manual.id} phrase={phrase} number={@number} place={appearance.place}/>
    <YetToApply translators={appearance.yet_to_apply}/>
  </li>
}

const max_names_shown = 5

view YetToApply(translators: List<Translator>) {
  // This is one text, since a tag for each name takes a minute to draw on 2,000 sentences.
  names = translators.map(it => Text("{it.name} ({it.language})")).join(", ")

  if translators.size > max_names_shown {
    <details class="muted yet-to-apply">
      <summary>"{translators.size} have yet to apply it"</summary>
      <p>{names}</p>
    </details>
  } else if not translators.is_empty() {
    <p class="muted yet-to-apply"><strong>"Yet to apply: "</strong>{names}</p>
  }
}
