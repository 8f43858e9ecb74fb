// Picking a phrase and asking about it, with a preview of where the question will show.
import calls { Seen }
import widgets/toasts
import ../../src/asking { Selection }
import ../../src/reader { Entry }
import ./layout { FormDialog }
import ./marked_text { Differences }

pub view AskDialog(manual_id: Text, entry: Entry, on.close) {
  live line = entry.line
  live decision = calls.deciding_on(@line.text)

  // A selection is dropped if the sentence that it was made in is reworded.
  var picked: (Text, Selection)? = none
  live selection = if @picked is some((text, chosen)) and text == @line.text {
    some(chosen)
  } else {
    none
  }

  <FormDialog class="roomy" aria-label="Ask a question" on.close={on.close()}>
    <form
      on.submit={
        chosen = @selection else fail calls.invalid("Pick the words that you're asking about.")
        _ = await Server.asking.ask(manual_id, @line.id, @decision.seen, chosen, form)
        toasts.show("Your question is shared with every language.", kind: :success)
        on.close()
      }
    >
      <h2>"What's unclear in sentence {@line.number}?"</h2>
      <p class="muted">"Pick a word, or the first and last words of a phrase."</p>
      <WordPicker
        manual_id={manual_id}
        sentence_id={@line.id}
        selection={@selection}
        on.pick={@picked = (@line.text, after_click(@selection, value))}
      />
      if not entry.margin.is_empty() {
        <div class="alert stack already-asked">
          <strong>"Already asked"</strong>
          for asked in entry.margin key asked.thread.id {
            <p>"“{asked.thread.phrase}”: {asked.thread.question.text}"</p>
          }
        </div>
      }
      <div>
        <label>"Your question" <textarea name="text" dir="auto" required></textarea></label>
      </div>
      <div class="reach" role="status">
        if @selection is some(chosen) {
          <Reach manual_id={manual_id} sentence_id={@line.id} selection={chosen}/>
        } else {
          <p class="muted">"The sentences that your question will spread to are listed here."</p>
        }
      </div>
      <footer>
        <button type="button" on.click={on.close()}>"Cancel"</button>
        <button class="primary">"Ask for every language"</button>
      </footer>
    </form>
  </FormDialog>
}

// A second click stretches one word into a phrase, and a third starts over.
fn after_click(selection: Selection?, word: Size) -> Selection {
  if selection is some(Selection { first, last }) and first == last {
    return Selection { first: min(first, word), last: max(last, word) }
  }

  Selection { first: word, last: word }
}

view WordPicker(manual_id: Text, sentence_id: Text, selection: Selection?, on.pick: Size) {
  live choices = Server.asking.words_in(manual_id, sentence_id)

  <div class="word-picker source" role="group" aria-label="The phrase" dir="auto">
    for i, word in @choices else [] key i {
      <button
        type="button"
        class="plain"
        aria-pressed={selection is some(chosen) and chosen.first <= i <= chosen.last}
        on.click={on.pick(i)}
      >
        {word}
      </button>
    }
  </div>
}

view Reach(manual_id: Text, sentence_id: Text, selection: Selection) {
  live preview = Server.asking.preview(manual_id, sentence_id, selection)

  if @preview is some(preview) {
    if preview.total == 0 {
      <p class="muted">"No other sentence is close enough for now."</p>
    } else {
      <strong>
        "It will also show on {preview.total.with_noun("other sentence", "other sentences")}."
      </strong>
    }
    for similar in preview.first_few key similar.number {
      <div class="match">
        <small class="muted number">"{similar.number}"</small>
        <Differences comparison={similar.comparison}/>
      </div>
    }
  }
}
