// One sentence of the manual, with its buttons and its margin.
import calls
import icons { Icon }
import widgets/dialog
import widgets/menus
import ../../src/manuals { Overview }
import ../../src/reader { Entry }
import ../../src/sentences { Line, SeenSentence }
import ./ask_dialog { AskDialog }
import ./margin_card { MarginCard }
import ./marked_text { Highlight, Highlighted }
import ./sentence_dialogs { AddSentencesDialog, RewordDialog }

pub view SentenceRow(manual: Overview, entry: Entry) {
  live line = entry.line
  live highlights = entry.margin.filter_map(it => {
    Highlight { span: try it.card.comparison.phrase, tone: margin_card.tone(it.thread, it.card) }
  })

  var is_asking = false

  <li class="entry" class.heading={@line.is_heading} id="sentence-{@line.number}">
    <div class="paper">
      <span class="line-number">"{@line.number}"</span>
      if @line.is_heading {
        <h2 class="sentence" dir="auto">
          <Highlighted text={@line.text} highlights={@highlights}/>
        </h2>
      } else {
        <p class="sentence" dir="auto"><Highlighted text={@line.text} highlights={@highlights}/></p>
      }
      <div class="tools">
        <button
          class="ghost small"
          aria-label="Ask about sentence {@line.number}"
          on.click={@is_asking = true}
        >
          <Icon name={icons.message_circle_plus}/><span class="wide-only">"Ask"</span>
        </button>
        if manual.may_manage { <SentenceMenu manual_id={manual.id} line={@line}/> }
      </div>
    </div>
    if not entry.margin.is_empty() {
      <div class="margin">
        for it in entry.margin key it.thread.id {
          <MarginCard manual={manual} number={@line.number} thread={it.thread} card={it.card}/>
        }
      </div>
    }
    if @is_asking {
      <AskDialog manual_id={manual.id} entry={entry} on.close={@is_asking = false}/>
    }
  </li>
}

view SentenceMenu(manual_id: Text, line: Line) {
  live decision = calls.deciding_on(SeenSentence { id: line.id, revision: line.revision })
  var is_adding = false
  var is_rewording = false

  action delete() {
    skip if running

    // The question quotes this wording, whatever arrives while it's open.
    seen = @decision.seen
    if await dialog.confirm("Delete this sentence?", line.text, "Delete it", is_destructive: true) {
      await Server.sentences.delete(manual_id, seen)
    }
  }

  <menus.Menu class="ghost icon small" aria-label="More for sentence {line.number}">
    view label() { <Icon name={icons.ellipsis}/> }
    <menus.MenuItem on.click={@is_adding = true}>"Add sentences below"</menus.MenuItem>
    <menus.MenuItem on.click={@is_rewording = true}>"Reword"</menus.MenuItem>
    <menus.MenuItem on.click={delete()}>"Delete"</menus.MenuItem>
  </menus.Menu>
  if @is_rewording {
    <RewordDialog manual_id={manual_id} line={line} on.close={@is_rewording = false}/>
  }
  if @is_adding {
    <AddSentencesDialog manual_id={manual_id} after_id={line.id} on.close={@is_adding = false}/>
  }
}
