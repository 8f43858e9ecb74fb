// One sentence of the manual, with its buttons and its margin.
import icons { Icon }
import widgets/menus
import ../../src/manuals { Overview }
import ../../src/reader { Entry }
import ../../src/sentences { Line }
import ./sentence_dialogs { AddSentencesDialog }

pub view SentenceRow(manual: Overview, entry: Entry) {
  live line = entry.line

  <li class="entry" class.heading={@line.is_heading} id="sentence-{@line.number}">
    <div class="paper">
      <span class="line-number">"{@line.number}"</span>
      if @line.is_heading {
        <h2 class="sentence" dir="auto">{@line.text}</h2>
      } else {
        <p class="sentence" dir="auto">{@line.text}</p>
      }
      <div class="tools">
        if manual.may_manage { <SentenceMenu manual_id={manual.id} line={@line}/> }
      </div>
    </div>
  </li>
}

view SentenceMenu(manual_id: Text, line: Line) {
  var is_adding = false

  <menus.Menu class="ghost icon small" aria-label="More for sentence {line.number}">
    view label() { <Icon name={icons.ellipsis}/> }
    <menus.MenuItem on.click={@is_adding = true}>"Add sentences below"</menus.MenuItem>
  </menus.Menu>
  if @is_adding {
    <AddSentencesDialog manual_id={manual_id} after_id={line.id} on.close={@is_adding = false}/>
  }
}
