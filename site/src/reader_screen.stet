// The manual itself, with each thread beside the sentences that it's on.
import icons { Icon }
import extra/data_table/pagination { Pagination }
import ../../src/reader
import ./layout { Shell }
import ./manual_header { ManualHeader }
import ./sentence_dialogs { AddSentencesDialog }
import ./sentence_row { SentenceRow }

view ReaderScreen(
  manual_id: Text,
  edit search: Text = "",
  edit page: Int = 1,
  edit only_left: Bool = false,
) at "/manuals/{manual_id}" in Shell {
  live shown = await Server.reader.page(manual_id, @search, @page, @only_left)
  live manual = @shown.manual
  var is_adding = false

  <ManualHeader manual={@manual} section={:text}/>
  <div class="row reader-tools" id="reader-tools">
    if @manual.language is not none {
      <label>
        <input type="checkbox" role="switch" checked={edit @only_left} on.change={@page = 1}/>
        "Only what's left for me"
      </label>
    }
    <input
      type="search"
      class="end"
      aria-label="Search the sentences"
      placeholder="Search the sentences"
      value={edit @search}
      on.input={@page = 1}
    />
    if @manual.may_manage {
      <button class="primary" on.click={@is_adding = true}>
        <Icon name={icons.plus}/>"Add sentences"
      </button>
    }
  </div>
  if @shown.entries.is_empty() {
    <p class="empty">{why_empty(@search, @only_left and @manual.language is not none)}</p>
  }
  <ol class="sheet" tabindex="-1">
    for entry in @shown.entries key entry.line.id { <SentenceRow manual={@manual} entry={entry}/> }
  </ol>
  if @shown.page_count > 1 {
    <Pagination
      page={@shown.number}
      page_count={@shown.page_count}
      on.change={
        @page = value
        Window.scroll_to("reader-tools")
      }
    />
  }
  if @is_adding {
    <AddSentencesDialog manual_id={manual_id} on.close={@is_adding = false}/>
  }
}

fn why_empty(search: Str, only_left: Bool) -> Text {
  if only_left {
    return if search.is_blank() {
      "Nothing is left for you."
    } else {
      "Nothing that's left for you matches that search."
    }
  }

  if not search.is_blank() { return "No sentence here matches that search." }
  "This manual has no sentences yet."
}
