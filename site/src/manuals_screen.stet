// The first screen lists the manuals that someone works on.
import icons { Icon }
import router
import ../../src/account
import ../../src/board
import ../../src/manuals { Overview }
import ../../src/progress
import ./delivery { Delivery }
import ./layout { Field, FormDialog, Shell }

view ManualsScreen() at "/" in Shell {
  live overviews = await Server.manuals.list()
  live is_manager = await Server.account.is_manager()
  var is_creating = false

  <title>"Manuals"</title>
  <header>
    <h1>"Manuals"</h1>
    if @is_manager {
      <button class="primary" on.click={@is_creating = true}>
        <Icon name={icons.plus}/>"New manual"
      </button>
    }
  </header>
  if @overviews.is_empty() {
    <p class="empty">
      if @is_manager {
        "Start a manual, paste in its sentences, and put its translators on the team."
      } else {
        "Your manuals will be here as soon as a manager puts you on a team."
      }
    </p>
  }
  <div class="manual-cards">
    for manual in @overviews { <ManualCard manual={manual}/> }
  </div>
  if @is_creating { <NewManualDialog on.close={@is_creating = false}/> }
}

view ManualCard(manual: Overview) {
  live questions = Server.board.list(manual.id)
  live readiness = Server.progress.readiness(manual.id)

  <a class="card manual-card" href="/manuals/{manual.id}">
    <h2>{manual.settings.title}</h2>
    if manual.has_lapsed_signature {
      <p class="status danger lapse">"Your sign-off has lapsed"</p>
    }
    if @questions is some(rows) {
      unanswered = rows.count(row => row.answer.is_empty())
      (left, reopened) = (rows.sum(row => row.left_for_me), rows.sum(row => row.reopened_for_me))
      <p class="muted">
        if manual.language is some(language) { "{language} · " }
        {rows.size.with_noun("question", "questions")}
      </p>
      <div class="row">
        if unanswered > 0 { <span class="badge warning">"{unanswered} unanswered"</span> }
        if left > 0 { <span class="badge primary">"{left} to apply"</span> }
        if reopened > 0 { <span class="badge danger">"{reopened} reopened"</span> }
      </div>
    }
    if @readiness is some(readiness) { <Delivery readiness={readiness}/> }
  </a>
}

view NewManualDialog(on.close) {
  <FormDialog aria-label="Start a manual" on.close={on.close()}>
    <form
      on.submit={
        id = await Server.manuals.create(form)
        router.push("/manuals/{id}")
      }
    >
      <h2>"Start a manual"</h2>
      <Field label="Title" name="title" required autofocus autocomplete="off"/>
      <Field label="Words that may differ" name="limit" inputmode="numeric" value="2" required/>
      <LimitHint/>
      <footer>
        <button type="button" on.click={on.close()}>"Cancel"</button>
        <button class="primary">"Create manual"</button>
      </footer>
    </form>
  </FormDialog>
}

pub view LimitHint() {
  <small class="muted">
    "A question spreads to each sentence that has its phrase, and no more than this many words added, removed or changed. A symbol, such as + or %, is a word. All numbers are alike, and case doesn't count, though ß isn't SS and ı isn't I. "
    "Single letters joined by points are one word, so A.C. is like AC, and a hyphen or an apostrophe inside a word is part of it. Other punctuation isn't counted, but it parts words, so on/off and screw(s) are two each."
  </small>
}
