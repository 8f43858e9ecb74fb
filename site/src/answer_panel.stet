// A thread's answer, with the form in which a manager gives or changes it.
import editing { Draft }
import ../../src/manuals { Overview }
import ../../src/threads { ThreadDetail }
import ./post { Post }

pub view AnswerPanel(manual: Overview, thread: ThreadDetail) {
  // The form stays open if another manager answers first, so that nothing typed is lost.
  var is_editing = manual.may_manage and thread.summary.answer is none

  <div class="card stack answer-panel" class.answered={thread.summary.answer is not none}>
    if thread.summary.answer is some(answer) {
      <div class="current-answer"><Post post={answer} verb="answered"/></div>
    } else if not @is_editing {
      <p class="muted">"Waiting for a manager's answer."</p>
    }
    if @is_editing {
      <AnswerForm manual_id={manual.id} thread={thread} on.close={@is_editing = false}/>
    } else if manual.may_manage {
      <div><button class="small" on.click={@is_editing = true}>"Change the answer"</button></div>
    }
    if not thread.earlier_answers.is_empty() {
      <details>
        <summary>
          {thread.earlier_answers.size.with_noun("earlier answer", "earlier answers")}
        </summary>
        <div class="stack muted">
          for i, earlier in thread.earlier_answers key i {
            <Post post={earlier} verb="had answered"/>
          }
        </div>
      </details>
    }
  </div>
}

view AnswerForm(manual_id: Text, thread: ThreadDetail, on.close) {
  var draft = Draft.of(Text(thread.summary.answer?.text else ""))

  <form
    edits={edit @draft}
    key={thread.summary.id}
    on.submit={
      await Server.threads.answer(manual_id, thread.summary.id, form)
      on.close()
    }
  >
    <div>
      <label>
        "Your answer" <textarea value={edit @draft} dir="auto" required autofocus></textarea>
      </label>
    </div>
    confirmed = thread.cards.sum(it => it.card.applied_count)
    if confirmed > 0 {
      <p class="alert warning">
        "A change will reopen {confirmed.with_noun("confirmation", "confirmations")}."
      </p>
    }
    <footer>
      if thread.summary.answer is not none {
        <button type="button" on.click={on.close()}>"Cancel"</button>
      }
      <button class="primary">"Share the answer"</button>
    </footer>
  </form>
}
