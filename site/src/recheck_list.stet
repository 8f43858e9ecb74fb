// The answers that a translator applied to sentences which their threads are no longer on.
import ../../src/rechecks { Recheck }
import ./sentence_link { SentenceLink }

pub view RecheckList(manual_id: Text, rechecks: List<Recheck>) {
  <h3>"Check these again"</h3>
  <p>
    "You applied these answers, but their threads are no longer on these sentences. Check your translation of each. Signing off clears this list."
  </p>
  <ul class="review-list" tabindex="0" aria-label="Answers to check again">
    for recheck in rechecks key "{recheck.thread_id} {recheck.line.id}" {
      <li class="recheck">
        <div class="row">
          <SentenceLink manual_id={manual_id} number={recheck.line.number}/>
          <strong class="source" dir="auto">"“{recheck.phrase}”"</strong>
        </div>
        <p class="source differences" dir="auto">{recheck.line.text}</p>
        <p class="applied">
          <span class="muted">"You had applied: "</span><bdi>{recheck.answer}</bdi>
        </p>
      </li>
    }
  </ul>
}
