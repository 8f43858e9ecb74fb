// Where a translator stands on one sentence, and the button that confirms.
import calls
import icons { Icon }
import ../../src/cards { Card }
import ../../src/confirmations

pub view Confirming(manual_id: Text, phrase: Text, number: Int, card: Card) {
  live decision = calls.deciding_on(card.target)

  if card.answer_i_applied is some(earlier) {
    <small class="muted replaced">"You had applied: " <s>{earlier}</s></small>
  }
  if card.target.answer > 0 {
    <div class="row confirming" tabindex="-1">
      match card.my_standing {
        some(:answer_changed) => <span class="badge danger">"Answer changed"</span>
        some(:sentence_changed) => <span class="badge danger">"Sentence changed"</span>
        some(:applied) => <span class="badge success">"Applied"</span>
        else => {}
      }
      <small class="muted tally">"{card.applied_count} confirmed"</small>
      if card.my_standing is some(:applied) {
        <button
          class="ghost small end"
          aria-label="Undo “{phrase}” in sentence {number}"
          on.click={await Server.confirmations.undo(manual_id, @decision.seen)}
        >
          "Undo"
        </button>
      } else if card.my_standing is not none {
        <button
          class="small end"
          aria-label="I've applied “{phrase}” in sentence {number}"
          on.click={await Server.confirmations.confirm(manual_id, @decision.seen)}
        >
          <Icon name={icons.check}/>"I've applied this"
        </button>
      }
    </div>
  }
}
