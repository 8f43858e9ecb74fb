// Whether a manual is ready to deliver, or else what it's waiting for.
import icons { Icon }
import ../../src/progress { Readiness }

pub view Delivery(readiness: Readiness) {
  <p class="row delivery">
    if readiness.is_ready {
      <strong class="row success"><Icon name={icons.circle_check}/>"Ready to deliver"</strong>
    } else {
      <strong>"{readiness.signed_off} of {readiness.translators} signed off"</strong>
      if readiness.awaits_answer { <span class="status warning">"Waiting for an answer"</span> }
      if not readiness.has_sentences { <span class="status">"No sentences yet"</span> }
    }
  </p>
}
