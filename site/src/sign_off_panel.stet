// Where a translator signs off a manual, or takes that back.
import calls
import icons { Icon }
import locale
import ../../src/progress { Progress, Report }
import ../../src/sign_offs
import ./change_list { ChangeList }
import ./recheck_list { RecheckList }

pub view SignOffPanel(report: Report, mine: Progress) {
  live manual_id = report.manual.id
  live decision = calls.deciding_on(report.basis)
  live left = mine.due - mine.applied

  <div class="card stack sign-off">
    <h2>
      match mine.status {
        :working => "Sign off {mine.language}"
        :lapsed => "Your sign-off for {mine.language} has lapsed"
        :signed_off => "You've signed off {mine.language}"
      }
    </h2>
    if mine.status is :lapsed {
      <ChangeList manual_id={@manual_id} changes={report.changes}/>
    }
    if not report.rechecks.is_empty() {
      <RecheckList manual_id={@manual_id} rechecks={report.rechecks}/>
    }
    if @left > 0 {
      <p>
        "You have {@left.with_noun("card", "cards")} to apply first. "
        <a href="/manuals/{@manual_id}?only_left=true">"See what's left"</a>
      </p>
    } else if mine.status is :signed_off {
      <p class="muted">
        "It will lapse if a sentence, an answer or the limit changes, and may if a thread is taken off or put back."
      </p>
    } else {
      <p class="muted">"No card is left for you. Sign off when your translation is finished."</p>
    }
    <div tabindex="-1">
      if mine.status is :signed_off {
        <button on.click={await Server.sign_offs.withdraw(@manual_id, @decision.seen)}>
          "Withdraw my sign-off"
        </button>
      } else {
        <button
          class.primary={@left == 0}
          on.click={await Server.sign_offs.sign(@manual_id, @decision.seen)}
        >
          <Icon name={icons.signature}/>"Sign off"
        </button>
      }
    </div>
  </div>
}

pub view StatusBadge(member: Progress) {
  <span class="sign-off-status">
    match member.status {
      :working => <span class="badge">"Working"</span>
      :lapsed => <span class="badge danger">"Lapsed"</span>
      :signed_off => <span class="badge success">"Signed off"</span>
    }
    if member.status is :signed_off and member.signed_at is some(at) {
      <small class="muted">{locale.date_time(at)}</small>
    }
  </span>
}
