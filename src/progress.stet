// How far each of a manual's translators has got.
import fields
import server/backend { User }
import ./access { Pass }
import ./cards { Cards }
import ./changes { Change }
import ./manuals { Overview }
import ./sign_offs { Basis }
import ./state { State }
import ./team { Translator }

pub type Status = working | lapsed | signed_off

pub data Progress {
  key id: Text,
  name: Text,
  language: Text,
  due: Int,
  applied: Int,
  reopened: Int,
  status: Status,
  signed_at: Moment?,  // when they last signed off, even if that has lapsed
}

pub Progress is fields.Fields

fn Progress.new(db: State, pass: Pass, all: Cards, translator: Translator) -> Progress {
  Translator { id, name, language } = translator
  tally = all.tally(db, id)
  signed_at = db.sign_offs.get((pass.manual_id, id))?.at

  // No call gives someone a card and leaves their sign-off standing, but a release that cuts words
  // differently could.
  status: Status = if db.is_signed_off(pass.manual_id, id) and tally.left == 0 {
    :signed_off
  } else if signed_at is none {
    :working
  } else {
    :lapsed
  }

  Progress {
    id,
    name,
    language,
    due: tally.applied + tally.left,
    applied: tally.applied,
    reopened: tally.reopened,
    status,
    signed_at,
  }
}

// This is all of the Team tab, so that a translator signs for just what they're shown.
pub data Report {
  manual: Overview,
  team: List<Progress>,
  mine: Progress?,
  changes: List<Change>,  // since the reader's last sign-off
  basis: Basis,
}

export query report(user: User, db: State, manual_id: Text) -> Report {
  pass = access.open(db, user, manual_id)
  all = Cards(db, pass)
  rows = team.translators(db, pass).map(translator => Progress(db, pass, all, translator))
  mine = rows.first_where(row => row.id == user.id)
  changed = pass.signed_wordings(db).map(signed => changes.since(signed, all.lines)) else []
  Report { manual: Overview(db, pass), team: rows, mine, changes: changed, basis: Basis(pass) }
}
