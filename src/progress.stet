// How far each of a manual's translators has got, and whether it's ready to deliver.
import fields
import server/backend { User }
import ./access { Pass }
import ./cards { Cards }
import ./changes { Change }
import ./manuals { Overview }
import ./sign_offs { Basis }
import ./state { State }
import ./team { Translator }

pub type Status = working | lapsed | signed_off

pub data Progress {
  key id: Text,
  name: Text,
  language: Text,
  due: Int,
  applied: Int,
  reopened: Int,
  status: Status,
  signed_at: Moment?,  // when they last signed off, even if that has lapsed
}

pub Progress is fields.Fields

fn Progress.new(db: State, pass: Pass, all: Cards, translator: Translator) -> Progress {
  Translator { id, name, language } = translator
  tally = all.tally(db, id)
  signed_at = db.sign_offs.get((pass.manual_id, id))?.at

  // No call gives someone a card and leaves their sign-off standing, but a release that cuts words
  // differently could.
  status: Status = if db.is_signed_off(pass.manual_id, id) and tally.left == 0 {
    :signed_off
  } else if signed_at is none {
    :working
  } else {
    :lapsed
  }

  Progress {
    id,
    name,
    language,
    due: tally.applied + tally.left,
    applied: tally.applied,
    reopened: tally.reopened,
    status,
    signed_at,
  }
}

fn rows(db: State, pass: Pass, all: Cards) -> List<Progress> {
  team.translators(db, pass).map(translator => Progress(db, pass, all, translator))
}

pub data Readiness {
  is_ready: Bool,
  signed_off: Int,
  translators: Int,
  has_sentences: Bool,
  awaits_answer: Bool,
}

fn Readiness.new(all: Cards, everyone: [Progress]) -> Readiness {
  (signed_off, translators) = (everyone.count(row => row.status is :signed_off), everyone.size)
  (has_sentences, awaits_answer) = (not all.lines.is_empty(), all.has_unanswered())
  is_ready = has_sentences and translators > 0 and signed_off == translators and not awaits_answer
  Readiness { is_ready, signed_off, translators, has_sentences, awaits_answer }
}

export query readiness(user: User, db: State, manual_id: Text) -> Readiness {
  pass = access.open(db, user, manual_id)
  all = Cards(db, pass)
  Readiness(all, rows(db, pass, all))
}

// This is all of the Team tab, so that a translator signs for just what they're shown.
pub data Report {
  manual: Overview,
  readiness: Readiness,
  team: List<Progress>,
  mine: Progress?,
  changes: List<Change>,  // since the reader's last sign-off
  basis: Basis,
}

export query report(user: User, db: State, manual_id: Text) -> Report {
  pass = access.open(db, user, manual_id)
  all = Cards(db, pass)
  everyone = rows(db, pass, all)
  mine = everyone.first_where(row => row.id == user.id)
  changed = pass.signed_wordings(db).map(signed => changes.since(signed, all.lines)) else []
  Report {
    manual: Overview(db, pass),
    readiness: Readiness(all, everyone),
    team: everyone,
    mine,
    changes: changed,
    basis: Basis(pass),
  }
}
