// How far each of a manual's translators has got, and whether it's ready to deliver.
import fields
import server/backend { User }
import ./access { Pass }
import ./cards { Cards }
import ./changes { Change }
import ./manuals { Overview }
import ./rechecks { Recheck }
import ./sign_offs { Basis }
import ./state { ConfirmationKey, State }
import ./status { Status }
import ./team { Translator }

pub data Progress {
  key id: Text,
  name: Text,
  language: Text,
  due: Int,
  applied: Int,
  reopened: Int,
  status: Status,
  signed_at: Moment?,  // when they last signed off, even if that has lapsed
}

pub Progress is fields.Fields

spec fn may_be_delivered(db: State, manual_id: Str) -> Bool {
  db.manuals.row(manual_id) is some(manual)
    and manual.outline.size > 0
    and (any id: Text { db.team.row((manual_id, id)) is not none })
    and (every id: Text {
      if db.team.row((manual_id, id)) is not none { status.is_signed_off(db, manual_id, id) }
    })
    and cards.are_all_answered(db, manual_id)
}

spec fn Progress.is_true(self, db: State, manual_id: Str) -> Bool {
  db.team.row((manual_id, @id)) == @language
    and (@status is :signed_off) == status.is_signed_off(db, manual_id, @id)
    and (@status is :working) == (db.sign_offs.row((manual_id, @id)) is none)
}

spec fn is_whole_team(everyone: [Progress], db: State, manual_id: Str) -> Bool {
  (every row in everyone { row.is_true(db, manual_id) }) and every id: Text {
    if db.team.row((manual_id, id)) is not none { everyone.any(row => row.id == id) }
  }
}

// `to_check` has what each of the manual's signers has to check again.
fn Progress.new(
  db: State,
  all: Cards,
  translator: Translator,
  to_check: [ConfirmationKey],
) -> Progress {
  proved require all.are_all_of(db)
  proved require status.is_enough_for(to_check, db, all.manual_id, translator.id)
  claim result.id == translator.id
  claim if db.team.row((all.manual_id, translator.id)) == translator.language {
    result.is_true(db, all.manual_id)
  }

  Translator { id, name, language } = translator
  tally = all.tally(db, id)
  Progress {
    id,
    name,
    language,
    due: tally.applied + tally.left,
    applied: tally.applied,
    reopened: tally.reopened,
    status: Status(db, all.manual_id, id, tally, to_check),
    signed_at: db.sign_offs.get((all.manual_id, id))?.at,
  }
}

fn rows(db: State, pass: Pass, all: Cards) -> List<Progress> {
  proved require all.manual_id == pass.manual_id and all.are_all_of(db)
  claim is_whole_team(result, db, pass.manual_id)

  everyone = team.translators(db, pass)
  signers = everyone.map(it => it.id).filter(id => db.has_signature(pass.manual_id, id))
  to_check = all.to_check(db, signers)
  everyone.map(it => Progress(db, all, it, to_check))
}

pub data Readiness {
  is_ready: Bool,
  signed_off: Int,
  translators: Int,
  has_sentences: Bool,
  awaits_answer: Bool,
}

fn Readiness.new(db: State, all: Cards, everyone: [Progress]) -> Readiness {
  proved require all.are_all_of(db) and is_whole_team(everyone, db, all.manual_id)
  claim result.is_ready == may_be_delivered(db, all.manual_id)

  (signed_off, translators) = (everyone.count(row => row.status is :signed_off), everyone.size)
  (has_sentences, awaits_answer) = (not all.lines.is_empty(), all.has_unanswered(db))
  is_ready = has_sentences and translators > 0 and signed_off == translators and not awaits_answer
  Readiness { is_ready, signed_off, translators, has_sentences, awaits_answer }
}

export query readiness(user: User, db: State, manual_id: Text) -> Readiness {
  claim if succeeds { result.is_ready == may_be_delivered(db, manual_id) }

  pass = access.open(db, user, manual_id)
  all = Cards(db, pass)
  Readiness(db, all, rows(db, pass, all))
}

// This is all of the Team tab, so that a translator signs for just what they're shown.
pub data Report {
  manual: Overview,
  readiness: Readiness,
  team: List<Progress>,
  mine: Progress?,
  changes: List<Change>,  // since the reader's last sign-off
  rechecks: List<Recheck>,
  basis: Basis,
}

export query report(user: User, db: State, manual_id: Text) -> Report {
  claim if succeeds { is_whole_team(result.team, db, manual_id) }
  claim if succeeds { result.readiness.is_ready == may_be_delivered(db, manual_id) }
  claim if succeeds {
    rechecks.is_whole_list(result.rechecks, db, manual_id, user.id)
  }

  // Its button signs for just the edition and the list that it shows, in the language of its
  // heading.
  claim if succeeds {
    db.manuals.row(manual_id)?.edition == result.basis.edition
      and result.basis.language == db.team.row((manual_id, user.id))
      and result.manual.language == result.basis.language
      and result.basis.lists_just(result.rechecks)
  }

  pass = access.open(db, user, manual_id)
  all = Cards(db, pass)
  everyone = rows(db, pass, all)
  mine = everyone.first_where(row => row.id == user.id)
  changed = pass.signed_wordings(db).map(signed => changes.since(signed, all.lines)) else []
  to_check = rechecks.list(db, pass, all)
  Report {
    manual: Overview(db, pass),
    readiness: Readiness(db, all, everyone),
    team: everyone,
    mine,
    changes: changed,
    basis: Basis(pass, to_check),
    rechecks: to_check,
  }
}
