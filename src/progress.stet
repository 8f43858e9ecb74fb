// How far each of a manual's translators has got.
import fields
import server/backend { User }
import ./access
import ./cards { Cards }
import ./manuals { Overview }
import ./state { State }
import ./team

pub data Progress {
  key id: Text,
  name: Text,
  language: Text,
  due: Int,
  applied: Int,
  reopened: Int,
}

pub Progress is fields.Fields

pub data Report { manual: Overview, team: List<Progress> }

export query report(user: User, db: State, manual_id: Text) -> Report {
  pass = access.open(db, user, manual_id)
  all = Cards(db, pass)
  rows = team.translators(db, pass).map(translator => {
    tally = all.tally(db, translator.id)
    Progress {
      id: translator.id,
      name: translator.name,
      language: translator.language,
      due: tally.applied + tally.left,
      applied: tally.applied,
      reopened: tally.reopened,
    }
  })

  Report { manual: Overview(pass), team: rows }
}
