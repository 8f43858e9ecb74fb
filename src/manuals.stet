// Starting a manual, and the list of them.
import calls { Edit }
import json { Json }
import server/backend { Staff, Tx, User }
import ./access { Pass }
import ./state { Limit, Manual, State, Title }

pub data Settings { title: Title, limit: Limit }

// A manual as one person sees it. `language` is theirs, if they're on its team.
pub data Overview {
  key id: Text,
  settings: Settings,
  may_manage: Bool,
  language: Text?,
  has_lapsed_signature: Bool,  // This isn't their whole status (status.stet).
}

// A page that was open before a deploy reads the reply by this name.
pub Overview is Json { has_lapsed_signature as "has_lapsed" }

fn Settings.new(manual: Manual) -> Settings {
  Settings { title: manual.title, limit: manual.limit }
}

pub fn Overview.new(db: State, pass: Pass) -> Overview {
  Overview {
    id: pass.manual_id,
    settings: Settings(pass.manual),
    may_manage: pass.is_manager,
    language: pass.language,
    has_lapsed_signature: db.has_lapsed_signature(pass.manual_id, pass.user_id),
  }
}

export query list(user: User, db: State) -> List<Overview> {
  claim if succeeds {
    every it in result { access.may_open(db, user, it.id) }
  }

  access.open_all(db, user).map(pass => Overview(db, pass))
}

export query overview(user: User, db: State, manual_id: Text) -> Overview {
  Overview(db, access.open(db, user, manual_id))
}

export mutation create(_: Staff, edit db: State, edit tx: Tx, settings: Settings) -> Text {
  id = tx.new_id()
  db.manuals.insert(id, Manual { title: settings.title, limit: settings.limit })
  id
}

export mutation configure(
  staff: Staff,
  edit db: State,
  manual_id: Text,
  change: Edit<Settings>,
) -> Settings {
  pass = access.manage(db, staff, manual_id)
  settings = change.over(Settings(pass.manual))
  db.manuals.put(manual_id, Manual { ..pass.manual, title: settings.title, limit: settings.limit })
  if settings.limit != pass.manual.limit { db.begin_edition(manual_id) }
  settings
}
