// Who translates a manual, and into which language.
import calls { Seen }
import fields
import server/backend { Staff }
import ./access { Pass }
import ./account
import ./state { Language, State }

pub data Translator { key id: Text, name: Text, language: Text }

pub Translator is fields.Fields

pub fn translators(db: State, pass: Pass) -> List<Translator> {
  claim every it in result { db.team.row((pass.manual_id, it.id)) == it.language }
  claim every id: Text {
    if db.team.row((pass.manual_id, id)) is not none { result.any(it => it.id == id) }
  }

  everyone = db.team.all().under(pass.manual_id).map(row => {
    id = row.key().1
    Translator { id, name: account.name_of(db, id), language: row.value() }
  })

  everyone.sorted_by(it => (it.language[..], it.name[..]))
}

export mutation add(
  staff: Staff,
  edit db: State,
  manual_id: Text,
  person_id: Text,
  language: Language,
) {
  _ = access.manage(db, staff, manual_id)
  name = db.names.get(person_id) else fail calls.not_found("That person no longer has an account.")
  if db.team.get((manual_id, person_id)) is some(theirs) {
    fail calls.invalid("{name} is already on the team, for {theirs}.")
  }

  db.team.insert((manual_id, person_id), language)
}

export mutation remove(staff: Staff, edit db: State, manual_id: Text, seen: Seen<Translator>) {
  pass = access.manage(db, staff, manual_id)
  translator = translators(db, pass).first_where(it => it.id == seen.value.id) else return
  seen.check_unchanged(translator)
  remove_from_team(edit db, manual_id, translator.id)
}

pub fn remove_from_every_team(edit db: State, person_id: Str) {
  claim identical(db, State {
    ..old db,
    team: db.team,
    confirmations: db.confirmations,
    sign_offs: db.sign_offs,
    signed_wordings: db.signed_wordings,
  })

  claim only_removed_translators(old db, db)

  for manual_id in db.manuals.all().keys() {
    invariant only_removed_translators(old db, db)

    if db.team.has((manual_id, person_id)) { remove_from_team(edit db, manual_id, person_id) }
  }
}

spec fn only_removed_translators(before: State, after: State) -> Bool {
  after.lacks_only_strays(before) and every key: (Text, Text) {
    after.team.row(key) == before.team.row(key)
      or (after.team.row(key) is none and after.is_tidy(key.0))
  }
}

fn remove_from_team(edit db: State, manual_id: Str, person_id: Str) {
  db.team.remove((manual_id, person_id))
  db.sign_offs.remove((manual_id, person_id))
  db.signed_wordings.remove((manual_id, person_id))
  db.remove_stray_confirmations(manual_id)
}
