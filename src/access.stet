// Who may see and do what. Queries and mutations get their rows from here, and don't test the user
// themselves. An export that takes `Staff` is only for managers.
import server/backend { User }
import ./roles { Role }
import ./state { State }

pub fn manual_ids(db: State, user: User) -> List<Text> {
  if user.role >= Role.manager.rank() { db.manuals.all().keys() } else { [] }
}
