// Proves that a manual tells a stranger nothing, not even that it exists. Nothing calls this code.
import calls { CallError, Seen }
import server/backend { Tx, User }
import ./asking { Selection }
import ./board
import ./confirmations { Target }
import ./manuals
import ./progress
import ./reader
import ./roles { Role }
import ./sign_offs { Basis }
import ./state { PostText, State }
import ./threads

// Every export that names a manual and isn't only for managers. Add a case for each new one.
pub type Call =
  | overview
  | board_list
  | report
  | readiness
  | page(search: Text, number: Int, only_left: Bool)
  | detail(thread_id: Text)
  | words_in(sentence_id: Text)
  | preview(sentence_id: Text, selection: Selection)
  | ask(sentence_id: Text, seen: Seen<Text>, selection: Selection, text: PostText)
  | confirm(Seen<Target>)
  | undo(Seen<Target>)
  | sign(Seen<Basis>)
  | withdraw(Seen<Basis>)

fn make(call: Call, user: User, edit db: State, edit tx: Tx, manual_id: Text) {
  match call {
    :overview => _ = manuals.overview(user, db, manual_id)
    :board_list => _ = board.list(user, db, manual_id)
    :report => _ = progress.report(user, db, manual_id)
    :readiness => _ = progress.readiness(user, db, manual_id)
    :page(search, number, only_left) =>
      _ = reader.page(user, db, manual_id, search, number, only_left)
    :detail(id) => _ = threads.detail(user, db, manual_id, id)
    :words_in(id) => _ = asking.words_in(user, db, manual_id, id)
    :preview(id, selection) => _ = asking.preview(user, db, manual_id, id, selection)
    :ask(id, seen, selection, text) =>
      _ = asking.ask(user, edit db, edit tx, manual_id, id, seen, selection, text)
    :confirm(seen) => confirmations.confirm(user, edit db, manual_id, seen)
    :undo(seen) => confirmations.undo(user, edit db, manual_id, seen)
    :sign(seen) => sign_offs.sign(user, edit db, edit tx, manual_id, seen)
    :withdraw(seen) => sign_offs.withdraw(user, edit db, manual_id, seen)
  }
}

// Whatever is saved and whatever they send, a stranger gets one and the same refusal.
pub fn a_stranger_is_told_nothing(
  call: Call,
  user: User,
  edit db: State,
  edit tx: Tx,
  manual_id: Text,
) -> ProofOnly<Bool> fails nothing {
  claim result

  // This doesn't call src/access.stet, or a mistake there would change the rule too.
  if user.role >= Role.manager.rank() or db.team.has((manual_id, user.id)) {
    return proof_only(true)
  }

  same_for_all = calls.not_found("That manual has been deleted, or you aren't on its team.")
  make(call, user, edit db, edit tx, manual_id) catch failure {
    return match failure {
      CallError(refusal) => proof_only(identical(refusal, same_for_all))
      else => proof_only(false)
    }
  }

  proof_only(false)
}
