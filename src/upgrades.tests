// The takings off and sign-offs that earlier releases saved. One of those could leave a sign-off
// standing over a card to apply or to check again.
import calls { Seen }
import test_tabs { css }
import server/backend { fake_user }
import server/rules
import server/saved_state
import server/scenarios { start }
import ./access
import ./board
import ./confirmations
import ./main { play_after }
import ./office { Office, with_clear_answered }
import ./progress
import ./reader
import ./saved_questions { saved_with }
import ./sign_offs { Basis }
import ./state { database, SignOff, State, Version }
import ./threads

// ## Takings off

test "a thread from before taking off has nothing taken off, and is where it was" {
  db = saved_with("Clear", ["Clear the display.", "Clear the area.", "Close the lid."])
  detail = threads.detail(fake_user("ann"), db, "m", "t")
  expect detail.taken_off.is_empty() and detail.cards.map(it => it.line.number) == [1, 2]
}

test "a thread is off just the wording that it was taken off" {
  var db = saved_with("Clear", ["Clear the display.", "Clear the area.", "Clear the area."])
  ann = fake_user("ann")
  var thread = access.open(db, ann, "m").thread(db, "t")
  revision = each(0, 1)
  thread.taken_off["s1"] = revision
  db.put_thread("m", "t", thread)
  expect reader.page(ann, db, "m", "", 1).entries.map(entry => entry.margin.size)
    == [1, 1 - revision, 1]
  expect board.list(ann, db, "m")[0].sentences == 3 - revision
}

// ## Sign-offs

test "a card that new rules for words bring to someone lapses their sign-off for good" {
  var db = saved_with("slack", ["Leave 5′ of slack.", "Leave 6′ of slack."])
  db.sign_offs.insert(("m", "ann"), SignOff { edition: 0, at: Moment.epoch() })
  ann = fake_user("ann")
  expect progress.report(ann, db, "m").mine?.status == :lapsed

  card = copy threads.detail(ann, db, "m", "t").cards[1].card.target
  confirmations.confirm(ann, edit db, "m", Seen.of(card))
  expect progress.report(ann, db, "m").team.map(row => (row.applied, row.status)) == [(2, :lapsed)]
}

test "a manual from before sign-offs has everyone working, with counts that match their cards" {
  var db = saved_with("slack", ["Leave 5′ of slack.", "Leave 6′ of slack.", "Go."])
  db.team.insert(("m", "bo"), "Swedish")
  team = progress.report(fake_user("ann"), db, "m").team
  expect team.map(row => (row.status, row.applied, row.due)) == [(:working, 1, 2), (:working, 0, 2)]
}

// Ann signed, and an earlier release took the thread off sentence 2 and left her sign-off standing.
fn taken_off_under_a_sign_off(was_applied: Bool) -> State {
  var db = saved_with("Clear", ["Clear the display.", "Clear the area."])
  var thread = access.open(db, fake_user("ann"), "m").thread(db, "t")
  thread.taken_off["s1"] = 1
  db.put_thread("m", "t", thread)
  db.sign_offs.insert(("m", "ann"), SignOff { edition: 0, at: Moment.epoch() })
  if was_applied {
    db.confirmations.insert(("m", "t", "s1", "ann"), Version { answer: 1, sentence: 1 })
  }

  db
}

test "an earlier release's sign-off stands, unless its translator has something to check again" {
  was_applied = each(false, true)
  report = progress.report(fake_user("ann"), taken_off_under_a_sign_off(was_applied), "m")
  expect report.mine?.status == if was_applied { :lapsed } else { :signed_off }
  expect report.readiness.is_ready != was_applied
  expect report.rechecks.map(it => it.line.number) == if was_applied { [2] } else { [] }
}

test "an earlier release's screen had no list, so only a new one can sign it away" {
  var db = taken_off_under_a_sign_off(true)
  (ann, later) = (fake_user("ann"), Moment.epoch() + 1h)
  var tx = saved_state.fake_tx("ann", later, 0)
  earlier = Seen.of(Basis { edition: 0, language: "German" })
  expect sign_offs.sign(ann, edit db, edit tx, "m", earlier) fails calls.CallError(e)
    and e.message.contains("more to check again than you saw")

  fresh = progress.report(ann, db, "m")
  expect fresh.rechecks.size == 1
  sign_offs.sign(ann, edit db, edit tx, "m", Seen.of(fresh.basis))
  signed = progress.report(ann, db, "m")
  expect signed.rechecks.is_empty()
    and signed.readiness.is_ready
    and signed.mine?.signed_at == later
}

test "a signer is lapsed once a thread on AC reaches A.C., or one on its A no longer reaches A/C" {
  var db = saved_with("AC", ["Use AC power only.", "Use A.C. power only."])
  db.sign_offs.insert(("m", "ann"), SignOff { edition: 0, at: Moment.epoch() })
  team = progress.report(fake_user("ann"), db, "m").team
  expect team.map(row => (row.status, row.applied, row.due)) == [(:lapsed, 1, 2)]

  db = saved_with("A", ["Use A.C. power only.", "Use A/C power only."])
  db.confirmations.insert(("m", "t", "s1", "ann"), Version { answer: 1, sentence: 1 })
  db.sign_offs.insert(("m", "ann"), SignOff { edition: 0, at: Moment.epoch() })
  report = progress.report(fake_user("ann"), db, "m")
  expect report.mine?.status == :lapsed
  expect report.rechecks.map(it => (it.line.number, it.phrase)) == [(2, Text("A.C."))]
}

// ## On the running server

// Saves a sign-off of the only manual for the translator in SIGNER, whatever they have left to do.
fn sign_unchecked() {
  signer = Env.get("SIGNER") else return
  {
    with saved_state.Store = database.open(state.store_options) {
      database.change(rules.no_caller(), (db, tx) => {
        saved_state.act_as(edit tx, signer)
        manual_id = copy db.manuals.all().keys()[0]
        edition = db.manuals.get(manual_id)?.edition else never
        db.sign_offs.put((manual_id, copy Str(signer)), SignOff { edition, at: tx.now })
      })
    }
  } catch _ {
    panic("the sign-off wasn't saved")
  }
}

// Restarts the server on data in which Ann has signed the manual as it is now.
fn upgrade_with_ann_signed(office: Office) {
  start(["SIGNER={office.report(office.ann).mine?.id else never}"])
}

// How many notices of a lapse Ann has in the manual, and in the list of manuals.
fn notices(office: Office) -> (Int, Int) {
  (office.open(office.ann).count(css(".lapse")), office.ann.open_tab("/").count(css(".lapse")))
}

test "putting back what an earlier release took off doesn't bring a sign-off back"
    with scenarios, test_tabs {
  set_time_limit(2m)
  play_after(sign_unchecked, () => {
    (office, id) = with_clear_answered()
    office.finish(office.ann, id)
    office.take_thread_off(id, 3)
    upgrade_with_ann_signed(office)
    expect office.progress()[0] == "lapsed at 3 of 3" and notices(office) == (0, 0)

    office.put_thread_back(id, 3)
    expect office.progress()[0] == "lapsed at 4 of 4" and notices(office) == (1, 1)
    expect office.report(office.ann).rechecks.is_empty()
  })
}

test "taking off a card that new rules for words brought doesn't bring a sign-off back"
    with scenarios {
  play_after(sign_unchecked, () => {
    office = Office("Use AC power only.\nUse A.C. power only.")
    _ = office.remove_from_team("bo")
    id = office.ask(office.ann, 1, "AC")
    office.answer(id, "Alternating current.")
    office.confirm(office.ann, id, 1)
    upgrade_with_ann_signed(office)
    expect office.progress() == ["lapsed at 1 of 2"]

    office.take_thread_off(id, 2)
    expect office.progress() == ["lapsed at 1 of 1"]
    expect office.report(office.ann).rechecks.is_empty()
    office.sign_off(office.ann)
    expect office.report(office.mia).readiness.is_ready
  })
}
