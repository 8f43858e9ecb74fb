import server/access_test { Customer }
import server/scenarios { anonymous }
import server/two_worlds
import ./account { joined, signed_in }
import ./asking
import ./main { play }
import ./manuals { Settings }
import ./office { Office }
import ./people { invited }
import ./reader
import ./team
import ./sentences
import ./threads

// This fails if a user can see or change what's another's, or use what's only for staff. It finds
// each export by itself.
test "each route keeps users apart" with scenarios {
  set_time_limit(5m)
  access_test.run(play, set_up_users, [
    :shared("/_calls/account/join"),
    :shared("/_calls/reset/*"),
  ])
}

// The test above lets a `:shared` route send anything. This one plays a scene twice, changing only
// a secret, and fails if any route then sends an outsider something different.
test "only staff can tell what a member's email address is" with scenarios {
  set_time_limit(5m)
  two_worlds.run(play, worlds => {
    (admin, (bo, _)) = (signed_in("admin"), invited("bo"))
    _ = worlds.secretly_either(
      owner: admin,
      outsiders: [bo, anonymous()],
      () => admin.post_call(Server.people.invite("Ann", "ann@example.com", :translator)),
      () => admin.post_call(Server.people.invite("Ann", "amy@example.com", :translator)),
    )
  })
}

// Ann has a manual of her own, so some of her calls get past the first check.
test "nobody outside a manual's team can tell what's in it" with scenarios {
  set_time_limit(5m)
  two_worlds.run(play, worlds => {
    office = Office("Prime the pump.")
    _ = office.ask(office.ann, 1, "pump")
    (cy, cy_id) = invited("cy")
    manual_id = office.mia.send(Server.manuals.create(Settings { title: "Urn", limit: 2 }))
    office.mia.send(Server.team.add(manual_id, cy_id, "Polish"))
    hidden = Office { ..office, manual_id }
    secret = worlds.secretly(owner: cy, outsiders: [office.ann, anonymous()], () => {
      hidden.add_sentences("Prime the secret pump.")
      id = hidden.ask(cy, 1, "pump", "How secret?")
      hidden.answer(id, "Very.")
      hidden.confirm(cy, id, 1)
      hidden.sign_off(cy)
      cy.post_call(Server.threads.detail(manual_id, id))
    })

    (thread_id, sentence_id) =
      (secret.text_at("summary.id"), secret.text_at("appearances.0.line.id"))
    for named in [copy manual_id, copy office.manual_id] {
      _ = office.ann.post_call(Server.threads.detail(named, thread_id))
      _ = office.ann.post_call(Server.asking.words_in(named, sentence_id))
      _ = office.ann.post_call(Server.reader.page(named, "secret", 1))
      _ = office.ann.post_call(Server.reader.page(named, "secret", 1, only_left: true))
    }
  })
}

const only_for_managers: List<Text> = [
  "/_calls/people/*",
  "/_calls/manuals/create",
  "/_calls/manuals/configure",
  "/_calls/team/add",
  "/_calls/team/remove",
  "/_calls/sentences/*",
  "/_calls/taking_off/*",
  "/_calls/threads/answer",
]

// List what a lower role may use after `except`, so that a route that's added later is refused too.
const only_for_admins = """
  /_calls/people/* except /_calls/people/list /_calls/people/invite /_calls/people/withdraw
  /_calls/people/set_disabled
  """

// This is called for each of two users, on one server. If the test can't make an export work, it
// prints a line to add here, and a release waits for that.
fn set_up_users(name: Str) -> Customer {
  ((user, user_id), signed_out, admin) = (invited(name), joined("old-{name}"), signed_in("admin"))
  expect signed_out.post("/_calls/sign_out", "").status() == 204
  ((clerk, _), (leaver, leaver_id)) =
    (invited("clerk-{name}", :manager), invited("left-{name}", :manager))

  // Without a request to copy, the test would make one up, and disable the leaver too early.
  admin.send(Server.people.set_disabled(invited("spare-{name}").1, true))

  manual_id = admin.send(Server.manuals.create(Settings { title: "{name}'s manual", limit: 2 }))
  for id in [user_id, copy leaver_id] { admin.send(Server.team.add(manual_id, id, "{name}ese")) }
  office = Office { manual_id, mia: admin, ann: user, bo: leaver }
  office.add_sentences("Feed the {name}.")
  _ = admin.send(Server.sentences.add(manual_id, office.line(1).id, "Feed the {name} now."))
  thread_id = office.ask(user, 1, "feed", "Which {name}?")

  // The second changes nothing, so the test can send it again.
  for _ in 0..2 { office.answer(thread_id, "The hungry {name}.") }
  for number in 1..=2 { office.confirm(user, thread_id, number) }
  office.sign_off(user)
  office.take_thread_off(thread_id, 2)
  office.put_thread_back(thread_id, 2)
  Customer {
    people: [user],
    staff: [copy admin, copy clerk],  // They may see every user's data.
    staff_only: only_for_managers,
    refused: [(signed_out, "/_calls/account/my_name"), (clerk, only_for_admins)],
    leavers: [(leaver, admin.new_call(Server.people.set_disabled(leaver_id, true)))],
  }
}
