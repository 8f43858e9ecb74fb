import server/access_test { Customer }
import server/scenarios { anonymous }
import server/two_worlds
import ./account { joined, signed_in }
import ./main { play }
import ./manuals { Settings }
import ./office { Office }
import ./people { invited }
import ./team
import ./sentences

// This fails if a user can see or change what's another's, or use what's only for staff. It finds
// each export by itself.
test "each route keeps users apart" with scenarios {
  set_time_limit(5m)
  access_test.run(play, set_up_users, [
    :shared("/_calls/account/join"),
    :shared("/_calls/reset/*"),
  ])
}

// The test above lets a `:shared` route send anything. This one plays a scene twice, changing only
// a secret, and fails if any route then sends an outsider something different.
test "only staff can tell what a member's email address is" with scenarios {
  set_time_limit(5m)
  two_worlds.run(play, worlds => {
    (admin, (bo, _)) = (signed_in("admin"), invited("bo"))
    _ = worlds.secretly_either(
      owner: admin,
      outsiders: [bo, anonymous()],
      () => admin.post_call(Server.people.invite("Ann", "ann@example.com", :translator)),
      () => admin.post_call(Server.people.invite("Ann", "amy@example.com", :translator)),
    )
  })
}

const only_for_managers: List<Text> = [
  "/_calls/people/*",
  "/_calls/manuals/create",
  "/_calls/manuals/configure",
  "/_calls/team/add",
  "/_calls/team/remove",
  "/_calls/sentences/*",
  "/_calls/threads/answer",
]

// List what a lower role may use after `except`, so that a route that's added later is refused too.
const only_for_admins = """
  /_calls/people/* except /_calls/people/list /_calls/people/invite /_calls/people/withdraw
  /_calls/people/set_disabled
  """

// This is called for each of two users, on one server. If the test can't make an export work, it
// prints a line to add here, and a release waits for that.
fn set_up_users(name: Str) -> Customer {
  ((user, user_id), signed_out, admin) = (invited(name), joined("old-{name}"), signed_in("admin"))
  expect signed_out.post("/_calls/sign_out", "").status() == 204
  ((clerk, _), (leaver, leaver_id)) =
    (invited("clerk-{name}", :manager), invited("left-{name}", :manager))
  manual_id = admin.send(Server.manuals.create(Settings { title: "{name}'s manual", limit: 2 }))
  for id in [user_id, copy leaver_id] { admin.send(Server.team.add(manual_id, id, "{name}ese")) }
  office = Office { manual_id, mia: admin, ann: user, bo: leaver }
  office.add_sentences("Feed the {name}.")
  _ = admin.send(Server.sentences.add(manual_id, office.line(1).id, "Feed the {name} now."))
  thread_id = office.ask(user, 1, "feed", "Which {name}?")
  office.answer(thread_id, "The hungry {name}.")
  office.confirm(user, thread_id, 1)
  Customer {
    people: [user],
    staff: [copy admin, copy clerk],  // They may see every user's data.
    staff_only: only_for_managers,
    refused: [(signed_out, "/_calls/account/my_name"), (clerk, only_for_admins)],
    leavers: [(leaver, admin.new_call(Server.people.set_disabled(leaver_id, true)))],
  }
}
