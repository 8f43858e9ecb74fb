// What a translator is told when an answer that they applied is no longer on its sentence.
import calls { Seen }
import tasks
import test_tabs { BrowserTab, css }
import server/scenarios { kill, start, TestClient }
import ./confirmations
import ./main { play }
import ./office { Office, with_clear_answered }
import ./sign_offs
import ./taking_off

// Each entry's link, sentence, phrase and answer.
fn entries(tab: BrowserTab) -> List<Text> {
  found = tab.texts(css(".recheck :is(a, p, strong)")).chunks(4).map(parts => parts.join(" | "))
  expect tab.is_visible("Check these again") == not found.is_empty()
  found
}

fn to_check(office: Office, person: TestClient) -> List<Text> {
  tab = office.open(person, "/team")
  found = entries(tab)
  tab.close()
  found
}

fn entry(number: Int, sentence: Str) -> Text {
  "Sentence {number} | “Clear” | {sentence} | You had applied: Erase what's stored there."
}

const third = entry(3, "Clear the area.")

test "taking off an answer that was applied lapses everyone, until each has checked it and signed"
    with scenarios, test_tabs {
  set_time_limit(2m)
  play(() => {
    (office, id) = with_clear_answered()
    for person in [copy office.ann, copy office.bo] { office.finish(person, id) }
    office.take_thread_off(id, 3)
    if each(false, true) {
      kill()
      start([])
    }

    expect office.progress() == ["lapsed at 3 of 3", "lapsed at 3 of 3"]
    expect not office.report(office.mia).readiness.is_ready
    expect to_check(office, office.mia).is_empty()
    for person in [copy office.ann, copy office.bo] {
      expect person.open_tab("/").count(css(".lapse")) == 1
      expect office.open(person).count(css(".lapse")) == 1
      expect to_check(office, person) == [third]
    }

    tab = office.open(office.ann, "/team")
    expect tab.attribute("Sentence 3", "href") == "/manuals/{office.manual_id}?page=1#sentence-3"
    tab.click("Sign off")
    expect entries(tab).is_empty() and to_check(office, office.bo) == [third]
    office.sign_off(office.bo)
    expect office.report(office.mia).readiness.is_ready

    office.put_thread_back(id, 3)
    expect office.progress() == ["lapsed at 3 of 4", "lapsed at 3 of 4"]
    expect office.standings(office.ann, id) == [:applied, :applied, :to_apply, :applied]
  })
}

test "an earlier answer is listed too, and a screen from before can't clear it"
    with scenarios, test_tabs {
  play(() => {
    (office, id) = with_clear_answered()
    office.confirm(office.ann, id, 3)
    office.answer(id, "Wipe it.")
    earlier = Server.sign_offs.sign(office.manual_id, Seen.of(office.report(office.ann).basis))
    office.take_thread_off(id, 3)
    expect office.progress() == ["working at 0 of 3", "working at 0 of 3"]
    expect to_check(office, office.ann) == [third] and to_check(office, office.bo).is_empty()

    for number in [1, 2, 4] { office.confirm(office.ann, id, number) }
    expect office.ann.send(earlier) fails e and e.code == "changed_elsewhere"
    expect to_check(office, office.ann) == [third]

    office.put_thread_back(id, 3)
    expect to_check(office, office.ann).is_empty()
    expect office.progress() == ["working at 3 of 4, 1 reopened", "working at 0 of 4"]
  })
}

test "the list follows the limit and the sentences, and a thread that nobody applied lapses nobody"
    with scenarios, test_tabs {
  set_time_limit(2m)
  play(() => {
    (office, id) = with_clear_answered()
    for person in [copy office.ann, copy office.bo] { office.finish(person, id) }
    office.take_thread_off(office.ask(office.bo, 3, "area"), 4)
    expect office.progress() == ["signed_off at 4 of 4", "signed_off at 4 of 4"]

    fourth = entry(4, "Then clear the area.")
    office.configure("Kettle", limit: 0)
    expect office.progress() == ["lapsed at 1 of 1", "lapsed at 1 of 1"]
    for person in [copy office.ann, copy office.bo] {
      expect to_check(office, person) == [entry(2, "Clear the memory."), third, fourth]
    }

    office.configure("Kettle", limit: 1)
    expect to_check(office, office.ann) == [fourth]
    office.delete(4)
    expect to_check(office, office.ann).is_empty()
    office.reword(1, "Wipe the display.")
    expect to_check(office, office.ann) == [entry(1, "Wipe the display.")]
  })
}

test "a confirmation and a sign-off that race a taking off never hide an entry" with scenarios {
  play(() => {
    (office, id) = with_clear_answered()
    for number in 1..=4 { office.confirm(office.ann, id, number) }
    (basis, card) =
      (Seen.of(office.report(office.ann).basis), Seen.of(office.target(office.bo, id, 3)))
    spot = office.spot(id, 3)
    simulate(only: [], () => {
      replies = tasks.map_index(3, i => match i {
        0 => office.ann.post_call(Server.sign_offs.sign(office.manual_id, basis))
        1 => office.bo.post_call(Server.confirmations.confirm(office.manual_id, card))
        else => office.mia.post_call(Server.taking_off.take_off(office.manual_id, spot))
      })

      expect replies[2].status() == 200 and replies.all(reply => reply.status() < 500)
      anns = office.report(office.ann)
      expect anns.rechecks.size == 1
      expect anns.mine?.status == if replies[0].status() == 200 { :lapsed } else { :working }
      expect office.report(office.bo).rechecks.is_empty() == (replies[1].status() != 200)
    })
  })
}
