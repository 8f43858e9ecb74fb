import calls { Seen }
import tasks
import test_tabs { css }
import server/scenarios { becomes_true, kill, start }
import ./account { signed_in }
import ./board
import ./confirmations
import ./main { play }
import ./office { Office, with_clear_answered }
import ./reader
import ./sign_offs

test "a thread that's taken off leaves the margin and every count, until it's put back"
    with scenarios {
  play(() => {
    (office, id) = with_clear_answered()
    office.take_thread_off(id, 3)
    if each(false, true) {
      kill()
      start([])
    }

    for person in [copy office.ann, copy office.bo] {
      expect office.numbers_with(person, id) == [1, 2, 4]
      expect office.detail(person, id).cards.map(it => it.line.number) == [1, 2, 4]
      expect office.numbers_off(person, id) == [3]
      left = person.send(Server.reader.page(office.manual_id, "", 1, only_left: true))
      expect left.entries.map(entry => entry.line.number) == [1, 2, 4]
      rows = person.send(Server.board.list(office.manual_id))
      expect rows.map(row => (row.sentences, row.applied, row.due, row.left_for_me))
        == [(3, 0, 6, 3)]
    }

    expect office.progress() == ["working at 0 of 3", "working at 0 of 3"]
    office.put_thread_back(id, 3)
    expect office.progress() == ["working at 0 of 4", "working at 0 of 4"]
    expect office.numbers_off(office.ann, id).is_empty()
  })
}

test "other threads are unaffected, and so are other sentences with the same words" with scenarios {
  play(() => {
    (office, clear) = with_clear_answered()
    area = office.ask(office.bo, 3, "area")
    office.take_thread_off(clear, 3)
    expect office.numbers_with(office.ann, area) == [3, 4]
    office.take_thread_off(area, 4)
    expect office.numbers_with(office.ann, clear) == [1, 2, 4]

    office.add_sentences("Clear the area.")
    expect office.numbers_with(office.ann, clear) == [1, 2, 4, 6]
    expect office.numbers_with(office.ann, area) == [3, 6]
  })
}

test "a confirmation is kept while its thread is taken off, and no new one is accepted"
    with scenarios {
  play(() => {
    (office, id) = with_clear_answered()
    office.confirm(office.ann, id, 3)
    bos = Server.confirmations.confirm(office.manual_id, Seen.of(office.target(office.bo, id, 3)))
    expect office.progress() == ["working at 1 of 4", "working at 0 of 4"]
    office.take_thread_off(id, 3)
    expect office.bo.send(bos) fails e and e.message.contains("no longer applies")
    expect office.progress() == ["working at 0 of 3", "working at 0 of 3"]
    expect office.mia.send(Server.board.list(office.manual_id))[0].applied == 0

    office.put_thread_back(id, 3)
    expect office.standings(office.ann, id) == [:to_apply, :to_apply, :applied, :to_apply]
    expect office.progress() == ["working at 1 of 4", "working at 0 of 4"]
  })
}

test "taking off outlasts a new answer or limit, and putting back returns to the usual rule"
    with scenarios {
  play(() => {
    (office, id) = with_clear_answered()
    office.take_thread_off(id, 4)
    office.answer(id, "Erase it.")
    office.reword(4, "Then clear the area.")
    for limit in 1..=2 { office.configure("Kettle", limit) }
    expect office.numbers_with(office.ann, id) == [1, 2, 3]

    office.configure("Kettle", limit: 1)
    office.take_thread_off(id, 4)
    expect office.numbers_off(office.ann, id) == [4]
    office.put_thread_back(id, 4)
    expect office.numbers_off(office.ann, id).is_empty()
    expect office.numbers_with(office.ann, id) == [1, 2, 3]
    office.configure("Kettle", limit: 2)
    expect office.numbers_with(office.ann, id) == [1, 2, 3, 4]
  })
}

test "taking off ends when the sentence is reworded or deleted" with scenarios {
  play(() => {
    (office, id) = with_clear_answered()
    for number in [4, 3] { office.take_thread_off(id, number) }
    expect office.numbers_off(office.ann, id) == [3, 4]
    for text in ["Clear the log.", "Clear the area."] {
      office.reword(3, text)
      expect office.numbers_with(office.ann, id) == [1, 2, 3]
      expect office.numbers_off(office.ann, id) == [4]
    }

    office.delete(4)
    expect office.numbers_off(office.ann, id).is_empty()
  })
}

test "only a manager takes a thread off, only where it has spread, and twice is as once"
    with scenarios {
  play(() => {
    (office, id) = with_clear_answered()
    (second, third) = (office.spot(id, 2), office.spot(id, 3))
    office.reword(2, "Clear the cache.")
    before = office.detail(office.ann, id)
    expect office.ann.send(Server.taking_off.take_off(office.manual_id, third)) fails e
      and e.kind is :forbidden
    expect office.take_thread_off(id, 1) fails e and e.message.contains("where it was asked")
    expect office.take_thread_off(id, 5) fails e and e.message.contains("no longer applies")
    expect office.mia.send(Server.taking_off.take_off(office.manual_id, second)) fails e
      and e.message.contains("has been reworded")
    expect office.detail(office.ann, id) == before

    for _ in 0..2 { office.take_thread_off(id, 3) }
    expect office.ann.send(Server.taking_off.put_back(office.manual_id, third)) fails e
      and e.kind is :forbidden
    expect office.numbers_off(office.ann, id) == [3]
    for _ in 0..2 {
      office.put_thread_back(id, 3)
      expect office.detail(office.ann, id) == before
    }
  })
}

test "a screen from before a rewording can't choose, even if the wording is back" with scenarios {
  play(() => {
    (office, id) = with_clear_answered()
    stale = office.spot(id, 3)
    for text in ["Clear the log.", "Clear the area."] { office.reword(3, text) }
    expect office.mia.send(Server.taking_off.take_off(office.manual_id, stale)) fails e
      and e.code == "changed_elsewhere"
    is_off = each(false, true)
    if is_off { office.take_thread_off(id, 3) }
    expect office.mia.send(Server.taking_off.put_back(office.manual_id, stale)) fails e
      and e.code == "changed_elsewhere"
    expect office.numbers_off(office.ann, id).has(3) == is_off
  })
}

test "a screen from before any other change can still choose" with scenarios {
  play(() => {
    (office, id) = with_clear_answered()
    third = office.spot(id, 3)
    office.answer(id, "Erase it.")
    office.delete(1)
    office.mia.send(Server.taking_off.take_off(office.manual_id, third))
    expect office.numbers_off(office.ann, id) == [2]
  })
}

// ## Sign-offs

test "a card that's put back for someone who has signed off lapses everyone, for good"
    with scenarios {
  play(() => {
    (office, id) = with_clear_answered()
    office.take_thread_off(id, 3)
    for person in [copy office.ann, copy office.bo] { office.finish(person, id) }
    expect office.report(office.mia).readiness.is_ready

    office.put_thread_back(id, 3)
    expect office.progress() == ["lapsed at 3 of 4", "lapsed at 3 of 4"]
    expect office.report(office.bo).manual.has_lapsed_signature
    if each(false, true) {
      office.take_thread_off(id, 3)
    } else {
      for person in [copy office.ann, copy office.bo] { office.confirm(person, id, 3) }
    }

    expect office.report(office.mia).team.map(row => (row.status, row.due - row.applied))
      == [(:lapsed, 0), (:lapsed, 0)]
  })
}

test "a sign-off lapses for good when a card that it has applied is taken off" with scenarios {
  play(() => {
    (office, id) = with_clear_answered()
    office.finish(office.ann, id)
    office.take_thread_off(id, 3)
    expect office.progress() == ["lapsed at 3 of 3", "working at 0 of 3"]
    office.put_thread_back(id, 3)
    expect office.progress() == ["lapsed at 4 of 4", "working at 0 of 4"]
  })
}

test "an earlier screen can sign off, unless someone had applied what was taken off"
    with scenarios {
  play(() => {
    (office, id) = with_clear_answered()
    for number in [1, 2, 4] { office.confirm(office.ann, id, number) }
    is_applied = each(false, true)
    if is_applied { office.confirm(office.bo, id, 3) }
    earlier = Server.sign_offs.sign(office.manual_id, Seen.of(office.report(office.ann).basis))
    office.take_thread_off(id, 3)
    expect (office.ann.post_call(earlier).status() == 200) != is_applied
  })
}

test "a sign-off stands when what's put back is past the limit, or has no answer" with scenarios {
  play(() => {
    (office, clear) = with_clear_answered()
    area = office.ask(office.bo, 3, "area")
    for id in [copy clear, copy area] { office.take_thread_off(id, 4) }
    office.configure("Kettle", limit: 1)
    office.delete(3)
    for person in [copy office.ann, copy office.bo] { office.finish(person, clear) }
    office.put_thread_back(clear, 3)
    expect office.report(office.mia).readiness.is_ready

    office.put_thread_back(area, 3)
    expect office.progress() == ["signed_off at 2 of 2", "signed_off at 2 of 2"]
    readiness = office.report(office.mia).readiness
    expect readiness.awaits_answer and not readiness.is_ready
  })
}

test "choices that race are all kept, and a sign-off that races a card's return never stands"
    with scenarios {
  play(() => {
    (office, id) = with_clear_answered()
    office.take_thread_off(id, 3)
    for number in [1, 2, 4] { office.confirm(office.ann, id, number) }
    (second, third, fourth) = (office.spot(id, 2), office.spot(id, 3), office.spot(id, 4))
    (basis, admin) = (Seen.of(office.report(office.ann).basis), signed_in("admin"))
    simulate(only: [], () => {
      replies = tasks.map_index(4, i => match i {
        0 => office.ann.post_call(Server.sign_offs.sign(office.manual_id, basis))
        1 => office.mia.post_call(Server.taking_off.put_back(office.manual_id, third))
        2 => office.mia.post_call(Server.taking_off.take_off(office.manual_id, fourth))
        else => admin.post_call(Server.taking_off.take_off(office.manual_id, second))
      })

      expect replies[0].status() < 500 and replies[1..].all(reply => reply.status() == 200)
      expect office.numbers_off(office.ann, id) == [2, 4]
      expect office.report(office.ann).manual.has_lapsed_signature == (replies[0].status() == 200)
    })
  })
}

// ## On the page

test "a manager takes a thread off and puts it back on its screen, and the team sees that"
    with scenarios, test_tabs {
  set_time_limit(2m)
  play(() => {
    (office, id) = with_clear_answered()
    (mias, anns) = (office.open_thread(office.mia, id), office.open_thread(office.ann, id))
    expect mias.texts(css(".card-row button")) == List.filled(3, Text("Doesn't fit here"))
    expect not mias.is_visible("Taken off")
    expect anns.count(css("button", text: "Doesn't fit here")) == 0

    mias.click("Doesn't fit here, in sentence 3")
    expect becomes_true(15s, () => anns.is_visible("Taken off"))
    for tab in [copy mias, copy anns, office.open_thread(office.bo, id)] {
      expect tab.is_visible("On 3 sentences")
      expect tab.texts(css(".card-row a")) == ["Sentence 1", "Sentence 2", "Sentence 4"]
      expect tab.texts(css(".taken-off a")) == ["Sentence 3"]
      expect tab.texts(css(".taken-off p")) == ["Clear the area."]
    }

    expect anns.count(css(".taken-off button")) == 0
    anns.visit("/manuals/{office.manual_id}")
    for part in [".margin-card", ".sentence mark"] {
      expect List.filled_by(5, i => anns.count(css("#sentence-{i + 1} {part}"))) == [1, 1, 0, 1, 0]
    }

    anns.visit("/manuals/{office.manual_id}/questions")
    expect anns.texts(css(".sentence-count, .applied-count")) == ["3", "0 of 6"]

    mias.click("Put back on sentence 3")
    expect mias.is_visible("On 4 sentences") and not mias.is_visible("Taken off")
  })
}

test "a rewording that comes while the screen is open stops the next press"
    with scenarios, test_tabs {
  play(() => {
    (office, id) = with_clear_answered()
    tab = office.open_thread(office.mia, id)
    office.reword(2, "Clear the cache.")
    expect becomes_true(15s, () => tab.has_text(css("main"), "cache"))
    tab.click("Doesn't fit here, in sentence 2")
    expect office.numbers_off(office.ann, id).is_empty()
    for number in [4, 2] { tab.click("Doesn't fit here, in sentence {number}") }
    expect tab.texts(css(".taken-off p")) == ["Clear the cache.", "Then clear the area."]
  })
}
