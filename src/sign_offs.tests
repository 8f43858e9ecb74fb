import calls { Edit, Seen }
import tasks
import test_tabs { BrowserTab, css }
import server/scenarios { becomes_true, kill, start, wait }
import ./confirmations
import ./main { play }
import ./office { all_signed_off, with_three_due }
import ./reader
import ./sentences

const both_signed: List<Text> = ["signed_off at 3 of 3", "signed_off at 3 of 3"]

test "a translator signs off once they've applied every due card" with scenarios {
  play(() => {
    (office, id) = with_three_due()
    _ = office.ask(office.bo, 4, "lid")
    office.confirm_all(office.ann, id)
    office.confirm(office.bo, id, 2)
    expect office.progress() == ["working at 3 of 3", "working at 1 of 3"]
    expect office.sign_off(office.bo) fails e and e.message == "You still have 2 cards to apply."
    expect office.sign_off(office.mia) fails e and e.kind is :forbidden

    office.sign_off(office.ann)
    kill()
    start([])
    expect office.progress() == ["signed_off at 3 of 3", "working at 1 of 3"]
  })
}

test "a new title, a new question, and whatever is saved unchanged leave a sign-off standing"
    with scenarios {
  play(() => {
    (office, id) = all_signed_off()
    (before, basis) = (office.report(office.mia).team, office.report(office.ann).basis)
    wait(1m)
    office.configure("Urn", limit: 1)
    office.answer(id, " The air pump. ")
    office.reword(4, " Close the lid. ")
    office.confirm(office.ann, id, 1)
    lid = office.ask(office.bo, 4, "lid")
    nothing_to_undo = Seen.of(office.target(office.ann, lid, 4))
    office.ann.send(Server.confirmations.undo(office.manual_id, nothing_to_undo))
    office.ann.send(Server.sign_offs.sign(office.manual_id, Seen.of(basis)))
    expect office.progress() == both_signed and office.report(office.mia).team == before

    office.answer(lid, "The top one.")
    expect office.progress() == ["lapsed at 3 of 4", "lapsed at 3 of 4"]
    office.confirm(office.ann, lid, 4)
    expect office.progress() == ["lapsed at 4 of 4", "lapsed at 3 of 4"]
    office.sign_off(office.ann)
    expect office.progress() == ["signed_off at 4 of 4", "lapsed at 3 of 4"]
  })
}

test "a sign-off stays lapsed when a change is put back, and an older screen can't sign"
    with scenarios {
  play(() => {
    (office, _) = all_signed_off()
    stale = Server.sign_offs.sign(office.manual_id, Seen.of(office.report(office.ann).basis))
    match each(0..4) {
      0 => office.add_sentences("Dry it.")
      1 => office.delete(5)
      2 => for text in ["Lock the lid.", "Close the lid."] { office.reword(4, text) }
      else => for limit in reverse 1..=2 { office.configure("Kettle", limit) }
    }

    expect office.ann.send(stale) fails e and e.message.contains("The manual has changed")
    expect office.progress() == ["lapsed at 3 of 3", "lapsed at 3 of 3"]
    office.sign_off(office.ann)
    expect office.progress() == ["signed_off at 3 of 3", "lapsed at 3 of 3"]
  })
}

test "an answer that's changed and changed back lapses everyone, with its cards reopened"
    with scenarios {
  play(() => {
    (office, id) = all_signed_off()
    for text in ["The water pump.", "The air pump."] { office.answer(id, text) }
    expect office.progress() == List.filled(2, Text("lapsed at 0 of 3, 3 reopened"))
    expect office.report(office.ann).changes.is_empty()
  })
}

test "a screen that showed another limit can't sign off" with scenarios {
  play(() => {
    (office, _) = all_signed_off()
    office.configure("Kettle", limit: 2)
    expect office.progress() == ["lapsed at 3 of 4", "lapsed at 3 of 4"]
    left = office.bo.send(Server.reader.page(office.manual_id, "", 1, only_left: true))
    expect left.entries.map(entry => entry.line.number) == [5]

    stale = Server.sign_offs.sign(office.manual_id, Seen.of(office.report(office.bo).basis))
    office.configure("Kettle", limit: 1)
    expect office.bo.send(stale) fails e and e.code == "changed_elsewhere"
    expect office.progress() == ["lapsed at 3 of 3", "lapsed at 3 of 3"]
    office.sign_off(office.bo)
    expect office.progress() == ["lapsed at 3 of 3", "signed_off at 3 of 3"]
  })
}

test "undoing or withdrawing lapses only that translator" with scenarios {
  play(() => {
    (office, id) = all_signed_off()
    first = Seen.of(office.target(office.ann, id, 1))
    office.ann.send(Server.confirmations.undo(office.manual_id, first))
    expect office.progress() == ["lapsed at 2 of 3", "signed_off at 3 of 3"]
    office.confirm(office.ann, id, 1)
    expect office.progress() == ["lapsed at 3 of 3", "signed_off at 3 of 3"]

    office.sign_off(office.ann)
    basis = Seen.of(office.report(office.bo).basis)
    office.bo.send(Server.sign_offs.withdraw(office.manual_id, basis))
    expect office.progress() == ["signed_off at 3 of 3", "lapsed at 3 of 3"]
  })
}

test "a screen for another language can neither sign off nor withdraw" with scenarios {
  play(() => {
    (office, id) = all_signed_off()
    german = Seen.of(office.report(office.ann).basis)
    office.move_ann_to("Dutch")
    expect office.progress() == ["working at 0 of 3", "signed_off at 3 of 3"]
    office.confirm_all(office.ann, id)
    expect office.ann.send(Server.sign_offs.sign(office.manual_id, german)) fails e
      and e.message.contains("Your language has changed to Dutch")

    office.sign_off(office.ann)
    expect office.ann.send(Server.sign_offs.withdraw(office.manual_id, german)) fails e
      and e.message.contains("Your language has changed to Dutch")
    expect office.progress() == both_signed
  })
}

test "two translators of one language each sign" with scenarios {
  play(() => {
    (office, id) = all_signed_off()
    office.move_ann_to("Swedish")
    office.confirm_all(office.ann, id)
    expect office.progress() == ["working at 3 of 3", "signed_off at 3 of 3"]
  })
}

test "a sign-off that races a rewording or an undo never stands" with scenarios {
  play(() => {
    (office, id) = with_three_due()
    for person in [copy office.ann, copy office.bo] { office.confirm_all(person, id) }

    (anns, bos) = (office.report(office.ann).basis, office.report(office.bo).basis)
    (lid, card) = (office.line(4), office.target(office.bo, id, 1))
    rewording = Server.sentences.reword(office.manual_id, lid.id, Edit.of(lid.text, "Lock it."))
    is_reworded = each(false, true)
    simulate(only: [], () => {
      replies = tasks.map_index(3, i => match i {
        0 => office.ann.post_call(Server.sign_offs.sign(office.manual_id, Seen.of(anns)))
        1 => office.bo.post_call(Server.sign_offs.sign(office.manual_id, Seen.of(bos)))
        _ if is_reworded => office.mia.post_call(rewording)
        else => office.bo.post_call(Server.confirmations.undo(office.manual_id, Seen.of(card)))
      })

      expect replies[2].status() == 200 and replies.all(reply => reply.status() < 500)
      for i, row in office.report(office.mia).team {
        if i == 0 and not is_reworded {
          expect row.status is :signed_off
        } else {
          expect row.status == if replies[i].status() == 200 { :lapsed } else { :working }
        }
      }
    })
  })
}

// ## On the page

fn statuses(tab: BrowserTab) -> List<Text> { tab.texts(css(".sign-off-status .badge")) }

test "the Team tab is where a translator signs off, and shows when they did"
    with scenarios, test_tabs {
  play(() => {
    (office, id) = with_three_due()
    office.confirm_all(office.ann, id)
    office.confirm(office.bo, id, 2)
    expect not office.open(office.mia, "/team").is_visible("Sign off")

    bos = office.open(office.bo, "/team")
    expect statuses(bos) == ["Working", "Working"]
    bos.click("Sign off")
    expect bos.is_visible("You still have 2 cards to apply.")
    bos.click("See what's left")
    expect bos.texts(css(".line-number")) == ["1", "3"]

    anns = office.open(office.ann, "/team")
    anns.click("Sign off")
    expect statuses(anns) == ["Signed off", "Working"]
    expect anns.texts(css(".sign-off-status small")) == ["Mar 1, 2027, 9:00 AM"]
    anns.click("Withdraw my sign-off")
    expect statuses(anns) == ["Lapsed", "Working"]
      and anns.count(css(".sign-off-status small")) == 0
  })
}

test "only a lapsed translator is told so, in the manual and in the list of manuals"
    with scenarios, test_tabs {
  set_time_limit(2m)
  play(() => {
    (office, id) = all_signed_off()
    office.reword(4, "Lock the lid.")
    office.sign_off(office.bo)
    for (person, notices) in [(office.ann, 1), (office.bo, 0), (office.mia, 0)] {
      expect person.open_tab("/").count(css(".lapse")) == notices
      expect office.open(person).count(css(".lapse")) == notices
      expect office.open(person, "/questions").count(css(".lapse")) == notices
      expect office.open_thread(person, id).count(css(".lapse")) == notices
    }

    tab = office.open(office.ann)
    tab.click("See what's changed, and sign again")
    expect tab.is_visible("Your sign-off for German has lapsed")
  })
}

test "a change that comes while the Team tab is open stops the next press of Sign off"
    with scenarios, test_tabs {
  play(() => {
    (office, id) = with_three_due()
    office.confirm_all(office.ann, id)
    tab = office.open(office.ann, "/team")
    office.reword(4, "Lock the lid.")
    office.confirm(office.bo, id, 1)
    expect becomes_true(15s, () => tab.texts(css(".applied-count")) == ["3 of 3", "1 of 3"])
    tab.click("Sign off")
    expect statuses(tab) == ["Working", "Working"]
    tab.click("Sign off")
    expect statuses(tab) == ["Signed off", "Working"]
  })
}
