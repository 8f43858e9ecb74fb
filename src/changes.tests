import calls { Seen }
import test_tabs { BrowserTab, css }
import server/scenarios { kill, start }
import ./main { play }
import ./office { all_signed_off, Office }
import ./confirmations
import ./sign_offs

// Each change's kind, its link, and its wording then and now.
fn listed(tab: BrowserTab) -> List<Text> {
  List.filled_by(tab.count(css(".change")), i => {
    tab.texts(css(".change:nth-child({i + 1}) :is(.badge, a, .wording)")).join(" | ")
  })
}

test "a lapsed translator sees what differs from their own last sign-off"
    with scenarios, test_tabs {
  set_time_limit(2m)
  play(() => {
    (office, id) = all_signed_off()
    for text in ["Lock the lid.", "Lock the lid firmly."] { office.reword(4, text) }
    for text in ["Prime it.", "Prime the pump for 20 seconds."] { office.reword(2, text) }
    office.delete(5)
    office.add_sentences("Unplug it.\nDry it.")
    office.delete(6)
    expect office.progress() == List.filled(2, Text("lapsed at 2 of 3, 1 reopened"))
    lid: Text = "Reworded | Sentence 4 | Close the lid. | Lock the lid firmly."
    pump: Text = "Deleted | Then prime the pump for 5 minutes."
    (anns, bos) = (office.open(office.ann, "/team"), office.open(office.bo, "/team"))
    expect listed(anns) == [lid, pump, "New | Sentence 5 | Unplug it."]
    expect listed(bos) == listed(anns)

    office.confirm(office.ann, id, 2)
    office.sign_off(office.ann)
    office.reword(5, "Unplug it!")
    for is_restarted in [false, true] {
      if is_restarted {
        kill()
        start([])
      }

      anns.reload()
      bos.reload()
      expect listed(anns) == ["Reworded | Sentence 5 | Unplug it. | Unplug it!"]
      expect listed(bos) == [lid, pump, "New | Sentence 5 | Unplug it!"]
      expect office.progress() == ["lapsed at 3 of 3", "lapsed at 2 of 3, 1 reopened"]
    }
  })
}

test "a rewording after an undo needs a fresh screen, and a withdrawal then lists nothing"
    with scenarios, test_tabs {
  play(() => {
    (office, id) = all_signed_off()
    first = Seen.of(office.target(office.ann, id, 1))
    office.ann.send(Server.confirmations.undo(office.manual_id, first))
    office.confirm(office.ann, id, 1)
    stale = Server.sign_offs.sign(office.manual_id, Seen.of(office.report(office.ann).basis))
    office.reword(4, "Close, the lid.")
    expect office.ann.send(stale) fails e and e.code == "changed_elsewhere"

    tab = office.open(office.ann, "/team")
    expect listed(tab) == ["Reworded | Sentence 4 | Close the lid. | Close, the lid."]
    expect tab.texts(css(".change ins")) == [","]
    tab.click("Sign off")
    expect office.progress()[0] == "signed_off at 3 of 3"
    tab.click("Withdraw my sign-off")
    expect office.progress()[0] == "lapsed at 3 of 3" and listed(tab).is_empty()
    expect tab.is_visible("No sentence differs from when you signed off.")
  })
}

test "a sentence that's pasted again is deleted and new, and the list is in reading order"
    with scenarios, test_tabs {
  play(() => {
    office = Office("One.\nTwo.\nThree.\nFour.")
    office.sign_off(office.ann)
    office.delete(2)
    _ = office.mia.send(Server.sentences.add(office.manual_id, office.line(1).id, "Two."))
    office.reword(1, "one.")
    office.reword(3, "Nothing like it")
    office.delete(4)
    expect listed(office.open(office.ann, "/team")) == [
      "Reworded | Sentence 1 | One. | one.",
      "Deleted | Two.",
      "New | Sentence 2 | Two.",
      "Reworded | Sentence 3 | Three. | Nothing like it",
      "Deleted | Four.",
    ]
    expect office.report(office.bo).changes.is_empty()
  })
}
