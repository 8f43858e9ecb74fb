// What a translator reads on sentences that differ in just a symbol or a number.
import test_tabs { BrowserTab, css }
import server/scenarios
import ./main { play }
import ./office { Office }
import ./state { Limit }

// Ann clicks these words of the first sentence and asks about them. Returns her page.
fn after_asking(picks: [Str], sentences: [Str], limit: Limit) -> BrowserTab {
  office = Office(sentences.join("\n"), limit)
  tab = office.open(office.ann)
  tab.click("Ask about sentence 1")
  for word in picks { tab.click(word) }
  tab.type("Your question", "Which one?")
  tab.click("Ask for every language")
  tab
}

// Each card's sentence, what it says of that, and what it marks as gone and as new.
fn cards(tab: BrowserTab) -> List<Text> {
  var found = List<Text>()
  for number in 1..=tab.count(css(".sentence")) {
    for likeness in tab.texts(css("#sentence-{number} .likeness")) {
      gone = tab.texts(css("#sentence-{number} del")).map(text => " del({text})")
      new = tab.texts(css("#sentence-{number} ins")).map(text => " ins({text})")
      found.push("{number}: {likeness}{gone.join("")}{new.join("")}")
    }
  }

  found
}

const buttons: [Str] = [
  "Press the + button.",
  "Press the - button.",
  "Press the ▲ button.",
  "Press the + button twice.",
]

test "a phrase is found only with its symbol" with scenarios, test_tabs {
  play(() => {
    tab = after_asking(["the", "button"], buttons, limit: 2)
    expect cards(tab) == ["1: Asked here", "4: 1 word differs ins(twice)"]
    expect tab.texts(css(".sentence mark")) == ["the + button", "the + button"]
  })
}

test "a symbol that's removed or changed is marked" with scenarios, test_tabs {
  play(() => {
    expect cards(after_asking(["button"], buttons, limit: 2)) == [
      "1: Asked here",
      "2: 1 word differs del(+)",
      "3: 1 word differs del(+) ins(▲)",
      "4: 1 word differs ins(twice)",
    ]
  })
}

test "a symbol counts toward the limit, with or without a space" with scenarios, test_tabs {
  play(() => {
    sentences: [Str] = [
      "Keep the pressure < 5 bar.",
      "Keep the pressure > 5 bar.",
      "Keep the pressure <8 bar.",
    ]
    limit = each(0, 1)
    var expected: List<Text> = ["1: Asked here", "3: Only a number differs del(5) ins(8)"]
    if limit == 1 { expected.insert(1, "2: 1 word differs del(<) ins(>)") }
    expect cards(after_asking(["pressure"], sentences, limit)) == expected
  })
}

test "a symbol can be picked alone, and # isn't a number" with scenarios, test_tabs {
  play(() => {
    sentences: [Str] = [
      "Press the # key.", "Press the 5 key.", "Press the * key.", "Hold the # key.",
    ]
    tab = after_asking(["#"], sentences, limit: 2)
    expect cards(tab) == ["1: Asked here", "4: 1 word differs del(Press) ins(Hold)"]
    expect tab.texts(css(".sentence mark")) == ["#", "#"]
  })
}

test "a point before a figure is part of the number" with scenarios, test_tabs {
  play(() => {
    sentences: [Str] = ["Set the gap to 5 mm.", "Set the gap to .5 mm.", "Set the gap to -.5 mm."]
    expect cards(after_asking(["gap"], sentences, limit: 0)) == [
      "1: Asked here",
      "2: Only a number differs del(5) ins(.5)",
      "3: Only a number differs del(5) ins(-.5)",
    ]
  })
}

test "a point after a letter isn't part of the number" with scenarios, test_tabs {
  play(() => {
    sentences: [Str] = ["See Fig.5, then stop.", "see fig. 7 – then stop!"]
    expect cards(after_asking(["See"], sentences, limit: 0))
      == ["1: Asked here", "2: Only a number differs del(5) ins(7)"]
  })
}

test "a circled figure is a number" with scenarios, test_tabs {
  play(() => {
    sentences: [Str] = ["Remove screw ①.", "Remove screw ②.", "Remove screw 3."]
    expect cards(after_asking(["screw", "①"], sentences, limit: 0)) == [
      "1: Asked here",
      "2: Only a number differs del(①) ins(②)",
      "3: Only a number differs del(①) ins(3)",
    ]
  })
}

test "a raised figure is a number" with scenarios, test_tabs {
  play(() => {
    expect cards(after_asking(["Allow"], ["Allow 4 m².", "Allow 4 m³."], limit: 0))
      == ["1: Asked here", "2: Only a number differs del(m²) ins(m³)"]
  })
}

test "a minus sign counts when it's typed as a non-breaking hyphen" with scenarios, test_tabs {
  play(() => {
    sentences: [Str] = ["Store at 18 °C.", "Store at \u{2011}18 °C.", "Store at 5\u{2011}10 °C."]
    expect cards(after_asking(["Store"], sentences, limit: 0)) == [
      "1: Asked here",
      "2: Only a number differs del(18) ins(\u{2011}18)",
      "3: Only a number differs del(18) ins(5\u{2011}10)",
    ]
  })
}

test "a full-width point or percent sign counts" with scenarios, test_tabs {
  play(() => {
    sentences: [Str] = ["调到５０。", "调到５０\u{ff05}。", "调到５\u{ff0e}０。"]
    expect cards(after_asking(["调"], sentences, limit: 1)) == [
      "1: Asked here",
      "2: 1 word differs ins(\u{ff05})",
      "3: Only a number differs del(５０) ins(５\u{ff0e}０)",
    ]
  })
}

test "a Japanese word that ends in a long vowel is found before a figure or a Latin letter"
    with scenarios, test_tabs {
  play(() => {
    sentences: [Str] = ["カバーを外す。", "カバー2を外す。", "カバーAを外す。"]
    expect cards(after_asking(["カ", "ー"], sentences, limit: 1))
      == ["1: Asked here", "2: 1 word differs ins(2)", "3: 1 word differs ins(A)"]
  })
}

test "a kana is one word with its voicing mark, however that's encoded" with scenarios, test_tabs {
  play(() => {
    sentences: [Str] = ["ネジを外す。", "ネシ\u{3099}を外す。", "ネシを外す。"]
    expect cards(after_asking(["ネ", "ジ"], sentences, limit: 0))
      == ["1: Asked here", "2: Same words"]
  })
}

test "Maße, the measurements, isn't Masse, the mass" with scenarios, test_tabs {
  play(() => {
    sentences: [Str] = ["Maße prüfen.", "Masse prüfen.", "MAẞE PRÜFEN."]
    expect cards(after_asking(["prüfen"], sentences, limit: 1))
      == ["1: Asked here", "2: 1 word differs del(Maße) ins(Masse)", "3: Same words"]
  })
}

test "capitals after a number are marked, and don't count toward the limit"
    with scenarios, test_tabs {
  play(() => {
    sentences: [Str] = [
      "Use a 5 mW source.",
      "Use a 5 MW source.",
      "use A 5 mW Source.",
      "Use a 7 MW source.",
      "Fit a 5 MW source.",
    ]
    limit = each(0, 1)
    var expected: List<Text> = [
      "1: Asked here",
      "2: Capitals differ del(mW) ins(MW)",
      "3: Same words",
      "4: Numbers and capitals differ del(5) del(mW) ins(7) ins(MW)",
    ]
    if limit == 1 {
      expected.push("5: 1 word differs del(Use) del(mW) ins(Fit) ins(MW)")
    }

    expect cards(after_asking(["mW", "source"], sentences, limit)) == expected
  })
}

test "capitals in a word with a figure are told apart from its number" with scenarios, test_tabs {
  play(() => {
    sentences: [Str] = [
      "Use a 5mW laser.", "Use a 5MW laser.", "Use a 7mW laser.", "Use a 7MW laser.",
    ]
    expect cards(after_asking(["laser"], sentences, limit: 0)) == [
      "1: Asked here",
      "2: Capitals differ del(5mW) ins(5MW)",
      "3: Only a number differs del(5mW) ins(7mW)",
      "4: Numbers and capitals differ del(5mW) ins(7MW)",
    ]
  })
}

test "a unit that changes case where the question was asked is marked as a rewording"
    with scenarios, test_tabs {
  play(() => {
    office = Office("Use a 5 mW source.")
    _ = office.ask(office.ann, 1, "source")
    office.reword(1, "Use a 5 MW source.")
    expect cards(office.open(office.ann)) == ["1: Asked here, since reworded del(mW) ins(MW)"]
  })
}

test "feet aren't inches, and a plain apostrophe is neither" with scenarios, test_tabs {
  play(() => {
    sentences: [Str] = [
      "Leave 5′ of slack.",
      "Leave 5\u{2033} of slack.",
      "Leave 8′ of slack.",
      "Leave 5' of slack.",
    ]
    limit = each(0, 1)
    var expected: List<Text> = ["1: Asked here", "3: Only a number differs del(5) ins(8)"]
    if limit == 1 {
      expected.insert(1, "2: 1 word differs del(′) ins(\u{2033})")
      expected.push("4: 1 word differs del(′)")
    }

    expect cards(after_asking(["slack"], sentences, limit)) == expected
  })
}

test "an @ can be picked alone, and is found in its full-width form" with scenarios, test_tabs {
  play(() => {
    sentences: [Str] = [
      "Press the @ key.", "Press the § key.", "Press the ＠ key.", "Press the key.",
    ]
    tab = after_asking(["@"], sentences, limit: 2)
    expect cards(tab) == ["1: Asked here", "3: Same words"]
    expect tab.texts(css(".sentence mark")) == ["@", "＠"]
  })
}

test "a hyphen directly before a currency symbol is a minus sign" with scenarios, test_tabs {
  play(() => {
    sentences: [Str] = [
      "The balance is -$5.",
      "The balance is −$5.",
      "The balance is $5.",
      "The balance is - $5.",
    ]
    expect cards(after_asking(["balance"], sentences, limit: 1))
      == ["1: Asked here", "2: Same words", "3: 1 word differs del(-)", "4: 1 word differs del(-)"]
  })
}

test "a hyphen between two prices isn't a minus sign" with scenarios, test_tabs {
  play(() => {
    expect cards(after_asking(["Pay"], ["Pay $5-$10.", "Pay $5 – $10."], limit: 1))
      == ["1: Asked here", "2: Same words"]
  })
}

test "a hyphen between a Chinese character and a price is a minus sign" with scenarios, test_tabs {
  play(() => {
    expect cards(after_asking(["余"], ["余额-$5", "余额−$5", "余额$5"], limit: 1))
      == ["1: Asked here", "2: Same words", "3: 1 word differs del(-)"]
  })
}

test "a full-width percent sign is another word than %" with scenarios, test_tabs {
  play(() => {
    expect cards(after_asking(["Fill"], ["Fill to 50%.", "Fill to 50％."], limit: 1))
      == ["1: Asked here", "2: 1 word differs del(%) ins(％)"]
  })
}

test "ß and ı aren't like the capitals SS and I" with scenarios, test_tabs {
  play(() => {
    (small, capitals) = each(("heiß", "HEISS"), ("ışık", "IŞIK"))
    expect cards(after_asking(["Say"], [Text("Say {small}."), Text("Say {capitals}.")], limit: 1))
      == ["1: Asked here", "2: 1 word differs del({small}) ins({capitals})"]
  })
}

test "single letters that are joined by points are like those letters without them"
    with scenarios, test_tabs {
  play(() => {
    sentences: [Str] = [
      "Use AC power only.",
      "Use A.C. power only.",
      "Use a.c power only.",
      "Use A/C power only.",
      "Use A. C. power only.",
    ]
    tab = after_asking(["AC"], sentences, limit: each(0, 10))
    expect cards(tab) == ["1: Asked here", "2: Same words", "3: Same words"]
    expect tab.texts(css(".sentence mark")) == ["AC", "A.C.", "a.c"]
    tab.click("Ask about sentence 2")
    expect tab.texts(css(".word-picker button")) == ["Use", "A.C.", "power", "only"]
  })
}

test "İ is like i and I, and ı stays apart" with scenarios, test_tabs {
  play(() => {
    (word, sentences, limit, others) = each(
      ("İptal", "İptal düğmesine basın.\nŞimdi iptal düğmesine basın.", 1, "1 word differs"),
      ("Pili", "Pili takın.\nPİLİ takın.", 0, "Same words"),
      ("ışık", "ışık\nIŞIK", 0, ""),
    )
    expect after_asking([word], [sentences], limit).texts(css(".likeness"))[1..].join("") == others
  })
}

test "a number that's still there isn't marked as changed" with scenarios, test_tabs {
  play(() => {
    sentences: [Str] = [
      "Keep at 40 °C.",
      "Keep at 40 ± 2 °C.",
      "Keep at 20 to 40 °C.",
      "Keep at 45 °C.",
    ]
    tab = after_asking(["Keep"], sentences, limit: 2)
    expect cards(tab) == [
      "1: Asked here",
      "2: 2 words differ ins(±) ins(2)",
      "3: 2 words differ ins(20) ins(to)",
      "4: Only a number differs del(40) ins(45)",
    ]
    expect tab.texts(css("ins.uncounted")) == ["45"]
  })
}
