test "case and punctuation don't count" {
  expect keys("  Open the LID (slowly), then wait…")
    == ["open", "the", "lid", "slowly", "then", "wait"]
  expect keys("CAFÉ") == keys("cafe\u{301}")
  expect keys(each("", " ", "— ‼ ' \" ?")).is_empty()
}

fn cut(text: Str) -> Text { split(text).map(word => word.span.of(text)).join(" ") }

test "each symbol is a word by itself" {
  expect cut("≤40°C, 5%&R#2**") == "≤ 40 ° C 5 % & R # 2 * *"
  expect cut("Ctrl+C, 2+3=€5, 按▲键") == "Ctrl + C 2 + 3 = € 5 按 ▲ 键"
}

test "a sign stays in its number, even after a symbol" {
  expect cut("-3 +3 (±3) −3 <-3 =+3 ⚠\u{fe0f}-3") == "-3 +3 ±3 −3 < -3 = +3 ⚠\u{fe0f} -3"
}

test "a dash on its own doesn't count, but a minus sign does" {
  expect cut("a - b – c — d − e") == "a b c d − e"
}

test "a dash before a currency symbol is a word by itself, unless it follows a word" {
  expect cut("-$5 (–€5) $5-$10 a-$5 - $5 —$5") == "- $ 5 – € 5 $ 5 $ 10 a $ 5 $ 5 $ 5"
}

test "a symbol that's written with several characters is one word" {
  symbol = each("⚠\u{fe0f}", "#\u{fe0f}\u{20e3}", "=\u{338}", "🇩🇪", "👍🏽", "👩\u{200d}🔧")
  expect cut("a{symbol}{symbol}b") == "a {symbol} {symbol} b"
  expect keys("=\u{338}") == keys("≠")
}

test "all numbers are alike" {
  number =
    each("7", "2.5", "1,200.50", "3/4", "5-10", "5–10", "½", "1½", "-18", "٣", "1\u{202f}000")
  expect keys("Wait {number} hours.") == ["wait", number_key, "hours"]
}

test "a number inside a word is like any other, but the word's letters still count" {
  expect keys("M8 10mm") == keys("M12 2.5mm")
  expect keys("10mm") != keys("10cm")
}

test "a point begins a number, unless it follows a letter, a figure or another point" {
  expect cut(".5 (.5) <.5 ±.5 =-.5 .5-.7") == ".5 .5 < .5 ±.5 = -.5 .5-.7"
  expect cut("Fig.5 図.5 2.5 ...5 5..7 -..5 . 5") == "Fig 5 図 5 2.5 5 5 7 5 5"
}

test "only figures are numbers" {
  expect keys("two screws") != keys(each("four screws", "2 screws"))
}

test "numbers in a list stay apart" {
  expect keys("Repeat 1, 2 and 3.") == ["repeat", number_key, number_key, "and", number_key]
}

test "a hyphen or an apostrophe joins only inside a word" {
  expect keys("Don’t turn it anti-clockwise - 'ever'")
    == ["don't", "turn", "it", "anti-clockwise", "ever"]
  expect keys("de\u{ad}scale") == ["descale"]
}

test "a zero-width space parts words, as it does in Thai" {
  expect keys("กด\u{200b}ปุ่ม") == ["กด", "ปุ่ม"]
}

test "a zero-width non-joiner doesn't part a Persian word" {
  (prefix, stem) = ("می", "شود")
  expect keys("{prefix}\u{200c}{stem}") == keys("{prefix}{stem}")
  expect keys("{prefix}\u{200c}{stem}") != keys("{prefix} {stem}")
}

test "each Chinese or Japanese character is a word" {
  expect keys("按OK键3秒。") == ["按", "ok", "键", number_key, "秒"]
}

test "the words are in order, and each one's span holds just that word" (text: Text) {
  var end = 0
  for word in split(text) {
    expect end <= word.span.start < word.span.end
    if word.key == "−" {
      // A hyphen is only a minus sign before a currency symbol.
      expect keys("{word.span.of(text)}$") == ["−", "$"]
    } else {
      expect keys(word.span.of(text)) == [word.key]
    }

    end = word.span.end
  }
}

test "single letters that are joined by points are one word, with their last point" {
  expect cut("A.C., e.g. a.c U.S.-made A.C.power e.g.5")
    == "A.C. e.g. a.c U.S.-made A.C power e.g 5"
  expect cut("on/off screw(s) Ph.D. A. C. Plan B.") == "on off screw s Ph D A C Plan B"
}
