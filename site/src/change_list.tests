const bits: List<Text> = [
  "lid",
  "Lid",
  "pump",
  " ",
  "  ",
  "\u{a0}",
  "\n",
  ",",
  ". ",
  "5",
  "é",
  "e\u{301}",
  "按",
  "¶",
]

type Bit = Int where 0 <= it < 14
type Bits = List<Bit> where it.size <= 12

test "the marks never alter a wording" (start: Bits, one: Bits, another: Bits, end: Bits) {
  was = (start + one + end).map(bit => bits[bit]).join("").trim()
  now = (start + another + end).map(bit => bits[bit]).join("").trim()
  (then_pieces, now_pieces) = marked(was, now)
  expect then_pieces.map(it => it.text).join("") == was
  expect now_pieces.map(it => it.text).join("") == now
}
