// Capitals and small letters.
import unicode

// Unicode folds ß to ss, but Maße and Masse are different words.
pub fn without_case(text: Str) -> Text {
  text.replace("ẞ", "ß").split_text("ß").list().map(part => folded(part)).join("ß")
}

// Unicode folds İ to an i with a second dot. Without that, an accent may compose with the i.
fn folded(text: Str) -> Text {
  key = unicode.name_key(text)
  if key.contains("i\u{307}") { unicode.nfc(key.replace("i\u{307}", "i")) } else { key }
}

// Whether two spellings of a word have their capitals in different places, whatever their numbers.
pub fn differ_in_case(one: Str, another: Str) -> Bool {
  one != another and capitals(one) != capitals(another)
}

// Whether each letter that has a case is a capital. A ligature counts as the letters in it.
fn capitals(word: Str) -> List<Bool> {
  var found = List<Bool>()
  for char in unicode.nfkd(word).chars {
    if unicode.is_upper(char) or unicode.is_lower(char) { found.push(unicode.is_upper(char)) }
  }

  found
}
