// Supplied forms in which Unicode has joined a pattern's mark to its letter, or moved it.
import analogy { Model }
import ./tables { known, learned, proposed }

fn yoruba() -> Model { learned(["mid high", "l\u{1ecd} l\u{1ecd}\u{301}"]) }

test "a guess whose accent joins its letter can be confirmed" {
  expect proposed(yoruba(), "mid=lo") == ["lo l\u{f3} like l\u{1ecd}"]
  expect proposed(yoruba(), "mid=lo high=l\u{f3}") == ["lo l\u{f3} like l\u{1ecd}"]
  expect yoruba().inflect(known("mid=lo high=l\u{f3}")).question is none
}

test "a joined accent is found in a form that's supplied alone" {
  high = each("lo\u{301}", "l\u{f3}")
  expect proposed(yoruba(), "high={high}") == ["lo {high} like l\u{1ecd}"]
}

test "a form without that accent still doesn't fit" {
  expect proposed(yoruba(), "high=lo").is_empty()
  expect proposed(yoruba(), "high=l\u{f2}").is_empty()
  expect proposed(yoruba(), "mid=la high=l\u{f3}").is_empty()
}

// NFC puts the case ending, 064C, before the mark that doubles the consonant, 0651.
test "an ending is found behind another mark" {
  arabic = learned(["bare nominative", "قلم قلم\u{64c}"])
  expect proposed(arabic, "bare=حق\u{651}") == ["حق\u{651} حق\u{64c}\u{651} like قلم"]
  typed = each("حق\u{651}\u{64c}", "حق\u{64c}\u{651}")
  expect proposed(arabic, "nominative={typed}") == ["حق\u{651} {typed} like قلم"]
  expect proposed(arabic, "bare=حق\u{651} nominative={typed}") == ["حق\u{651} {typed} like قلم"]
}

test "a pattern's whole letter isn't taken apart, or found inside another" {
  german = learned(["one many", "Hand Hände"])
  expect proposed(german, each("one=Hund", "one=Bär", "one=Ba\u{308}r", "many=Hünde")).is_empty()
}
