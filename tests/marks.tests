// Supplied forms in which Unicode has joined a pattern's mark to its letter, or moved it.
import analogy { Model }
import ./tables { asked, learned, proposed }

fn yoruba() -> Model { learned(["mid high", "l\u{1ecd} l\u{1ecd}\u{301}"]) }

test "a guess whose accent joins its letter can be confirmed" {
  expect proposed(yoruba(), "mid=lo") == ["lo l\u{f3} like l\u{1ecd}"]
  expect proposed(yoruba(), "mid=lo high=l\u{f3}") == ["lo l\u{f3} like l\u{1ecd}"]
  expect asked(yoruba(), "mid=lo high=l\u{f3}").question is none
}

test "a joined accent is found in a form that's supplied alone" {
  high = each("lo\u{301}", "l\u{f3}")
  expect proposed(yoruba(), "high={high}") == ["lo {high} like l\u{1ecd}"]
}

test "examples are grouped by whole letters" {
  model = learned(["mid high", "lo l\u{f3}", "l\u{1ecd} l\u{1ecd}\u{301}"])
  expect model.patterns().size == 2
  expect proposed(model, "mid=ba") == ["ba b\u{e1} like l\u{1ecd}"]
  expect asked(model, "mid=ba").proposals[0].example_count == 1
}

test "a joined accent is no part of a shared ending" {
  expect proposed(yoruba(), "high=l\u{f3}") == ["lo l\u{f3} like l\u{1ecd}"]
  expect asked(yoruba(), "high=l\u{f3}").proposals[0].shared_ending == 0
}

test "a form without that accent still doesn't fit" {
  expect proposed(yoruba(), "high=lo").is_empty()
  expect proposed(yoruba(), "high=l\u{f2}").is_empty()
  expect proposed(yoruba(), "mid=la high=l\u{f3}").is_empty()
}

// NFC puts the case ending, 064C, before the mark that doubles the consonant, 0651.
test "an ending is found behind another mark" {
  arabic = learned(["bare nominative", "قلم قلم\u{64c}"])
  expect proposed(arabic, "bare=حق\u{651}") == ["حق\u{651} حق\u{64c}\u{651} like قلم"]
  typed = each("حق\u{651}\u{64c}", "حق\u{64c}\u{651}")
  expect proposed(arabic, "nominative={typed}") == ["حق\u{651} {typed} like قلم"]
  expect proposed(arabic, "bare=حق\u{651} nominative={typed}") == ["حق\u{651} {typed} like قلم"]
}

test "a pattern's whole letter isn't taken apart, or found inside another" {
  german = learned(["one many", "Hand Hände"])
  expect proposed(german, each("one=Hund", "one=Bär", "one=Ba\u{308}r", "many=Hünde")).is_empty()
}

// The sign for "o", 09CB, is that for "e" with that for "a" joined to it.
test "nor is a vowel sign found inside another that begins with it" {
  bengali = learned(["noun first", "ল\u{9c7}খা লিখি"])
  expect proposed(bengali, "noun=শ\u{9c7}খা").size == 1
  expect proposed(bengali, "noun=খ\u{9cb}লা").is_empty()
}

test "a mark is found among others on its letter, unless it's in the wrong order with one" {
  expect proposed(yoruba(), "high=l\u{1ed1}") == ["l\u{f4} l\u{1ed1} like l\u{1ecd}"]
  expect proposed(yoruba(), "high=l\u{1e65}").is_empty()
  expect proposed(learned(["bare dotted", "x x\u{323}"]), "dotted=l\u{1ed9}")
    == ["l\u{f4} l\u{1ed9} like x"]
}

test "a joined mark is as good a place for a change as one that stands alone" {
  model = learned(["mid high", "k\u{1ecd}n k\u{1ecd}\u{301}n"])
  expect asked(model, "high=b\u{1ecd}\u{301}l\u{f3}n").proposals[0].forms[0]
    == "b\u{1ecd}\u{301}lon"
  expect asked(model, "high=b\u{f3}l\u{1ecd}\u{301}n").proposals[0].forms[0] == "b\u{f3}l\u{1ecd}n"
}

test "a guess can be confirmed where the stem's own mark has joined the pattern's letter" {
  model = learned(["one many", "bqr bar"])
  expect proposed(model, "one=tq\u{308}n") == ["tq\u{308}n t\u{e4}n like bqr"]
  expect proposed(model, "one=tq\u{308}n many=t\u{e4}n") == ["tq\u{308}n t\u{e4}n like bqr"]
  expect proposed(model, "many=t\u{e4}n").is_empty()
}

// Hebrew and Arabic have a mark for each of these places in Unicode's order.
test "marks that can be put in countless orders are still quick to find" {
  codes = List.filled_by(14, at => 0x5b0 + at) + List.filled_by(8, at => 0x64b + at)
  marks = codes.map(code => "{Char.of(u32(code)) else panic("it's a character")}").join("")
  model = learned(["plain marked", "xy x{marks}y"])
  guess = asked(model, "plain=\u{e9}{marks}").proposals[0].forms
  expect asked(model, "marked={guess[1]}").proposals[0].forms == guess
  expect asked(model, "plain={guess[0]} marked={guess[1]}").proposals[0].forms == guess
}

test "a mark is found where it has joined a copy" {
  first = learned(["verb noun", "lọ lọ\u{301}lọ", "jẹ jẹ\u{301}jẹ"], copying: true)
  expect proposed(first, "verb=mu") == ["mu m\u{fa}mu like lọ"]
  expect proposed(first, each("noun=m\u{fa}mu", "verb=mu noun=m\u{fa}mu"))
    == ["mu m\u{fa}mu like lọ"]
  expect proposed(first, each("noun=m\u{ed}mu", "noun=mumu")).is_empty()

  whole = learned(["one many", "lọ lọ\u{301}-lọ\u{300}", "jẹ jẹ\u{301}-jẹ\u{300}"], copying: true)
  expect proposed(whole, "many=kil\u{f3}-kil\u{f2}") == ["kilo kil\u{f3}-kil\u{f2} like lọ"]
  expect proposed(whole, each("many=kil\u{f3}-kal\u{f2}", "many=k\u{ed}l\u{f3}-kil\u{f2}"))
    .is_empty()

  doubled = learned(["short long", "lọn lọọ\u{301}n", "jẹn jẹẹ\u{301}n"], copying: true)
  expect proposed(doubled, "long=ba\u{e1}t") == ["bat ba\u{e1}t like lọn"]
  expect proposed(doubled, "long=bo\u{e1}t").is_empty()
}

test "a copy isn't found inside another letter" {
  model = learned(["one many", "sulat susulat", "bili bibili"], copying: true)
  expect proposed(model, each("many=b\u{e1}bas", "many=bab\u{e1}s")).is_empty()
  expect proposed(model, "many=ba\u{301}b\u{e1}s") == ["b\u{e1}s ba\u{301}b\u{e1}s like sulat"]
}

test "a mark that's copied is found where it has joined the pattern's letter" {
  model = learned(["one many", "bt atbt", "cs ascs"], copying: true)
  expect proposed(model, "one=x\u{301}") == ["x\u{301} \u{e1}x\u{301} like bt"]
  expect proposed(model, "many=\u{e1}x\u{301}") == ["x\u{301} \u{e1}x\u{301} like bt"]
}

test "a guess can be confirmed where a copy of the stem has joined the letter before it" {
  model = learned(["one many", "bcd bcdabcd", "fgh fghafgh"], copying: true)
  guess = asked(model, "one=\u{301}x").proposals[0].forms
  expect guess[1] == "\u{301}x\u{e1}x"
  expect asked(model, "one={guess[0]} many={guess[1]}").proposals[0].forms == guess
}
