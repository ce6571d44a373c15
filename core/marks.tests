import unicode

fn char_of(letter: Str) -> Char { letter.char_list().first() else panic("there's a letter") }

fn left_of(cluster: Str, letter: Str) -> Text {
  text_of(without_last(letters_of(cluster), char_of(letter)) else return "no")
}

test left_of {
  "\u{f3}", "\u{301}"          => "o"
  "\u{f3}", "\u{f3}"           => ""
  "\u{f3}", "o"                => "no"
  "\u{f2}", "\u{301}"          => "no"
  "\u{1ed9}", "\u{323}"        => "\u{f4}"
  "\u{1ed1}", "\u{301}"        => "\u{f4}"
  "\u{1ed1}", "\u{302}"        => "no"
  "ق\u{64c}\u{651}", "\u{64c}" => "ق\u{651}"
  "க\u{bca}", "\u{bbe}"        => "க\u{bc6}"
  "க\u{bca}", "\u{bc6}"        => "no"
}

fn above(cluster: Str, mark: Str) -> Text {
  "{mark_above(letters_of(cluster), char_of(mark)) else return "none"}"
}

test above {
  "\u{1ed1}", "\u{302}" => "\u{301}"
  "\u{1ed1}", "\u{301}" => "none"
  "\u{1ed1}", "\u{300}" => "none"
  "\u{1ed9}", "\u{323}" => "none"
  "க\u{bca}", "\u{bc6}" => "none"
}

fn is_tangled(word: Str) -> Bool { has_other_spellings(letters_of(word)) }

test is_tangled {
  "walk"             => false
  "Bär"              => true
  "갑니다"           => false
  "कमरा"             => false
  "x\u{302}\u{301}"  => false
  "حق\u{651}\u{64c}" => true
}

// A later version of Unicode could add such a letter.
test "nothing but a mark is ever joined to the letter before it, or moved" {
  set_time_limit(120s)
  for code in u32(0)..0x20000 {
    letter = Char.of(code) else continue
    if letter is '가'..='힣' { continue }
    parts = unicode.nfd("{letter}").char_list()
    expect parts[1..].all(is_mark) and is_mark(parts[0]) == is_mark(letter)
    expect is_mark(letter) or unicode.nfd("\u{345}{letter}").starts_with("\u{345}")
  }
}
