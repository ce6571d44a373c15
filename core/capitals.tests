import unicode
import ./samples { row }

test is_capitalized {
  "Kikombe"     => true
  "A"           => true
  "Meja-meja"   => true
  "U\u{308}ben" => true
  "Жечь"        => true
  "\u{1c5}ep"   => true
  "kikombe"     => false
  "DVD"         => false
  "iPod"        => false
  "New York"    => false
  "'S avonds"   => false
  ""            => false
}

test uncapitalized {
  "Kikombe"     => "kikombe"
  "DVD"         => "DVD"
  "iPod"        => "iPod"
  "\u{dc}ben"   => "\u{fc}ben"
  "U\u{308}ben" => "\u{fc}ben"
  "\u{130}p"    => "ip"
  "I\u{307}p"   => "ip"
  "J\u{30c}an"  => "\u{1f0}an"
  "Σοφός"       => "σοφός"
  ""            => ""
}

test capitalized {
  "rumah-rumah"       => "Rumah-rumah"
  "Hand"              => "Hand"
  "\u{fc}ben"         => "\u{dc}ben"
  "u\u{308}be\u{301}" => "U\u{308}be\u{301}"
  "\u{1f0}an"         => "J\u{30c}an"
  "\u{1c6}ep"         => "\u{1c5}ep"
  "\u{1c5}ep"         => "\u{1c5}ep"
  "\u{10d9}\u{10d0}"  => "\u{1c99}\u{10d0}"
  "\u{10428}"         => "\u{10400}"
  "ijs"               => "Ijs"
  "ßa"                => "ßa"
  "'s middags"        => "'s middags"
  "\u{345}a"          => "\u{345}a"
  "갑니다"            => "갑니다"
  ""                  => ""
}

// Unicode has no capitals past these code points.
fn all_letters() -> List<Char> {
  List.filled_by(0x20000, code => Char.of(u32(code))).filter_map(letter => letter)
}

test "every capital is read and put on in the same way in either encoding" {
  for capital in all_letters().filter(is_capital) {
    for accents in ["", "\u{301}", "\u{307}", "\u{30c}\u{323}"] {
      typed = "{capital}{accents}x"
      small = uncapitalized(typed)
      expect is_capitalized(typed) and is_capitalized(unicode.nfd(typed))
      expect not is_capitalized(small) and uncapitalized(unicode.nfd(typed)) == small
      expect unicode.nfc(capitalized(unicode.nfd(small))) == capitalized(small)
      expect is_capitalized(capitalized(small)) or capital == 'ẞ'
    }
  }
}

test "a capital changes only the first letter, and only once" (form: Text) {
  expect unicode.nfd(capitalized(form)).char_count() == unicode.nfd(form).char_count()
  expect capitalized(capitalized(form)) == capitalized(form)
  expect capitalized("b{unicode.nfd(form)}x\u{301}e\u{301}")
    == "B{unicode.nfd(form)}x\u{301}e\u{301}"
}

test "every form is among the spellings of itself with a capital" {
  for letter in all_letters() {
    if capitalized("{letter}") == "{letter}" and not is_capital(letter) { continue }
    for accents in ["", "\u{301}", "\u{307}", "\u{307}\u{323}"] {
      form = unicode.nfc("{letter}{accents}X")
      expect spellings_of(capitalized(form)).has(form)
    }
  }
}

test "a form that doesn't start with a capital has one spelling" {
  form = each("", "iPod", "ılık", "'S avonds")
  expect spellings_of(form) == [form]
}

fn as_typed(form: Str, typed: Str) -> Text { capitalized_as(form, capitals_typed_in(row(typed))) }

test as_typed {
  "ip", "\u{130}x"               => "\u{130}p"
  "ipe\u{301}", "I\u{307}x"      => "\u{130}pe\u{301}"
  "u\u{308}be\u{301}", "\u{dc}x" => "\u{dc}be\u{301}"
  "ip", "Ax \u{130}x Ix"         => "\u{130}p"
  "ip", "\u{130}X"               => "Ip"
  "Ip", "\u{130}x"               => "Ip"
  "ıp", "\u{130}x"               => "Ip"
  "\u{ed}p", "\u{130}x"          => "\u{cd}p"
  "\u{ed}p", "\u{130}\u{301}x"   => "\u{130}\u{301}p"
  "ßa", "ẞx"                     => "ẞa"
  "\u{1c6}ep", "\u{1c4}x"        => "\u{1c4}ep"
  "", "Ax"                       => ""
}
