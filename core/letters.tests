import unicode

test "an accented letter is one letter, however it was typed" {
  expect letters_of("B\u{e4}r") == ['B', 'ä', 'r']
  expect letters_of("Ba\u{308}r") == ['B', 'ä', 'r']
}

test "a vowel sign is a letter of its own" { expect letters_of("का").size == 2 }

test "a Korean syllable is split into its sounds" {
  expect letters_of("갑").size == 3
  expect letters_of("\u{ac00}").size == 2 and letters_of("\u{d7a3}").size == 3
  expect text_of(letters_of("갑니다")) == "갑니다"
}

test "letters spell the text that they came from" (text: Text) {
  expect text_of(letters_of(text)) == unicode.nfc(text)
}

fn ending_of(a: Str, b: Str) -> Int { shared_ending(letters_of(a), letters_of(b)) }

test ending_of {
  "ring", "bring" => 4
  "sing", "sang"  => 2
  "cat", "dog"    => 0
  "", "dog"       => 0
  "стол", "пол"   => 2
}

test "a part can't occur outside its word" {
  word = letters_of("abc")
  expect occurs_at(word, ['b', 'c'], 1)
  expect occurs_at(word, [], 3)
  expect not occurs_at(word, ['c', 'd'], 2)
  expect not occurs_at(word, [], -1)
}
