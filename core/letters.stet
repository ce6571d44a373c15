// Turns text into the letters that patterns are made of, and back.
//
// A letter is a code point in NFC, so "ä" is one letter however it was typed. It isn't a grapheme,
// because Arabic, Hebrew and the Indic scripts write a vowel as a mark on a consonant, and the
// vowel has to be able to change while the consonant stays.
import unicode
import unicode/forms

pub type Letters = List<Char>

pub fn letters_of(text: Str) -> Letters {
  claim result.is_empty() == text.is_empty()

  proof keeps_a_letter(text)
  normal = unicode.nfc(text)
  var letters = Letters()
  for letter in normal.chars {
    invariant (letters.size == 0) == (_rest.size == normal.size)

    if is_hangul_syllable(letter) {
      // Korean endings often begin in the middle of a syllable.
      syllable = "{letter}"
      proof keeps_a_letter(syllable)
      letters.append(unicode.nfd(syllable).char_list())
    } else {
      letters.push(letter)
    }
  }

  letters
}

fn is_hangul_syllable(letter: Char) -> Bool { letter is '\u{ac00}'..='\u{d7a3}' }

// The text is in NFC.
pub fn text_of(letters: [Char]) -> Text {
  claim result.is_empty() == letters.is_empty()

  var text = ""
  text.reserve(letters.size)
  for letter in letters { text.push_char(letter) }
  proof keeps_a_letter(text)
  unicode.nfc(text)
}

// Counts the letters that both words end with.
pub fn shared_ending(a: [Char], b: [Char]) -> Size {
  claim result <= a.size and result <= b.size and a[a.size - result..] == b[b.size - result..]
  claim result == a.size or result == b.size or a[a.size - result - 1] != b[b.size - result - 1]
  claim end_alike(a, b, result) and not end_alike(a, b, result + 1)

  var size = 0
  while size < min(a.size, b.size) and a[a.size - 1 - size] == b[b.size - 1 - size] { size += 1 }
  size
}

// Whether the words have the same last `count` letters.
pub spec fn end_alike(a: [Char], b: [Char], count: Int) -> Bool {
  count <= a.size
    and count <= b.size
    and every back in 1..=count { a[a.size - back] == b[b.size - back] }
}

// Whether `part` is in `word`, starting at `at`.
pub fn occurs_at(word: [Char], part: [Char], at: Int) -> Bool {
  claim result == has_at(word, part, at)

  0 <= at <= word.size - part.size and word[at..at + part.size] == part
}

pub spec fn has_at(word: [Char], part: [Char], at: Int) -> Bool {
  0 <= at <= word.size - part.size and word[at..at + part.size] == part
}

proof fn keeps_a_letter(text: Str) {
  claim (unicode.nfd(text).size == 0) == (text.size == 0)
  claim (unicode.nfc(text).size == 0) == (text.size == 0)

  forms.form_matches_spec(:nfd, text)
  forms.form_matches_spec(:nfc, text)
  prove (forms.normalize_spec(:nfd, utf8_chars(text)).size == 0) == (text.size == 0)
}
