// Helpers that the tests share.
import ./letters { Letters, letters_of }

// With so few letters, generated words overlap in many ways.
pub type Sound = a | b | c
pub type Word = List<Sound> where 1 <= it.size <= 7

pub fn spelled(word: [Sound]) -> Text { word.map(sound => "{sound.name}").join("") }

// Reads forms that have a space between them. A dash is a form that the word lacks.
pub fn row(forms: Str) -> List<Text> {
  forms.words().map(form => if form == "-" { "" } else { "{form}" })
}

pub fn letter_row(forms: Str) -> List<Letters> { row(forms).map(form => letters_of(form)) }

// Every way to pick pieces out of a word.
pub fn every_stem(word: [Char]) -> List<List<Letters>> {
  var stems: List<List<Letters>> = [[]]
  for start in 0..word.size {
    for end in start + 1..=word.size {
      for rest in every_stem(word[end..]) { stems.push([copy word[start..end]] + rest) }
    }
  }

  stems
}
