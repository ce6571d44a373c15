// Helpers that the tests share.
import ./letters { Letters, letters_of }

// With so few letters, generated words overlap in many ways.
pub type Sound = a | b | c
pub type Word = List<Sound> where 1 <= it.size <= 7

pub fn spelled(word: [Sound]) -> Text { word.map(sound => "{sound.name}").join("") }

// Reads forms that have a space between them. A dash is a form that the word lacks.
pub fn row(forms: Str) -> List<Text> {
  forms.words().map(form => if form == "-" { "" } else { "{form}" })
}

pub fn letter_row(forms: Str) -> List<Letters> { row(forms).map(form => letters_of(form)) }
