// Helpers that the tests share.
import ./affix { Added, Affix, affix_of }
import ./letters { Letters, letters_of }
import ./pattern { Pattern, Template }

// With so few letters, generated words overlap in many ways.
pub type Sound = a | b | c
pub type Word = List<Sound> where 1 <= it.size <= 7

pub fn spelled(word: [Sound]) -> Text { word.map(sound => "{sound.name}").join("") }

// Reads forms that have a space between them. A dash is a form that the word lacks, and an
// underscore is a space inside a form, as in "der_Hund".
pub fn row(forms: Str) -> List<Text> {
  forms.words().map(form => if form == "-" { "" } else { form.replace("_", " ") })
}

pub fn letter_row(forms: Str) -> List<Letters> { row(forms).map(form => letters_of(form)) }

// Every way to pick pieces out of a word.
pub fn every_stem(word: [Char]) -> List<List<Letters>> {
  var stems: List<List<Letters>> = [[]]
  for start in 0..word.size {
    for end in start + 1..=word.size {
      for rest in every_stem(word[end..]) { stems.push([copy word[start..end]] + rest) }
    }
  }

  stems
}

// Reads templates as `patterns` shows them, such as "{1} {1}-{stem}".
pub fn pattern_of(templates: Str) -> Pattern? {
  parsed = row(templates).map(text => if text == "" { none } else { some(template_of(text)) })
  Pattern.of((try parsed.filter_map(each => each).first()).affixes.size - 1, parsed)
}

fn template_of(text: Str) -> Template {
  var affixes: List<Affix> = [[]]
  for part in text.split('{') {
    (name, rest) = part.cut('}')
    if rest is not none {
      if copy_named(name) is some(added) {
        affixes[affixes.size - 1].push(added)
      } else {
        affixes.push([])
      }
    }

    affixes[affixes.size - 1] += affix_of(letters_of(rest else name))
  }

  Template.new(affixes)
}

table copy_named(name: Str) -> Added? {
  "stem"   => :stem
  "double" => :double
  "first"  => :nth(0)
  "second" => :nth(1)
  "third"  => :nth(2)
  else     => none
}
