import ./letters { letters_of }
import ./samples { Word, letter_row, spelled }

fn templates_of(forms: Str) -> Text { separate(letter_row(forms)).0.template_texts().join(" ") }

test templates_of {
  "walk walked"          => `{1} {1}ed`
  "stop stopped"         => `{1} {1}ped`
  "singen sang gesungen" => `{1}i{2}en {1}a{2} ge{1}u{2}en`
  "gelten galt gegolten" => `{1}e{2}en {1}a{2} ge{1}o{2}en`
  "sulat sumulat"        => `{1}{2} {1}um{2}`
  "go went"              => "go went"
  "can - could"          => `{1}an  {1}ould`
}

test "a pattern spells other words from their stems" {
  (pattern, _) = separate(letter_row("singen sang gesungen"))
  expect pattern.spell(letter_row("tr nk")) == letter_row("trinken trank getrunken")
}

test "a table's pattern and stem spell that table" (words: List<Word?>) {
  table = words.map(word => if word is some(sounds) { letters_of(spelled(sounds)) } else { [] })
  (pattern, stem) = separate(table)
  expect pattern.spell(stem) == table
}
