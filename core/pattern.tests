import ./letters { letters_of, text_of }
import ./samples { Word, letter_row, pattern_of, spelled }

fn templates_of(forms: Str) -> Text {
  separate(letter_row(forms)).pattern.template_texts().join(" ")
}

test templates_of {
  "walk walked"          => `{1} {1}ed`
  "stop stopped"         => `{1} {1}ped`
  "singen sang gesungen" => `{1}i{2}en {1}a{2} ge{1}u{2}en`
  "gelten galt gegolten" => `{1}e{2}en {1}a{2} ge{1}o{2}en`
  "sulat sumulat"        => `{1}{2} {1}um{2}`
  "go went"              => "go went"
  "can - could"          => `{1}an  {1}ould`
}

test "a pattern spells other words from their stems" {
  pattern = separate(letter_row("singen sang gesungen")).pattern
  expect pattern.spell(letter_row("tr nk")) == letter_row("trinken trank getrunken")
}

test "a table's pattern and stem spell that table" (words: List<Word?>) {
  table = words.map(word => if word is some(sounds) { letters_of(spelled(sounds)) } else { [] })
  Separation { pattern, stem } = separate(table)
  expect pattern.spell(stem) == table
}

fn spelled_by(templates: Str, stem: Str) -> Text {
  pattern = pattern_of(templates) else return "no pattern"
  pieces = letter_row(stem)
  if pieces.size != pattern.piece_count or pieces.any(piece => piece.is_empty()) {
    return "no stem"
  }

  if pieces.sum(piece => piece.size) < pattern.min_stem_size { return "no stem" }
  pattern.spell(pieces).map(form => text_of(form)).join(" ")
}

test "a copy is spelled with the letters that it copies" {
  expect spelled_by(`{1} {1}-{stem}`, "rumah") == "rumah rumah-rumah"
  expect spelled_by(`{1}x{2}{stem}y{stem}`, "a bc") == "axbcabcyabc"
  expect spelled_by(`{1}{double}{2} {1}{2}{double}en`, "stra t") == "straat stratten"
  expect spelled_by(`{first}um{second}{1}{2} {third}{1}{2}`, "k ain") == "kumakain ikain"
}

test "a copy is shown by its name" {
  templates = `{first}u{second}{third}{1}{double}{2} {1}{2}{double}-{stem}`
  expect pattern_of(templates)?.template_texts().join(" ") == templates
}

test "each kind of copy has its own places" {
  expect pattern_of(each(`{stem}{1}`, `{1}{stem}{2}`, `{double}{1}`, `{1}e{double}`)) is none
  expect pattern_of(each(`{1}{double}{double}`, `{1}{first}`, `{1}{first}{2}`, `{first}`)) is none
  expect pattern_of(`{1} {1}{2}`) is none
}
