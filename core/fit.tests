import ./guess { agrees }
import ./letters { letters_of, text_of }
import ./pattern { separate }
import ./samples { Word, every_stem, letter_row, pattern_of, spelled }

// In `forms`, a question mark is a form that isn't known.
fn known_in(forms: Str) -> List<KnownForm> {
  var known = List<KnownForm>()
  for slot, letters in letter_row(forms) {
    if letters != ['?'] { known.push(KnownForm { slot, letters }) }
  }

  known
}

// Every piece after the first wants to start at `offset`.
fn fitted_stem(example: Str, forms: Str, offset: Int) -> Text {
  require example.words().count() == forms.words().count()
  require forms.words().any(form => form != "?" and form != "-")

  pattern = separate(letter_row(example)).pattern
  found = fit(pattern, known_in(forms)) else return "no fit"
  stem = found.stem_near(List.filled(pattern.piece_count, offset))
  stem.map(piece => text_of(piece)).join("+")
}

test fitted_stem {
  "sing sang", "drink ?", 0     => "dr+nk"
  "sing sang", "? drank", 0     => "dr+nk"
  "sing sang", "walk ?", 0      => "no fit"
  "sing sang", "ink ?", 0       => "no fit"
  "sing sang", "drink drunk", 0 => "no fit"
  "sing sang", "drink trank", 0 => "no fit"
  "sing sang", "mimic ?", 0     => "m+mic"
  "sing sang", "mimic ?", 9     => "mim+c"
  "sing sang", "mimic mamic", 9 => "m+mic"
  "go went", "go ?", 0          => ""
  "go went", "gogo ?", 0        => "no fit"
  "- scissors", "- pants", 0    => "pants"
  "- scissors", "pant pants", 0 => "no fit"
  "cat cats", "- pants", 0      => "no fit"
}

// The second form is spelled from some cut of the first, which may or may not be one that fits.
test "a pattern fits exactly when some stem spells the known forms" (
  base: Word,
  inflected: Word,
  new_base: Word,
  pick: u8,
  offset: i8,
) {
  pattern = separate([letters_of(spelled(base)), letters_of(spelled(inflected))]).pattern
  word = letters_of(spelled(new_base))
  stems = every_stem(word).filter(stem => stem.size == pattern.piece_count)
  other = if stems.is_empty() { word } else { pattern.spell(stems[Int(pick) % stems.size])[1] }

  both = [KnownForm { slot: 0, letters: word }, KnownForm { slot: 1, letters: other }]
  known = both[..each(1, 2)]
  fitting = stems.filter(stem => known.all(form => pattern.spell(stem)[form.slot] == form.letters))
  if fit(pattern, known) is some(found) {
    expect fitting.has(found.stem_near(List.filled(pattern.piece_count, Int(offset))))
  } else {
    expect fitting.is_empty()
  }
}

test "a word that can be cut in countless ways is still quick to fit" {
  pattern = separate([letters_of("xa".repeat(20)), letters_of("xo".repeat(20))]).pattern
  expect pattern.piece_count == 20
  found = fit(pattern, known_in("a".repeat(200))) else panic("it fits")
  expect pattern.spell(found.stem_near(List.filled(20, 90)))[0] == letters_of("a".repeat(200))
}

// Every piece after the first wants to start as late as it can.
fn copied_stem(templates: Str, forms: Str) -> Text {
  require templates.words().count() == forms.words().count()
  require forms.words().any(form => form != "?" and form != "-")

  pattern = pattern_of(templates) else return "no pattern"
  found = fit(pattern, known_in(forms)) else return "no fit"
  found.stem_near(List.filled(pattern.piece_count, 99)).map(piece => text_of(piece)).join("+")
}

test "a pattern fits only where each copy is really there" {
  doubled = `{1} {1}-{stem}`
  expect copied_stem(doubled, each("meja ?", "? meja-meja", "meja meja-meja")) == "meja"
  expect copied_stem(doubled, each("? rumah-buku", "? rumah-tanah", "ab ab-ba")) == "no fit"

  long_vowel = `{1}{double}{2} {1}{2}en`
  expect copied_stem(long_vowel, "straat ?") == "stra+t"
  expect copied_stem(long_vowel, "oogst ?") == "o+gst"
  expect copied_stem(long_vowel, each("boek ?", "ball ?", "maan monen")) == "no fit"

  future = `{1}{2} {first}um{second}{1}{2}`
  expect copied_stem(future, "? lumalakad") == "laka+d"
  expect copied_stem(future, each("? lumilakad", "? kumalakad")) == "no fit"
}

test "a stem needs each letter that's copied, even in a form that isn't known" {
  expect copied_stem(`{1} {third}{1}`, "abc ?") == "abc"
  expect copied_stem(`{1} {third}{1}`, each("ab ?", "? bab")) == "no fit"
}

const copying_patterns: List<Text> = [
  `{1}{stem} {1}a{stem}b{stem}`,
  `{1}{double}{2} {1}{2}{double}`,
  `{second}{1}a{2} {first}b{third}{1}{2}{stem}`,
  `{first}{1}{double}a{2}{3}{double}{stem} {1}b{2}{double}{3}`,
]

// The forms are spelled from two stems, which may or may not be the same.
test "a pattern with copies fits exactly when some stem spells the known forms" (
  word: Word,
  picks: (u8, u8),
  offset: i8,
) {
  pattern = pattern_of(copying_patterns[each(0..4)]) else panic("it's a pattern")
  letters = letters_of(spelled(word))
  stems = every_stem(letters).filter(stem => {
    stem.size == pattern.piece_count and stem.sum(piece => piece.size) >= pattern.min_stem_size
  })

  if stems.is_empty() { return }
  first = each(letters, pattern.spell(stems[Int(picks.0) % stems.size])[0])
  second = pattern.spell(stems[Int(each(picks.0, picks.1)) % stems.size])[1]
  both = [KnownForm { slot: 0, letters: first }, KnownForm { slot: 1, letters: second }]
  known = each(both[..1], both[1..], both[..])
  found = fit(pattern, known) else {
    expect not stems.any(stem => agrees(pattern.spell(stem), known))
    return
  }

  expect agrees(
    pattern.spell(found.stem_near(List.filled(pattern.piece_count, Int(offset)))),
    known,
  )
}
