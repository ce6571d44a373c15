import ./letters { letters_of, text_of }
import ./pattern { separate }
import ./samples { Word, every_stem, letter_row, spelled }

// In `forms`, a question mark is a form that isn't known.
fn known_in(forms: Str) -> List<KnownForm> {
  var known = List<KnownForm>()
  for slot, letters in letter_row(forms) {
    if letters != ['?'] { known.push(KnownForm { slot, letters }) }
  }

  known
}

// Every piece after the first wants to start at `offset`.
fn fitted_stem(example: Str, forms: Str, offset: Int) -> Text {
  require example.words().count() == forms.words().count()
  require forms.words().any(form => form != "?" and form != "-")

  (pattern, _) = separate(letter_row(example))
  found = fit(pattern, known_in(forms)) else return "no fit"
  stem = found.stem_near(List.filled(pattern.piece_count, offset))
  stem.map(piece => text_of(piece)).join("+")
}

test fitted_stem {
  "sing sang", "drink ?", 0     => "dr+nk"
  "sing sang", "? drank", 0     => "dr+nk"
  "sing sang", "walk ?", 0      => "no fit"
  "sing sang", "ink ?", 0       => "no fit"
  "sing sang", "drink drunk", 0 => "no fit"
  "sing sang", "drink trank", 0 => "no fit"
  "sing sang", "mimic ?", 0     => "m+mic"
  "sing sang", "mimic ?", 9     => "mim+c"
  "sing sang", "mimic mamic", 9 => "m+mic"
  "go went", "go ?", 0          => ""
  "go went", "gogo ?", 0        => "no fit"
  "- scissors", "- pants", 0    => "pants"
  "- scissors", "pant pants", 0 => "no fit"
  "cat cats", "- pants", 0      => "no fit"
}

// The second form is spelled from some cut of the first, which may or may not be one that fits.
test "a pattern fits exactly when some stem spells the known forms" (
  base: Word,
  inflected: Word,
  new_base: Word,
  pick: u8,
  offset: i8,
) {
  (pattern, _) = separate([letters_of(spelled(base)), letters_of(spelled(inflected))])
  word = letters_of(spelled(new_base))
  stems = every_stem(word).filter(stem => stem.size == pattern.piece_count)
  other = if stems.is_empty() { word } else { pattern.spell(stems[Int(pick) % stems.size])[1] }

  both = [KnownForm { slot: 0, letters: word }, KnownForm { slot: 1, letters: other }]
  known = both[..each(1, 2)]
  fitting = stems.filter(stem => known.all(form => pattern.spell(stem)[form.slot] == form.letters))
  if fit(pattern, known) is some(found) {
    expect fitting.has(found.stem_near(List.filled(pattern.piece_count, Int(offset))))
  } else {
    expect fitting.is_empty()
  }
}

test "a word that can be cut in countless ways is still quick to fit" {
  (pattern, _) = separate([letters_of("xa".repeat(20)), letters_of("xo".repeat(20))])
  expect pattern.piece_count == 20
  found = fit(pattern, known_in("a".repeat(200))) else panic("it fits")
  expect pattern.spell(found.stem_near(List.filled(20, 90)))[0] == letters_of("a".repeat(200))
}
