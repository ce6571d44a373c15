import random
import ./letters { letters_of, text_of }
import ./samples { Word, every_stem, letter_row, spelled }

fn stem_of(forms: Str) -> Text {
  find_stem(letter_row(forms)).map(piece => text_of(piece)).join("+")
}

test stem_of {
  "walk walked walking"   => "walk"
  "sing sang sung"        => "s+ng"
  "geben gegeben"         => "geben"
  "Baum Bäume Bäumen"     => "B+um"
  "kataba yaktubu kaatib" => "k+t+b"
  "segel seglen seglet"   => "seg+l"
  "go went gone"          => ""
  "sheep"                 => "sheep"
}

fn holds(form: [Char], pieces: [Letters]) -> Bool {
  first = pieces.first() else return true
  for end in first.size..=form.size {
    if form[end - first.size..end] == first and holds(form[end..], pieces[1..]) { return true }
  }

  false
}

fn merit(stem: Stem) -> (Int, Int) { (stem.sum(piece => piece.size), -stem.size) }

test "no stem is longer, or as long in fewer pieces" (first: Word, second: Word, third: Word?) {
  forms = [some(first), some(second), third].filter_map(word => letters_of(spelled(try word)))
  stem = find_stem(forms)
  expect forms.all(form => holds(form, stem)) and stem.all(piece => piece.size > 0)
  for other in every_stem(forms[0]) {
    if forms.all(form => holds(form, other)) { expect merit(other) <= merit(stem) }
  }
}

test "long forms that share letters in countless ways still get a true stem" {
  var rng = random.new(1)
  forms =
    List.filled_by(8, _ => List.filled_by(60, _ => if rng.below(2) == 0 { Char('a') } else { 'b' }))
  stem = find_stem(forms)
  expect stem.sum(piece => piece.size) >= 25
  expect forms.all(form => holds(form, stem))
}
