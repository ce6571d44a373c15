// Takes the capital off the start of a form, and puts one on.
//
// Capitals are Unicode's, one letter for one, with no rules for a particular language. But several
// can have one small letter, as "I" and "İ" do, so the one that was typed is preferred.
import unicode
import ./letters { Letters, letters_of, occurs_at, text_of }
import ./marks { is_mark, parts_of }

// Whether it starts with a capital and has no other, unlike "DVD" and "iPod".
pub fn is_capitalized(form: Str) -> Bool {
  letters = form.char_list()
  letters.size > 0 and is_capital(letters[0]) and not letters[1..].any(is_capital)
}

// The form with a small first letter if it's capitalized, and otherwise as it is.
pub fn uncapitalized(form: Str) -> Text {
  claim result.is_empty() == form.is_empty()

  if is_capitalized(form) { with_small_start(form) } else { "{form}" }
}

fn with_small_start(form: Str) -> Text {
  claim result.is_empty() == form.is_empty()

  // In NFC the dot of "İ" is part of the capital, so it's "i" in either encoding.
  var letters = letters_of(form)
  if letters.size > 0 { letters[0] = unicode.lower_char(letters[0]) }
  text_of(letters)
}

// How a form starts in its small spelling, and how that was typed.
pub type TypedCapital { small: Letters, typed: Letters }

// Lists the capitals of the forms that are capitalized, in their order.
pub fn capitals_typed_in(forms: [Text]) -> List<TypedCapital> {
  var found = List<TypedCapital>()
  for form in forms.filter(each => is_capitalized(each)) {
    typed = first_cluster(form).0
    capital = typed.first() else continue
    found.push(TypedCapital { small: [unicode.lower_char(capital)], typed: [capital] })

    // An accent may join the small letter, though it didn't join the capital.
    found.push(TypedCapital { small: letters_of(with_small_start(text_of(typed))), typed })
  }

  found
}

// The form with the first of these capitals whose small letter it starts with, in NFC, or else with
// its usual capital. The rest keeps its encoding.
pub fn capitalized_as(form: Str, capitals: [TypedCapital]) -> Text {
  (start, rest) = first_cluster(form)
  capital =
    capitals.first_where(each => occurs_at(start, each.small, 0)) else return capitalized(form)

  text_of(capital.typed + start[capital.small.size..]) + rest
}

// Returns the form's first letter with its marks, in NFC, and the text after them.
fn first_cluster(form: Str) -> (Letters, Text) {
  var start = "", rest = ""
  for letter in form.chars {
    if rest.is_empty() and (start.is_empty() or is_mark(letter)) {
      start.push_char(letter)
    } else {
      rest.push_char(letter)
    }
  }

  (letters_of(start), rest)
}

// The form with a capital first letter, if that letter has one. It stays in NFC if it was, and
// otherwise the rest keeps its encoding.
pub fn capitalized(form: Str) -> Text {
  letters = form.char_list()

  // Some letters, such as "ǰ", only have a capital once their accent is split off.
  var first = parts_of(letters.first_items(1))
  if first.is_empty() or usual_capital(first[0]) == first[0] { return form }
  first[0] = usual_capital(first[0])

  var text = text_of(first)
  for at, letter in letters {
    if at > 0 { text.push_char(letter) }
  }

  if unicode.nfc(form) == form { unicode.nfc(text) } else { text }
}

// The small letters that aren't what their capital is read as. That goes for "i" if a dot follows.
const odd_letters = "iıſµςϐϑϕϖϰϱϵᲀᲁᲂᲃᲄᲅᲆᲇᲈ"

// The form, and all that a pattern may have spelled to be shown as it, once a capital was put on.
pub fn spellings_of(form: Str) -> List<Text> {
  var spellings: List<Text> = [with_small_start(form)]
  spellings.push_unique(unicode.nfc(form))
  var parts = unicode.nfd(form).char_list()
  if parts.is_empty() { return spellings }
  first = parts[0]
  for letter in odd_letters.chars {
    parts[0] = letter
    if usual_capital(letter) == first { spellings.push_unique(text_of(parts)) }
  }

  spellings
}

fn is_capital(letter: Char) -> Bool { unicode.lower_char(letter) != letter }

// Returns the letter itself if it's a capital or has none.
fn usual_capital(letter: Char) -> Char {
  if is_capital(letter) or is_mark(letter) { return letter }

  // Title case is right for a digraph such as "ǆ", but it leaves Georgian small.
  title = unicode.title_char(letter)
  if title != letter { title } else { unicode.upper_char(letter) }
}
