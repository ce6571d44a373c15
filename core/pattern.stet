// A pattern is what's left of a table when its stem is taken out.
import ./letters { Letters, occurs_at, text_of }
import ./stem { Stem, find_from, find_stem }

// A word's forms, one for each slot. A form that the word lacks has no letters.
pub type Table = List<Letters>

// The letters that one form puts before, between and after the pieces of a stem. Any of them may be
// empty. For "gesungen" they are "ge", "u" and "en".
pub data Template { affixes: List<Letters> }

// A slot has no template if the pattern's words lack that form.
pub data Pattern { piece_count: Size, templates: List<Template?> }

// Separates a table into the letters that change and those that stay.
pub fn separate(table: [Letters]) -> (Pattern, Stem) {
  stem = find_stem(table.filter(form => not form.is_empty()))
  templates = table.map(form => if form.is_empty() { none } else { some(template_of(form, stem)) })
  (Pattern { piece_count: stem.size, templates }, stem)
}

// The last piece goes as far left as it can, and the others as close to it as they can. So the stem
// g+lt takes the second "g" of "gegolten", and leaves "ge" as a prefix.
fn template_of(form: [Char], stem: [Letters]) -> Template {
  var stem_end = 0
  for piece in stem {
    stem_end = (find_from(form, piece, stem_end) else panic("every form has the stem")) + piece.size
  }

  var affixes = List<Letters>(), affix_end = form.size, limit = stem_end
  for piece in reverse stem {
    start = find_before(form, piece, limit) else panic("every form has the stem")
    affixes.push(copy form[start + piece.size..affix_end])
    affix_end = start
    limit = start
  }

  affixes.push(copy form[..affix_end])
  affixes.reverse()
  Template { affixes }
}

// Returns the last place where the form has the piece, ending no later than `limit`.
fn find_before(form: [Char], piece: [Char], limit: Int) -> Int? {
  for at in reverse 0..limit - piece.size + 1 {
    if occurs_at(form, piece, at) { return at }
  }

  none
}

// Returns the table of the word that has this stem.
pub fn Pattern.spell(self, stem: [Letters]) -> Table {
  require stem.size == @piece_count

  @templates.map(template => if template is some(present) { present.spell(stem) } else { [] })
}

fn Template.spell(self, stem: [Letters]) -> Letters {
  var form = copy @affixes[0]
  for at, piece in stem {
    form.extend(piece)
    form.extend(@affixes[at + 1])
  }

  form
}

// Writes each template with numbers for the pieces, as in "ge{1}u{2}en". A missing one is "".
pub fn Pattern.template_texts(self) -> List<Text> {
  numbers = List.filled_by(@piece_count, at => "\{{at + 1}}".char_list())
  @spell(numbers).map(form => text_of(form))
}
