// A pattern is what's left of a table when its stem is taken out.

part proofs/pattern

import ./letters { Letters, has_at, occurs_at, text_of }
import ./stem { Stem, find_from, find_stem, has_pieces, total_size }

// A word's forms, one for each slot. A form that the word lacks has no letters.
pub type Table = List<Letters>

// The letters that one form puts before, between and after the pieces of a stem. Any of them may be
// empty. For "gesungen" they are "ge", "u" and "en".
pub data Template { affixes: List<Letters> }

// A slot has no template if the pattern's words lack that form.
pub type Pattern { pub readonly piece_count: Size, pub readonly templates: List<Template?> }
  claim every each in @templates {
    if each is some(template) { template.suits(@piece_count) }
  }

// Separates a table into the letters that change and those that stay.
pub fn separate(table: [Letters]) -> (Pattern, Stem) {
  claim result.0.spells(result.1, table)

  stem = find_stem(table.filter(form => not form.is_empty()))
  templates = table.map(form => if form.is_empty() { none } else { some(template_of(form, stem)) })
  (Pattern { piece_count: stem.size, templates }, stem)
}

fn template_of(form: [Char], stem: [Letters]) -> Template {
  proved require form.size > 0 and has_pieces(form, stem, form.size)
  claim result.suits(stem.size) and joined(result.affixes, stem, stem.size) == form

  starts = place_pieces(form, stem)
  affixes = List.filled_by(stem.size + 1, at => {
    from = if at == 0 { 0 } else { starts[at - 1] + stem[at - 1].size }
    copy form[from..starts[at]]
  })

  proof joins_up(form, affixes, stem, starts, stem.size)
  Template { affixes }
}

// Returns where each piece starts in the form, and then the form's size.
//
// The last piece goes as far left as it can, and the others as close to it as they can. So the stem
// g+lt takes the second "g" of "gegolten", and leaves "ge" as a prefix.
fn place_pieces(form: [Char], stem: [Letters]) -> List<Int> {
  proved require has_pieces(form, stem, form.size)
  claim result.size == stem.size + 1 and result[stem.size] == form.size
  claim every start in result { 0 <= start <= form.size }
  claim every at, piece in stem {
    has_at(form, piece, result[at]) and result[at] + piece.size <= result[at + 1]
  }

  var limit: Size = 0
  for at, piece in stem {
    invariant limit <= form.size and has_pieces(form, stem[..at], limit)
    invariant every end in 0..limit { not has_pieces(form, stem[..at], end) }

    proof has_first_pieces(form, stem, form.size, at + 1)
    prove stem[..at + 1][..at] == stem[..at]
    limit = (find_from(form, piece, limit) else panic("every form has the stem")) + piece.size
  }

  var starts = List.filled(stem.size + 1, Int(form.size))
  for at, piece in reverse stem {
    invariant limit <= starts[at] and has_pieces(form, stem[..at], limit)
    invariant starts.size == stem.size + 1 and starts[stem.size] == form.size
    invariant every start in starts { 0 <= start <= form.size }
    invariant every done in at..stem.size {
      has_at(form, stem[done], starts[done]) and starts[done] + stem[done].size <= starts[done + 1]
    }

    prove stem[..at + 1][..at] == stem[..at]
    limit = find_before(form, piece, limit) else panic("every form has the stem")
    starts[at] = limit
  }

  starts
}

// Returns the last place where the form has the piece, ending no later than `limit`.
fn find_before(form: [Char], piece: [Char], limit: Size) -> Int? {
  claim if result is some(found) { found + piece.size <= limit and has_at(form, piece, found) }
  claim every at in (result else -1) + 1..=limit - piece.size { not has_at(form, piece, at) }

  for at in reverse 0..limit - piece.size + 1 {
    if occurs_at(form, piece, at) { return at }
  }

  none
}

// Returns the table of the word that has this stem.
pub fn Pattern.spell(self, stem: [Letters]) -> Table {
  proved require stem.size == @piece_count
  claim result.size == @templates.size
    and every slot, form in result { form == @form_of(stem, slot) }

  @templates.map(template => if template is some(present) { present.spell(stem) } else { [] })
}

fn Template.spell(self, stem: [Letters]) -> Letters {
  proved require @affixes.size == stem.size + 1
  claim result == joined(@affixes, stem, stem.size)

  var form = copy @affixes[0]
  for at, piece in stem {
    form.extend(piece)
    form.extend(@affixes[at + 1])
  }

  form
}

// Writes each template with numbers for the pieces, as in "ge{1}u{2}en". A missing one is "".
pub fn Pattern.template_texts(self) -> List<Text> {
  numbers = List.filled_by(@piece_count, at => "\{{at + 1}}".char_list())
  @spell(numbers).map(form => text_of(form))
}

// The claims of this package say what a pattern spells in these terms.

// The first affix, followed by `count` pieces, each with the affix after it.
pub spec fn joined(affixes: [Letters], stem: [Letters], count: Int) -> [Char] {
  require 0 <= count <= stem.size and count < affixes.size
  claim result.size == total_size(affixes[..count + 1]) + total_size(stem[..count])

  if count == 0 {
    affixes[0]
  } else {
    joined(affixes, stem, count - 1) + stem[count - 1] + affixes[count]
  }
}

// It has no letters if the pattern lacks the form.
pub spec fn Pattern.form_of(self, stem: [Letters], slot: Int) -> [Char] {
  require stem.size == @piece_count and 0 <= slot < @templates.size

  template = @templates[slot] else return []
  joined(template.affixes, stem, stem.size)
}

pub spec fn Pattern.takes(self, stem: [Letters]) -> Bool {
  stem.size == @piece_count and every piece in stem { piece.size > 0 }
}

pub spec fn Pattern.spells(self, stem: [Letters], table: [Letters]) -> Bool {
  @takes(stem)
    and table.size == @templates.size
    and every slot, form in table { form == @form_of(stem, slot) }
}

pub spec fn Pattern.can_spell(self, table: [Letters]) -> Bool {
  any stem: Stem { @spells(stem, table) }
}

// Its affixes came out of one form, so they'd fit in one, and it never spells an empty form.
pub spec fn Template.suits(self, piece_count: Int) -> Bool {
  @affixes.size == piece_count + 1
    and total_size(@affixes) <= 1 << 48
    and (piece_count > 0 or total_size(@affixes) > 0)
}
