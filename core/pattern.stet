// A pattern is what's left of a table when its stem is taken out.

part proofs/pattern

import unicode
import ./affix {
  Affix, add_affix, added_count, affix_of, are_plain, can_fill, copies_match, filled,
  fills_as_it_is, has_filled, has_outline, width, width_counts, width_without_stems,
}
import ./letters { Letters, has_at, occurs_at }
import ./stem {
  Stem, find_from, find_stem, has_pieces, total_size, whole, whole_has_piece, whole_of,
}

// A word's forms, one for each slot. A form that the word lacks has no letters.
pub type Table = List<Letters>

// What one form puts before, between and after the pieces of a stem. Any of them may be empty. For
// "gesungen" they are "ge", "u" and "en".
pub type Template {
  pub readonly affixes: List<Affix>,
  pub readonly size: Size,        // How many letters and copies they have.
  pub readonly stem_count: Size,  // How many of those are the whole stem, in the last affix.
  pub readonly has_copies: Bool,
}
  claim @affixes.size > 0 and @size == added_count(@affixes) <= 1 << 48
  claim @stem_count == @affixes[@affixes.size - 1].count(added => added is :stem)
  claim @has_copies == not are_plain(@affixes)

pub fn Template.new(take affixes: List<Affix>) -> Template {
  proved require affixes.size > 0
  claim result.affixes == old affixes

  all = affixes.flat_map(affix => affix)
  stem_count = affixes[affixes.size - 1].count(added => added is :stem)
  Template {
    affixes,
    size: all.size,
    stem_count,
    has_copies: all.any(added => added is not :letter(_)),
  }
}

// How many letters a stem has, if this spells a form of that size from it.
pub fn Template.stem_size_in(self, form_size: Size) -> Size? {
  claim if result is some(size) { @form_size(size) == form_size }
  claim every size: Size {
    if @form_size(size) == form_size { result == size }
  }

  in_stems = try Size.of(form_size - @size + @stem_count)
  if @stem_count == 0 { return in_stems }
  if in_stems % (@stem_count + 1) == 0 { in_stems / (@stem_count + 1) } else { none }
}

// A slot has no template if the pattern's words lack that form.
pub type Pattern {
  pub readonly piece_count: Size,
  pub readonly templates: List<Template?>,
  pub readonly min_stem_size: Size,  // Enough to have each of the first letters that it copies.
}
  claim every each in @templates {
    if each is some(template) {
      template.suits(@piece_count) and template.needs_at_most(@min_stem_size)
    }
  }

  claim @min_stem_size == 0 or any each in @templates {
    each is some(template) and not template.needs_at_most(@min_stem_size - 1)
  }

// Returns none unless the stem has a piece, and each copy is where its kind may be.
pub fn Pattern.of(piece_count: Size, take templates: List<Template?>) -> Pattern? {
  if piece_count == 0 { return none }
  var min_stem_size: Size = 0
  for each in templates {
    template = each else continue
    if template.affixes.size != piece_count + 1 { return none }
    for gap, affix in template.affixes {
      for at, added in affix {
        if not added.is_allowed(gap, at, piece_count) { return none }
        if added is :nth(ordinal) { min_stem_size = max(min_stem_size, ordinal + 1) }
      }
    }
  }

  Pattern { piece_count, templates, min_stem_size }
}

// A table, split into the letters that change and those that stay.
pub data Separation { pattern: Pattern, stem: Stem }

// Separates a table by the stem that it has alone.
pub fn separate(table: [Letters]) -> Separation {
  claim result.pattern.spells(result.stem, table) and result.pattern.is_plain()

  stem = find_stem(table.filter(form => not form.is_empty()))
  templates = table.map(form => if form.is_empty() { none } else { some(template_of(form, stem)) })
  Separation { pattern: Pattern { piece_count: stem.size, templates, min_stem_size: 0 }, stem }
}

fn template_of(form: [Char], stem: [Letters]) -> Template {
  proved require form.size > 0 and has_pieces(form, stem, form.size)
  claim result.suits(stem.size) and not result.has_copies and spelling(result.affixes, stem) == form

  starts = place_pieces(form, stem)
  affixes = List.filled_by(stem.size + 1, at => {
    from = if at == 0 { 0 } else { starts[at - 1] + stem[at - 1].size }
    copy form[from..starts[at]]
  })

  proof joins_up(form, affixes, stem, starts, stem.size)
  template = Template.new(affixes.map(letters => affix_of(letters)))
  prove every gap, letters in all_filled(template.affixes, stem) { letters == affixes[gap] } by {
    fills_as_it_is(template.affixes[gap], whole(stem), total_size(stem[..gap]))
  }

  template
}

// Returns where each piece starts in the form, and then the form's size.
//
// The last piece goes as far left as it can, and the others as close to it as they can. So the stem
// g+lt takes the second "g" of "gegolten", and leaves "ge" as a prefix.
fn place_pieces(form: [Char], stem: [Letters]) -> List<Int> {
  proved require has_pieces(form, stem, form.size)
  claim result.size == stem.size + 1 and result[stem.size] == form.size
  claim every start in result { 0 <= start <= form.size }
  claim every at, piece in stem {
    has_at(form, piece, result[at]) and result[at] + piece.size <= result[at + 1]
  }

  var limit: Size = 0
  for at, piece in stem {
    invariant limit <= form.size and has_pieces(form, stem[..at], limit)
    invariant every end in 0..limit { not has_pieces(form, stem[..at], end) }

    proof has_first_pieces(form, stem, form.size, at + 1)
    prove stem[..at + 1][..at] == stem[..at]
    limit = (find_from(form, piece, limit) else panic("every form has the stem")) + piece.size
  }

  var starts = List.filled(stem.size + 1, Int(form.size))
  for at, piece in reverse stem {
    invariant limit <= starts[at] and has_pieces(form, stem[..at], limit)
    invariant starts.size == stem.size + 1 and starts[stem.size] == form.size
    invariant every start in starts { 0 <= start <= form.size }
    invariant every done in at..stem.size {
      has_at(form, stem[done], starts[done]) and starts[done] + stem[done].size <= starts[done + 1]
    }

    prove stem[..at + 1][..at] == stem[..at]
    limit = find_before(form, piece, limit) else panic("every form has the stem")
    starts[at] = limit
  }

  starts
}

// Returns the last place where the form has the piece, ending no later than `limit`.
fn find_before(form: [Char], piece: [Char], limit: Size) -> Int? {
  claim if result is some(found) { found + piece.size <= limit and has_at(form, piece, found) }
  claim every at in (result else -1) + 1..=limit - piece.size { not has_at(form, piece, at) }

  for at in reverse 0..limit - piece.size + 1 {
    if occurs_at(form, piece, at) { return at }
  }

  none
}

// Returns the table of the word that has this stem.
pub fn Pattern.spell(self, stem: [Letters]) -> Table {
  proved require @takes(stem)
  claim result.size == @templates.size
    and every slot, form in result { form == @form_of(stem, slot) }

  letters = whole_of(stem)
  @templates.map(each => if each is some(template) { template.spell(stem, letters) } else { [] })
}

fn Template.spell(self, stem: [Letters], letters: [Char]) -> Letters {
  proved require @takes(stem) and letters == whole(stem)
  claim result == spelling(@affixes, stem)

  var form = Letters(), offset = 0
  form.reserve(@size + letters.size)
  add_affix(edit form, @affixes[0], letters, 0)
  for at, piece in stem {
    invariant offset == total_size(stem[..at])
      and form == joined(all_filled(@affixes, stem), stem, at)

    form.extend(piece)
    offset += piece.size
    add_affix(edit form, @affixes[at + 1], letters, offset)
  }

  form
}

// Writes each template with numbers for the pieces, as in "ge{1}u{2}en". A missing one is "".
pub fn Pattern.template_texts(self) -> List<Text> {
  @templates.map(each => if each is some(template) { template.shown() } else { "" })
}

fn Template.shown(self) -> Text {
  var text = ""
  for gap, affix in @affixes {
    if gap > 0 { text.add("\{{gap}}") }
    for added in affix { text.add(added.shown()) }
  }

  unicode.nfc(text)
}

// The claims of this package say what a pattern spells in these terms.

// The first affix, followed by `count` pieces, each with the affix after it.
pub spec fn joined(affixes: [Letters], stem: [Letters], count: Int) -> [Char] {
  require 0 <= count <= stem.size and count < affixes.size
  claim result.size == total_size(affixes[..count + 1]) + total_size(stem[..count])

  if count == 0 {
    affixes[0]
  } else {
    joined(affixes, stem, count - 1) + stem[count - 1] + affixes[count]
  }
}

// The affixes, with each copy replaced by the letters that it stands for in this stem.
pub spec fn all_filled(affixes: [Affix], stem: [Letters]) -> [Letters] {
  require affixes.size == stem.size + 1
  claim result.size == affixes.size
  claim every gap, letters in result {
    letters == filled(affixes[gap], whole(stem), total_size(stem[..gap]))
  }

  range_list(0, affixes.size).map(gap => filled(affixes[gap], whole(stem), total_size(stem[..gap])))
}

pub spec fn spelling(affixes: [Affix], stem: [Letters]) -> [Char] {
  require affixes.size == stem.size + 1

  joined(all_filled(affixes, stem), stem, stem.size)
}

// It has no letters if the pattern lacks the form.
pub spec fn Pattern.form_of(self, stem: [Letters], slot: Int) -> [Char] {
  require stem.size == @piece_count and 0 <= slot < @templates.size

  template = @templates[slot] else return []
  spelling(template.affixes, stem)
}

pub spec fn Pattern.takes(self, stem: [Letters]) -> Bool {
  stem.size == @piece_count
    and total_size(stem) >= @min_stem_size
    and every piece in stem { piece.size > 0 }
}

pub spec fn Pattern.spells(self, stem: [Letters], table: [Letters]) -> Bool {
  @takes(stem)
    and table.size == @templates.size
    and every slot, form in table { form == @form_of(stem, slot) }
}

pub spec fn Pattern.can_spell(self, table: [Letters]) -> Bool {
  any stem: Stem { @spells(stem, table) }
}

// Its copies are where they may be, and it never spells an empty form.
pub spec fn Template.suits(self, piece_count: Int) -> Bool {
  @affixes.size == piece_count + 1
    and (piece_count > 0 or @affixes[0].size > 0)
    and every gap, affix in @affixes {
      every at, added in affix { added.is_allowed(gap, at, piece_count) }
    }
}

pub spec fn Template.takes(self, stem: [Letters]) -> Bool {
  @suits(stem.size) and @needs_at_most(total_size(stem)) and every piece in stem { piece.size > 0 }
}

// Whether a stem of this size has each of the first letters that it copies.
pub spec fn Template.needs_at_most(self, stem_size: Int) -> Bool {
  every affix in @affixes {
    every added in affix {
      if added is :nth(ordinal) { ordinal < stem_size }
    }
  }
}

pub spec fn Template.form_size(self, stem_size: Int) -> Int {
  @size - @stem_count + (@stem_count + 1) * stem_size
}

// Whether it has no copies.
pub spec fn Pattern.is_plain(self) -> Bool {
  every each in @templates {
    if each is some(template) { not template.has_copies }
  }
}

// The tables are the same size, and each has a form.
pub spec fn are_words(tables: [Table]) -> Bool {
  every table in tables { table.size == tables[0].size and is_word(table) }
}

pub spec fn is_word(table: [Letters]) -> Bool {
  any form in table { form.size > 0 }
}
