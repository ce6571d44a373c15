// What a Fit's table means, and why it finds exactly the stems that spell the known forms.
part of fit

spec fn starts_right(pattern: Pattern, form: KnownForm) -> Bool {
  require form.slot < pattern.templates.size

  template = pattern.templates[form.slot] else return form.letters.size == 0
  form.letters.size > 0
    and template.stem_size_in(form.letters.size) is some(stem_size)
    and stem_size >= pattern.min_stem_size
    and has_outline(form.letters, template.affixes[0], 0, stem_size)
}

spec fn is_clue_for(clue: Clue, pattern: Pattern, form: KnownForm) -> Bool {
  form.slot < pattern.templates.size
    and pattern.templates[form.slot] == clue.template
    and clue.form == form.letters
}

spec fn solves(clues: [Clue], stem: [Letters]) -> Bool {
  every clue in clues { is_solved(clue, stem) }
}

spec fn is_solved(clue: Clue, stem: [Letters]) -> Bool {
  clue.template.takes(stem)
    and clue.stem_size == total_size(stem)
    and spelling(clue.template.affixes, stem) == clue.form
}

// Each form has its prefix, and room for a stem of this size.
spec fn line_up(clues: [Clue], piece_count: Int, stem_size: Int) -> Bool {
  clues.size > 0 and every clue in clues {
    clue.shifts.size == piece_count + 1 and clue.stem_size == stem_size and has_prefix(clue)
  }
}

spec fn has_prefix(clue: Clue) -> Bool {
  clue.template.needs_at_most(clue.stem_size) and has_affix(clue, 0, 0)
}

spec fn letter_at(clue: Clue, piece: Int, offset: Int) -> Char? {
  clue.form.get(offset + try clue.shifts.get(piece))
}

// Whether the form has this letter in each copy of the stem's letter at the offset.
spec fn is_copied(clue: Clue, offset: Int, letter: Char) -> Bool {
  last = clue.shifts.size - 1
  affixes = clue.template.affixes
  suffix_start = clue.stem_size + clue.shifts[last] - affixes[last].size
  echoes(clue.form, affixes[0], 0, clue.stem_size, offset, letter)
    and echoes(clue.form, affixes[last], suffix_start, clue.stem_size, offset, letter)
}

spec fn same_letter(clues: [Clue], piece: Int, offset: Int) -> Bool {
  every clue in clues {
    letter_at(clues[0], piece, offset) is some(letter)
      and letter_at(clue, piece, offset) == letter
      and is_copied(clue, offset, letter)
  }
}

spec fn agree_over(clues: [Clue], piece: Int, start: Int, end: Int) -> Bool {
  every offset in start..end { same_letter(clues, piece, offset) }
}

spec fn has_affix(clue: Clue, piece: Int, offset: Int) -> Bool {
  affix = clue.template.affixes.get(piece) else return false
  has_outline(clue.form, affix, offset + clue.shifts[piece] - affix.size, clue.stem_size)
}

// The forms share the letters between two offsets, and each has the next affix after them.
spec fn is_piece(clues: [Clue], piece: Int, start: Int, end: Int) -> Bool {
  start < end
    and agree_over(clues, piece, start, end)
    and every clue in clues { has_affix(clue, piece + 1, end) }
}

spec fn runs_to(row: [Bool], clues: [Clue], piece: Int, end: Int) -> Bool {
  any start, can in row { can and start < end and agree_over(clues, piece, start, end) }
}

spec fn leads_to(row: [Bool], clues: [Clue], piece: Int, end: Int) -> Bool {
  runs_to(row, clues, piece, end) and every clue in clues { has_affix(clue, piece + 1, end) }
}

spec fn follows(next: [Bool], row: [Bool], clues: [Clue], piece: Int) -> Bool {
  next.size == row.size and every end, can in next { can == leads_to(row, clues, piece, end) }
}

spec fn is_filled(rows: [List<Bool>], clues: [Clue], piece_count: Int, stem_size: Int) -> Bool {
  0 <= piece_count == rows.size - 1
    and (every row in rows { row.size == stem_size + 1 })
    and (every offset, can in rows[0] { can == (offset == 0) })
    and every piece in 0..piece_count { follows(rows[piece + 1], rows[piece], clues, piece) }
}

// Each place that's marked can be traced back to the start of the word.
spec fn is_traceable(rows: [List<Bool>], clues: [Clue], piece_count: Int, stem_size: Int) -> Bool {
  0 <= piece_count == rows.size - 1
    and (every row in rows { row.size == stem_size + 1 })
    and (every offset, can in rows[0] { not can or offset == 0 })
    and every piece in 0..piece_count { is_led_to(rows[piece + 1], rows[piece], clues, piece) }
}

spec fn is_led_to(next: [Bool], row: [Bool], clues: [Clue], piece: Int) -> Bool {
  every end, can in next { not can or leads_to(row, clues, piece, end) }
}

// The table misses no stem: it marks the end of each of its pieces.
proof fn is_reached(
  rows: [List<Bool>],
  clues: [Clue],
  stem: [Letters],
  stem_size: Int,
  count: Int,
) {
  require solves(clues, stem) and line_up(clues, stem.size, stem_size)
  require is_filled(rows, clues, stem.size, stem_size) and 0 <= count <= stem.size
  claim total_size(stem) == stem_size
  claim total_size(stem[..count]) <= stem_size and rows[count][total_size(stem[..count])]

  if count > 0 {
    is_reached(rows, clues, stem, stem_size, count - 1)
    has_piece(clues, stem, count - 1)
  }
}

proof fn has_piece(clues: [Clue], stem: [Letters], piece: Int) {
  require clues.size > 0 and solves(clues, stem) and 0 <= piece < stem.size
  claim is_piece(clues, piece, total_size(stem[..piece]), total_size(stem[..piece + 1]))

  spec end = total_size(stem[..piece + 1])
  prove every clue in clues {
    has_letters_of(clue, stem, piece) and has_affix(clue, piece + 1, end)
  } by {
    shows_piece(clue, stem, piece)
  }
}

// The form has each letter of the piece, and has it again wherever it's copied.
spec fn has_letters_of(clue: Clue, stem: [Letters], piece: Int) -> Bool {
  require 0 <= piece < stem.size

  every offset in total_size(stem[..piece])..total_size(stem[..piece + 1]) {
    whole(stem).get(offset) is some(letter)
      and letter_at(clue, piece, offset) == letter
      and is_copied(clue, offset, letter)
  }
}

proof fn shows_piece(clue: Clue, stem: [Letters], piece: Int) {
  require is_solved(clue, stem) and 0 <= piece < stem.size
  claim has_letters_of(clue, stem, piece)
  claim has_affix(clue, piece + 1, total_size(stem[..piece + 1]))

  whole_has_piece(stem, piece)
  spelling_has_piece(clue.form, clue.template, stem, piece)
  spelling_has_affix(clue.form, clue.template, stem, piece + 1)
  prove every offset, letter in whole(stem) { is_copied(clue, offset, letter) } by {
    spelling_has_affix(clue.form, clue.template, stem, 0)
    spelling_has_affix(clue.form, clue.template, stem, stem.size)
  }
}

// The pieces lie between the cuts of the first form, along a path through the table.
spec fn is_path(clues: [Clue], cuts: [Size], stem: [Letters]) -> Bool {
  cuts.size == stem.size + 1
    and cuts[0] == 0
    and line_up(clues, stem.size, cuts[stem.size])
    and every piece, letters in stem {
      is_piece(clues, piece, cuts[piece], cuts[piece + 1])
        and letters.size == cuts[piece + 1] - cuts[piece]
        and has_at(clues[0].form, letters, cuts[piece] + clues[0].shifts[piece])
    }
}

// A path through the table is a stem.
proof fn cuts_solve(clues: [Clue], clue: Clue, cuts: [Size], stem: [Letters]) {
  require is_path(clues, cuts, stem) and clues.has(clue)
  claim is_solved(clue, stem)

  spec affixes = clue.template.affixes
  prove every count in 0..=stem.size { total_size(stem[..count]) == cuts[count] }

  follows_path(clues, clue, cuts, stem, stem.size)
  prove every piece in 0..stem.size { has_piece_at(clue.form, affixes, stem, piece) } by {
    path_has_piece(clues, clue, cuts, stem, piece)
  }

  prove every gap in 0..=stem.size { has_affix_at(clue.form, affixes, stem, gap) } by {
    prove has_affix(clue, gap, cuts[gap])
  }

  starts_with_spelling(clue.form, clue.template, stem, stem.size)
  has_form_size(clue.template, stem)
}

proof fn path_has_piece(clues: [Clue], clue: Clue, cuts: [Size], stem: [Letters], piece: Int) {
  require is_path(clues, cuts, stem) and clues.has(clue) and 0 <= piece < stem.size
  claim has_at(clue.form, stem[piece], cuts[piece] + clue.shifts[piece])
  claim every k, letter in stem[piece] { is_copied(clue, cuts[piece] + k, letter) }

  prove every k, letter in stem[piece] {
    same_letter(clues, piece, cuts[piece] + k)
      and letter_at(clues[0], piece, cuts[piece] + k) == letter
      and letter_at(clue, piece, cuts[piece] + k) == letter
  }

  prove letter_at(clue, piece, cuts[piece] + stem[piece].size - 1) is not none
}

proof fn follows_path(clues: [Clue], clue: Clue, cuts: [Size], stem: [Letters], count: Int) {
  require is_path(clues, cuts, stem) and clues.has(clue) and 0 <= count <= stem.size
  claim total_size(stem[..count]) == cuts[count]
  claim every offset, letter in whole(stem[..count]) { is_copied(clue, offset, letter) }

  if count > 0 {
    follows_path(clues, clue, cuts, stem, count - 1)
    path_has_piece(clues, clue, cuts, stem, count - 1)
  }
}

spec fn has_outer_outline(form: [Char], template: Template, stem_size: Int) -> Bool {
  suffix = template.affixes[template.affixes.size - 1]
  form.size > 0
    and 0 <= stem_size <= form.size
    and template.form_size(stem_size) == form.size
    and has_outline(form, template.affixes[0], 0, stem_size)
    and has_outline(form, suffix, stem_size + template.size - suffix.size, stem_size)
    and if suffix.last() is some(:letter(last)) { form.last() == last }
}

// What `has_outer_affixes` looks for is in every form that the template spells.
proof fn has_outer(form: [Char], template: Template, stem: [Letters]) {
  require template.takes(stem) and spelling(template.affixes, stem) == form
  claim has_outer_outline(form, template, total_size(stem))

  spec suffix = template.affixes[stem.size]
  spec stem_size = total_size(stem)
  has_form_size(template, stem)
  ends_with_suffix(template, stem_size)
  spelling_has_affix(form, template, stem, 0)
  spelling_has_affix(form, template, stem, stem.size)
  if suffix.last() is some(:letter(_)) {
    prove width(suffix[..suffix.size - 1], stem_size) == width(suffix, stem_size) - 1
  }
}

proof fn clues_suffice(clues: [Clue], pattern: Pattern, known: [KnownForm], stem: [Letters]) {
  require clues.size > 0 and every form in known {
    form.slot < pattern.templates.size and starts_right(pattern, form)
  }

  require every clue in clues {
    any form in known { is_clue_for(clue, pattern, form) }
  }

  require every form in known {
    form.letters.size == 0 or any clue in clues { is_clue_for(clue, pattern, form) }
  }

  claim solves(clues, stem) == gives(pattern, stem, known)

  if gives(pattern, stem, known) {
    prove every clue in clues { is_solved(clue, stem) } by {
      prove clue.template.takes(stem) and spelling(clue.template.affixes, stem) == clue.form
      has_outer(clue.form, clue.template, stem)
    }
  }

  if solves(clues, stem) {
    prove is_solved(clues[0], stem) and clues[0].stem_size >= pattern.min_stem_size
    prove pattern.takes(stem)
  }
}
