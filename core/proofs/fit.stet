// What a Fit's table means, and why it finds exactly the stems that spell the known forms.
part of fit

spec fn starts_right(pattern: Pattern, form: KnownForm) -> Bool {
  require form.slot < pattern.templates.size

  template = pattern.templates[form.slot] else return form.letters.size == 0
  form.letters.size > 0
    and template.stem_size_in(form.letters.size) is some(stem_size)
    and stem_size >= pattern.min_stem_size
    and has_outline(form.letters, template.affixes[0], 0, stem_size)
}

spec fn is_clue_for(clue: Clue, pattern: Pattern, form: KnownForm) -> Bool {
  form.slot < pattern.templates.size
    and pattern.templates[form.slot] == clue.template
    and clue.form == form.letters
}

spec fn solves(clues: [Clue], stem: [Letters]) -> Bool {
  (every piece in stem { piece.size > 0 }) and every clue in clues {
    clue.shifts.size == stem.size + 1
      and clue.stem_size == total_size(stem)
      and spelling(clue.template.affixes, stem) == clue.form
  }
}

// Each form has its prefix, and room for a stem of this size.
spec fn line_up(clues: [Clue], piece_count: Int, stem_size: Int) -> Bool {
  clues.size > 0 and every clue in clues {
    clue.shifts.size == piece_count + 1 and clue.stem_size == stem_size and has_prefix(clue)
  }
}

spec fn has_prefix(clue: Clue) -> Bool {
  clue.template.needs_at_most(clue.stem_size) and has_affix(clue, 0, 0)
}

spec fn letter_at(clue: Clue, piece: Int, offset: Int) -> Char? {
  clue.form.get(offset + try clue.shifts.get(piece))
}

// Whether the form has this letter in each copy of the stem's letter at the offset.
spec fn is_copied(clue: Clue, offset: Int, letter: Char) -> Bool {
  last = clue.shifts.size - 1
  affixes = clue.template.affixes
  suffix_start = clue.stem_size + clue.shifts[last] - affixes[last].size
  echoes(clue.form, affixes[0], 0, clue.stem_size, offset, letter)
    and echoes(clue.form, affixes[last], suffix_start, clue.stem_size, offset, letter)
}

spec fn same_letter(clues: [Clue], piece: Int, offset: Int) -> Bool {
  every clue in clues {
    letter_at(clues[0], piece, offset) is some(letter)
      and letter_at(clue, piece, offset) == letter
      and is_copied(clue, offset, letter)
  }
}

spec fn agree_over(clues: [Clue], piece: Int, start: Int, end: Int) -> Bool {
  every offset in start..end { same_letter(clues, piece, offset) }
}

spec fn has_affix(clue: Clue, piece: Int, offset: Int) -> Bool {
  affix = clue.template.affixes.get(piece) else return false
  has_outline(clue.form, affix, offset + clue.shifts[piece] - affix.size, clue.stem_size)
}

// The forms share the letters between two offsets, and each has the next affix after them.
spec fn is_piece(clues: [Clue], piece: Int, start: Int, end: Int) -> Bool {
  start < end
    and agree_over(clues, piece, start, end)
    and every clue in clues { has_affix(clue, piece + 1, end) }
}

spec fn runs_to(row: [Bool], clues: [Clue], piece: Int, end: Int) -> Bool {
  any start, can in row { can and start < end and agree_over(clues, piece, start, end) }
}

spec fn leads_to(row: [Bool], clues: [Clue], piece: Int, end: Int) -> Bool {
  runs_to(row, clues, piece, end) and every clue in clues { has_affix(clue, piece + 1, end) }
}

spec fn follows(next: [Bool], row: [Bool], clues: [Clue], piece: Int) -> Bool {
  next.size == row.size and every end, can in next { can == leads_to(row, clues, piece, end) }
}

spec fn is_filled(rows: [List<Bool>], clues: [Clue], piece_count: Int, stem_size: Int) -> Bool {
  0 <= piece_count == rows.size - 1
    and (every row in rows { row.size == stem_size + 1 })
    and (every offset, can in rows[0] { can == (offset == 0) })
    and every piece in 0..piece_count { follows(rows[piece + 1], rows[piece], clues, piece) }
}

// Each place that's marked can be traced back to the start of the word.
spec fn is_traceable(rows: [List<Bool>], clues: [Clue], piece_count: Int, stem_size: Int) -> Bool {
  0 <= piece_count == rows.size - 1
    and (every row in rows { row.size == stem_size + 1 })
    and (every offset, can in rows[0] { not can or offset == 0 })
    and every piece in 0..piece_count { is_led_to(rows[piece + 1], rows[piece], clues, piece) }
}

spec fn is_led_to(next: [Bool], row: [Bool], clues: [Clue], piece: Int) -> Bool {
  every end, can in next { not can or leads_to(row, clues, piece, end) }
}

// The table misses no stem: it marks the end of each of its pieces.
proof fn is_reached(
  rows: [List<Bool>],
  clues: [Clue],
  stem: [Letters],
  stem_size: Int,
  count: Int,
) {
  require solves(clues, stem) and line_up(clues, stem.size, stem_size)
  require is_filled(rows, clues, stem.size, stem_size) and 0 <= count <= stem.size
  claim total_size(stem) == stem_size
  claim total_size(stem[..count]) <= stem_size and rows[count][total_size(stem[..count])]

  if count > 0 {
    is_reached(rows, clues, stem, stem_size, count - 1)
    has_piece(clues, stem, count - 1)
  }
}

proof fn has_piece(clues: [Clue], stem: [Letters], piece: Int) {
  require clues.size > 0 and solves(clues, stem) and 0 <= piece < stem.size
  claim is_piece(clues, piece, total_size(stem[..piece]), total_size(stem[..piece + 1]))

  spec start = total_size(stem[..piece])
  spec end = total_size(stem[..piece + 1])
  prove every clue in clues {
    has_at(clue.form, stem[piece], start + clue.shifts[piece]) and has_affix(clue, piece + 1, end)
  } by {
    lies_in(clue.form, all_filled(clue.template.affixes, stem), stem, piece)
    lies_in(clue.form, all_filled(clue.template.affixes, stem), stem, piece + 1)
  }
}

// A path through the table is a stem, whose pieces can be cut from the first form.
proof fn cuts_solve(clues: [Clue], clue: Clue, cuts: [Size], stem: [Letters]) {
  require cuts.size == stem.size + 1 and cuts[0] == 0 and clues.has(clue)
  require line_up(clues, stem.size, cuts[stem.size])
  require every piece, letters in stem {
    is_piece(clues, piece, cuts[piece], cuts[piece + 1])
      and letters.size == cuts[piece + 1] - cuts[piece]
      and has_at(clues[0].form, letters, cuts[piece] + clues[0].shifts[piece])
  }

  claim spelling(clue.template.affixes, stem) == clue.form

  spec starts = range_list(0, cuts.size).map(at => cuts[at] + clue.shifts[at])
  prove every at, piece in stem { has_at(clue.form, piece, starts[at]) } by {
    prove every k in 0..piece.size {
      same_letter(clues, at, cuts[at] + k) and letter_at(clue, at, cuts[at] + k) == piece[k]
    }

    prove letter_at(clue, at, cuts[at] + piece.size - 1) is not none
  }

  prove every at in 0..stem.size {
    clue.shifts[at + 1] == clue.shifts[at] + clue.template.affixes[at + 1].size
      and has_affix(clue, at + 1, cuts[at + 1])
  }

  joins_up(clue.form, all_filled(clue.template.affixes, stem), stem, starts, stem.size)
}
