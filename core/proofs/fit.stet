// What a Fit's table means, and why it finds exactly the stems that spell the known forms.
part of fit

spec fn starts_right(pattern: Pattern, form: KnownForm) -> Bool {
  require form.slot < pattern.templates.size

  template = pattern.templates[form.slot] else return form.letters.size == 0
  form.letters.size > 0 and has_at(form.letters, template.letters()[0], 0)
}

spec fn is_clue_for(clue: Clue, pattern: Pattern, form: KnownForm) -> Bool {
  form.slot < pattern.templates.size
    and pattern.templates[form.slot] is some(template)
    and clue.affixes == template.letters()
    and clue.form == form.letters
}

spec fn solves(clues: [Clue], stem: [Letters]) -> Bool {
  (every piece in stem { piece.size > 0 }) and every clue in clues {
    clue.affixes.size == stem.size + 1 and joined(clue.affixes, stem, stem.size) == clue.form
  }
}

// Each form has its prefix, and room for a stem of this size.
spec fn line_up(clues: [Clue], piece_count: Int, stem_size: Int) -> Bool {
  clues.size > 0 and every clue in clues {
    clue.affixes.size == piece_count + 1
      and clue.form.size == stem_size + clue.shifts[piece_count]
      and has_at(clue.form, clue.affixes[0], 0)
  }
}

spec fn letter_at(clue: Clue, piece: Int, offset: Int) -> Char? {
  clue.form.get(offset + try clue.shifts.get(piece))
}

spec fn same_letter(clues: [Clue], piece: Int, offset: Int) -> Bool {
  every clue in clues {
    letter_at(clue, piece, offset) == letter_at(clues[0], piece, offset)
  }
}

spec fn agree_over(clues: [Clue], piece: Int, start: Int, end: Int) -> Bool {
  every offset in start..end { same_letter(clues, piece, offset) }
}

spec fn has_affix(clue: Clue, piece: Int, offset: Int) -> Bool {
  0 <= piece < clue.affixes.size
    and has_at(
      clue.form,
      clue.affixes[piece],
      offset + clue.shifts[piece] - clue.affixes[piece].size,
    )
}

// The forms share the letters between two offsets, and each has the next affix after them.
spec fn is_piece(clues: [Clue], piece: Int, start: Int, end: Int) -> Bool {
  start < end
    and agree_over(clues, piece, start, end)
    and every clue in clues { has_affix(clue, piece + 1, end) }
}

spec fn runs_to(row: [Bool], clues: [Clue], piece: Int, end: Int) -> Bool {
  any start, can in row { can and start < end and agree_over(clues, piece, start, end) }
}

spec fn leads_to(row: [Bool], clues: [Clue], piece: Int, end: Int) -> Bool {
  runs_to(row, clues, piece, end) and every clue in clues { has_affix(clue, piece + 1, end) }
}

spec fn follows(next: [Bool], row: [Bool], clues: [Clue], piece: Int) -> Bool {
  next.size == row.size and every end, can in next { can == leads_to(row, clues, piece, end) }
}

spec fn is_filled(rows: [List<Bool>], clues: [Clue], piece_count: Int, stem_size: Int) -> Bool {
  0 <= piece_count == rows.size - 1
    and (every row in rows { row.size == stem_size + 1 })
    and (every offset, can in rows[0] { can == (offset == 0) })
    and every piece in 0..piece_count { follows(rows[piece + 1], rows[piece], clues, piece) }
}

// Each place that's marked can be traced back to the start of the word.
spec fn is_traceable(rows: [List<Bool>], clues: [Clue], piece_count: Int, stem_size: Int) -> Bool {
  0 <= piece_count == rows.size - 1
    and (every row in rows { row.size == stem_size + 1 })
    and (every offset, can in rows[0] { not can or offset == 0 })
    and every piece in 0..piece_count { is_led_to(rows[piece + 1], rows[piece], clues, piece) }
}

spec fn is_led_to(next: [Bool], row: [Bool], clues: [Clue], piece: Int) -> Bool {
  every end, can in next { not can or leads_to(row, clues, piece, end) }
}

// The table misses no stem: it marks the end of each of its pieces.
proof fn is_reached(
  rows: [List<Bool>],
  clues: [Clue],
  stem: [Letters],
  stem_size: Int,
  count: Int,
) {
  require solves(clues, stem) and line_up(clues, stem.size, stem_size)
  require is_filled(rows, clues, stem.size, stem_size) and 0 <= count <= stem.size
  claim total_size(stem) == stem_size
  claim total_size(stem[..count]) <= stem_size and rows[count][total_size(stem[..count])]

  if count > 0 {
    is_reached(rows, clues, stem, stem_size, count - 1)
    has_piece(clues, stem, count - 1)
  }
}

proof fn has_piece(clues: [Clue], stem: [Letters], piece: Int) {
  require clues.size > 0 and solves(clues, stem) and 0 <= piece < stem.size
  claim is_piece(clues, piece, total_size(stem[..piece]), total_size(stem[..piece + 1]))

  spec start = total_size(stem[..piece])
  spec end = total_size(stem[..piece + 1])
  prove every clue in clues {
    has_at(clue.form, stem[piece], start + clue.shifts[piece]) and has_affix(clue, piece + 1, end)
  } by {
    lies_in(clue.form, clue.affixes, stem, piece)
    lies_in(clue.form, clue.affixes, stem, piece + 1)
  }
}

// A path through the table is a stem, whose pieces can be cut from the first form.
proof fn cuts_solve(clues: [Clue], clue: Clue, cuts: [Size], stem: [Letters]) {
  require cuts.size == stem.size + 1 and cuts[0] == 0 and clues.has(clue)
  require line_up(clues, stem.size, cuts[stem.size])
  require every piece, letters in stem {
    is_piece(clues, piece, cuts[piece], cuts[piece + 1])
      and letters.size == cuts[piece + 1] - cuts[piece]
      and has_at(clues[0].form, letters, cuts[piece] + clues[0].shifts[piece])
  }

  claim joined(clue.affixes, stem, stem.size) == clue.form

  spec starts = range_list(0, cuts.size).map(at => cuts[at] + clue.shifts[at])
  prove every at, piece in stem { has_at(clue.form, piece, starts[at]) } by {
    prove every k in 0..piece.size {
      same_letter(clues, at, cuts[at] + k) and letter_at(clue, at, cuts[at] + k) == piece[k]
    }

    prove letter_at(clue, at, cuts[at] + piece.size - 1) is not none
  }

  prove every at in 0..stem.size {
    clue.shifts[at + 1] == clue.shifts[at] + clue.affixes[at + 1].size
      and has_affix(clue, at + 1, cuts[at + 1])
  }

  joins_up(clue.form, clue.affixes, stem, starts, stem.size)
}
