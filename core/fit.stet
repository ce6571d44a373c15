// Works a pattern backward, from some forms of a word to its stem.

part proofs/fit

import ./affix { added_count, copies_agree, echoes, has_added, has_outline, width }
import ./letters { Letters, has_at }
import ./pattern {
  Pattern, Template, ends_with_suffix, has_affix_at, has_form_size, has_piece_at, spelling,
  spelling_has_affix, spelling_has_piece, starts_with_spelling,
}
import ./stem { Stem, total_size, whole, whole_has_piece }

// One form of a word. It has no letters if the word is known to lack that form.
pub data KnownForm { slot: Size, letters: Letters }

pub fn all_forms(table: [Letters]) -> List<KnownForm> {
  claim result.size == table.size
    and every slot, form in table { result[slot].slot == slot and result[slot].letters == form }

  List.filled_by(table.size, slot => KnownForm { slot, letters: table[slot] })
}

// All the ways in which a pattern can spell the known forms. There can be exponentially many, so
// they're kept as a table and never listed. An offset counts the letters of the stem alone.
pub type Fit {
  pub readonly piece_count: Size,
  pub readonly stem_size: Size,
  clues: List<Clue>,

  // By piece and offset: whether all that comes before it matches. The last row is the word's end.
  pub readonly can_start: List<List<Bool>>,
}
  claim line_up(@clues, @piece_count, @stem_size)
  claim is_traceable(@can_start, @clues, @piece_count, @stem_size)
    and @can_start[@piece_count][@stem_size]

// A known form, with the template that the pattern gives it. `shifts` has the running total of its
// affixes, which turns an offset in each piece into a position in the form.
type Clue { form: [Char], template: read Template, shifts: List<Size>, stem_size: Size }
  claim @shifts.size == @template.affixes.size and @template.suits(@shifts.size - 1)
  claim every at, shift in @shifts { shift == added_count(@template.affixes[..at + 1]) }
  claim every shift in @shifts { shift <= @template.size }
  claim @form.size == @template.form_size(@stem_size)

// Returns none if no stem makes the pattern spell every known form.
pub fn fit(pattern: Pattern, known: [KnownForm]) -> Fit? {
  proved require are_usable(known, pattern.templates.size)
  claim if result is some(found) {
    found.piece_count == pattern.piece_count and every stem: Stem {
      if found.allows(stem) { gives(pattern, stem, known) }
    }
  }

  claim (result is not none) == any stem: Stem { gives(pattern, stem, known) }

  if not known.all(form => has_outer_affixes(pattern, form)) { return none }
  clues = clues_for(pattern, known)
  stem_size = clues[0].stem_size
  if clues.any(clue => clue.stem_size != stem_size) { return none }

  var can_start = List.filled(1, List.filled_by(stem_size + 1, offset => offset == 0))
  for piece in 0..pattern.piece_count {
    invariant is_filled(can_start, clues, piece, stem_size)

    can_start.push(next_row(clues, piece, can_start[piece]))
  }

  prove every stem: Stem {
    if solves(clues, stem) { can_start[pattern.piece_count][stem_size] }
  } by {
    is_reached(can_start, clues, stem, stem_size, stem.size)
  }

  if not can_start[pattern.piece_count][stem_size] { return none }
  found = Fit { piece_count: pattern.piece_count, stem_size, clues, can_start }
  prove gives(pattern, found.stem_near(List.filled(found.piece_count, 0)), known)
  found
}

// Given the offsets at which a piece can start, marks those at which the next one can.
fn next_row(clues: [Clue], piece: Size, row: [Bool]) -> List<Bool> {
  proved require clues.size > 0 and piece < clues[0].shifts.size - 1
  proved require row.size > 0 and line_up(clues, clues[0].shifts.size - 1, row.size - 1)
  claim follows(result, row, clues, piece)

  var next = List.filled(row.size, false), is_in_piece = false
  for offset in 0..row.size - 1 {
    invariant next.size == row.size and is_in_piece == runs_to(row, clues, piece, offset)
    invariant every end, can in next { can == (end <= offset and leads_to(row, clues, piece, end)) }

    is_in_piece = (is_in_piece or row[offset]) and agree_at(clues, piece, offset)
    if is_in_piece and clues.all(clue => clue.has_affix_before(piece + 1, offset + 1)) {
      next[offset + 1] = true
    }
  }

  next
}

// Given the offsets at which a piece starts, marks those at which it can end.
pub fn Fit.ends_of(self, piece: Size, starts: [Bool]) -> List<Bool> {
  proved require piece < @piece_count and starts.size == @stem_size + 1
  claim result.size == starts.size

  next_row(@clues, piece, starts)
}

// The stem's letter at this offset, if it belongs to this piece.
pub fn Fit.letter_in(self, piece: Size, offset: Size) -> Char? {
  proved require piece < @piece_count

  @clues[0].form.get(offset + @clues[0].shifts[piece])
}

// Returns the fitting stem whose pieces start nearest to the wanted offsets, one for each piece.
// Later pieces choose first, and a tie goes to the later offset.
pub fn Fit.stem_near(self, wanted: [Int]) -> Stem {
  proved require wanted.size == @piece_count
  claim @allows(result)

  var cuts = List.filled(@piece_count + 1, @stem_size)
  for piece, target in reverse wanted {
    // Each cut is at a place that the table marks, so the piece before it can start somewhere.
    invariant @is_cut_from(piece, cuts)

    cuts[piece] = @starts_of(piece, cuts[piece + 1]).min_by(offset => distance(offset, target))
      else panic("a place that can be reached has a piece that leads to it")
  }

  @stem_at(cuts)
}

pub fn distance(offset: Size, target: Int) -> i128 { (i128(offset) - target).abs() }

// Returns the stem whose pieces lie between the cuts.
pub fn Fit.stem_at(self, cuts: [Size]) -> Stem {
  proved require @is_cut_from(0, cuts)
  claim @allows(result)

  clue = @clues[0]
  stem = List.filled_by(@piece_count, piece => {
    copy clue.form[cuts[piece] + clue.shifts[piece]..cuts[piece + 1] + clue.shifts[piece]]
  })

  prove every each in @clues { is_solved(each, stem) } by { cuts_solve(@clues, each, cuts, stem) }

  stem
}

// Lists the fitting stems, or as many of them as `limit`.
pub fn Fit.stems(self, limit: Size) -> List<Stem> {
  clue = @clues[0]
  var endings: List<(Size, Stem)> = [(@stem_size, [])]
  for piece in reverse 0..@piece_count {
    invariant every each in endings { each.0 <= @stem_size and @can_start[piece][each.0] }

    var longer = List<(Size, Stem)>()
    for (end, pieces) in endings {
      for start in @starts_of(piece, end).first_items(limit - longer.size) {
        shift = clue.shifts[piece]
        longer.push((start, [copy clue.form[start + shift..end + shift]] + pieces))
      }
    }

    endings = longer
  }

  endings.map(each => each.1)
}

// For each piece, the offsets at which a fitting stem has it, each with its first letter there.
pub fn Fit.all_starts(self) -> List<Map<Size, Char?>> {
  claim result.size == @piece_count

  var all = List.filled(@piece_count, Map<Size, Char?>()), ends: List<Size> = [@stem_size]
  for piece in reverse 0..@piece_count {
    invariant every end in ends { end <= @stem_size and @can_start[piece][end] }

    starts = ends.flat_map(end => @starts_of(piece, end))

    // Stating this keeps the proof quick.
    prove every start in starts { start <= @stem_size and @can_start[piece][start] }
    ends = Set.of(starts).keys()
    all[piece] = Map.of(ends, start => (start, @letter_in(piece, start)))
  }

  all
}

// The offsets at which a piece can start if it ends at `end`, from the latest back.
pub fn Fit.starts_of(self, piece: Size, end: Size) -> List<Size> {
  proved require piece < @piece_count and end <= @stem_size and @can_start[piece + 1][end]
  claim result.size > 0
  claim every start in result {
    is_piece(@clues, piece, start, end) and @can_start[piece][start]
  }

  prove leads_to(@can_start[piece], @clues, piece, end)
  var starts = List<Size>()
  for offset in reverse 0..end {
    invariant agree_over(@clues, piece, offset, end)
    invariant starts.size > 0 or every start in offset..end { not @can_start[piece][start] }

    if not agree_at(@clues, piece, offset) { break }
    if @can_start[piece][offset] { starts.push(offset) }
  }

  starts
}

// Most patterns are ruled out here, before anything is allocated.
fn has_outer_affixes(pattern: Pattern, form: KnownForm) -> Bool {
  proved require form.slot < pattern.templates.size
  claim if result { starts_right(pattern, form) }
  claim every stem: Stem {
    if pattern.takes(stem) and pattern.form_of(stem, form.slot) == form.letters { result }
  }

  template = pattern.templates[form.slot] else return form.letters.is_empty()
  suffix = template.affixes[pattern.piece_count]
  prove every stem: Stem {
    if pattern.takes(stem) and spelling(template.affixes, stem) == form.letters {
      has_outer_outline(form.letters, template, total_size(stem))
    }
  } by {
    has_outer(form.letters, template, stem)
  }

  if suffix.last() is some(:letter(last)) and form.letters.last() != last { return false }
  stem_size = template.stem_size_in(form.letters.size) else return false
  has_added(form.letters, suffix, stem_size + template.size - suffix.size, stem_size)
    and has_added(form.letters, template.affixes[0], 0, stem_size)
    and stem_size >= pattern.min_stem_size
    and not form.letters.is_empty()
}

fn clues_for(pattern: Pattern, known: [KnownForm]) -> List<Clue> {
  proved require are_usable(known, pattern.templates.size)
  proved require every form in known { starts_right(pattern, form) }
  claim result.size > 0 and every clue in result {
    clue.shifts.size == pattern.piece_count + 1 and has_prefix(clue)
  }

  claim every stem: Stem { solves(result, stem) == gives(pattern, stem, known) }

  var clues = List<Clue>()
  for at, form in known {
    invariant every clue in clues {
      any done in known[..at] { is_clue_for(clue, pattern, done) }
    }

    invariant every done in known[..at] {
      done.letters.size == 0 or any clue in clues { is_clue_for(clue, pattern, done) }
    }

    template = pattern.templates[form.slot] else continue
    clues.push(Clue.new(form.letters, template))
  }

  prove every stem: Stem { solves(clues, stem) == gives(pattern, stem, known) } by {
    clues_suffice(clues, pattern, known, stem)
  }

  clues
}

fn Clue.new(form: [Char], template: Template) -> Clue {
  proved require template.suits(template.affixes.size - 1)
  proved require template.stem_size_in(form.size) is not none
  claim result.form == form and result.template == template

  var shifts = List<Size>(), total: Size = 0
  for affix in template.affixes {
    total += affix.size
    shifts.push(total)
  }

  stem_size = template.stem_size_in(form.size) else panic("the form has room for a stem")
  Clue { form, template, shifts, stem_size }
}

fn Clue.has_affix_before(self, piece: Size, offset: Size) -> Bool {
  proved require piece < @shifts.size
  claim result == has_affix(self, piece, offset)

  affix = @template.affixes[piece]
  has_added(@form, affix, offset + @shifts[piece] - affix.size, @stem_size)
}

// Whether every form has the same letter at this offset, if it belongs to this piece, and has it
// again in each copy.
fn agree_at(clues: [Clue], piece: Size, offset: Size) -> Bool {
  proved require clues.size > 0
    and every clue in clues { piece < clue.shifts.size - 1 and offset < clue.stem_size }

  claim result == same_letter(clues, piece, offset)

  letter = clues[0].form[offset + clues[0].shifts[piece]]
  clues.all(clue => {
    clue.form[offset + clue.shifts[piece]] == letter
      and (not clue.template.has_copies or clue.copies_have(offset, letter))
  })
}

fn Clue.copies_have(self, offset: Size, letter: Char) -> Bool {
  proved require @shifts.size > 1 and offset < @stem_size
  claim result == is_copied(self, offset, letter)

  last = @shifts.size - 1
  proof ends_with_suffix(@template, @stem_size)
  suffix_start = @stem_size + @shifts[last - 1]
  copies_agree(@form, @template.affixes[0], 0, @stem_size, offset, letter)
    and copies_agree(@form, @template.affixes[last], suffix_start, @stem_size, offset, letter)
}

// Whether the pattern spells every known form from this stem.
pub spec fn gives(pattern: Pattern, stem: [Letters], known: [KnownForm]) -> Bool {
  pattern.takes(stem) and every form in known {
    form.slot < pattern.templates.size and pattern.form_of(stem, form.slot) == form.letters
  }
}

pub spec fn are_usable(known: [KnownForm], slot_count: Int) -> Bool {
  (every form in known { form.slot < slot_count }) and any form in known { form.letters.size > 0 }
}

pub spec fn Fit.allows(self, stem: [Letters]) -> Bool { solves(@clues, stem) }

// Whether the pieces from `first` on fit between the cuts, and the table marks where they begin.
pub spec fn Fit.is_cut_from(self, first: Int, cuts: [Size]) -> Bool {
  0 <= first <= @piece_count == cuts.size - 1
    and cuts[@piece_count] == @stem_size
    and (every cut in cuts { cut <= @stem_size })
    and @can_start[first][cuts[first]]
    and every piece in first..@piece_count { is_piece(@clues, piece, cuts[piece], cuts[piece + 1]) }
}
