// Works a pattern backward, from some forms of a word to its stem.
import ./letters { Letters, occurs_at }
import ./pattern { Pattern }
import ./stem { Stem }

// One form of a word. It has no letters if the word is known to lack that form.
pub data KnownForm { slot: Size, letters: Letters }

// All the ways in which a pattern can spell the known forms. There can be exponentially many, so
// they're kept as a table and never listed. An offset counts the letters of the stem alone.
pub type Fit {
  pub readonly stem_size: Size,
  clues: List<Clue>,
  can_start: List<List<Bool>>,  // By piece and offset: whether all that comes before it matches.
}

// A known form, with the affixes that the pattern gives it. `shifts` has their running total, which
// turns an offset in each piece into a position in the form.
data Clue { form: Letters, affixes: List<Letters>, shifts: List<Int> }

// Returns none if no stem makes the pattern spell every known form.
pub fn fit(pattern: Pattern, known: [KnownForm]) -> Fit? {
  require known.all(form => form.slot < pattern.templates.size)
  require known.any(form => not form.letters.is_empty())

  if not known.all(form => has_outer_affixes(pattern, form)) { return none }
  clues = known.filter_map(form => clue_for(pattern, form))
  stem_size = try Size.of(clues[0].stem_size())
  if clues.any(clue => clue.stem_size() != stem_size) { return none }

  // The last row is for the end of the word.
  var can_start = List.filled(pattern.piece_count + 1, List.filled(stem_size + 1, false))
  can_start[0][0] = true
  for piece in 0..pattern.piece_count {
    var is_in_piece = false
    for offset in 0..stem_size {
      is_in_piece = (is_in_piece or can_start[piece][offset]) and agree_at(clues, piece, offset)
      if is_in_piece and clues.all(clue => clue.has_affix_before(piece + 1, offset + 1)) {
        can_start[piece + 1][offset + 1] = true
      }
    }
  }

  if can_start[pattern.piece_count][stem_size] { Fit { stem_size, clues, can_start } } else { none }
}

// Returns the fitting stem whose pieces start nearest to the wanted offsets, one for each piece.
// Later pieces choose first, and a tie goes to the later offset.
pub fn Fit.stem_near(self, wanted: [Int]) -> Stem {
  require wanted.size == @can_start.size - 1

  clue = @clues[0]
  var stem = Stem(), end = Int(@stem_size)
  for piece, target in reverse wanted {
    start = @starts_of(piece, end).min_by(offset => (offset - target).abs())
      else panic("a place that can be reached has a piece that leads to it")

    stem.push(copy clue.form[start + clue.shifts[piece]..end + clue.shifts[piece]])
    end = start
  }

  stem.reverse()
  stem
}

// The offsets at which a piece can start if it ends at `end`, from the latest back.
fn Fit.starts_of(self, piece: Int, end: Int) -> List<Int> {
  var starts = List<Int>()
  for offset in reverse 0..end {
    if not agree_at(@clues, piece, offset) { break }
    if @can_start[piece][offset] { starts.push(offset) }
  }

  starts
}

// Most patterns are ruled out here, before anything is allocated.
fn has_outer_affixes(pattern: Pattern, form: KnownForm) -> Bool {
  template = pattern.templates[form.slot] else return form.letters.is_empty()
  suffix = template.affixes[pattern.piece_count]
  not form.letters.is_empty()
    and occurs_at(form.letters, suffix, form.letters.size - suffix.size)
    and occurs_at(form.letters, template.affixes[0], 0)
}

fn clue_for(pattern: Pattern, form: KnownForm) -> Clue? {
  template = try pattern.templates[form.slot]
  var shifts = List<Int>(), total = 0
  for affix in template.affixes {
    total += affix.size
    shifts.push(total)
  }

  Clue { form: form.letters, affixes: template.affixes, shifts }
}

fn Clue.stem_size(self) -> Int { @form.size - @shifts[@shifts.size - 1] }

fn Clue.has_affix_before(self, piece: Int, offset: Int) -> Bool {
  affix = @affixes[piece]
  occurs_at(@form, affix, offset + @shifts[piece] - affix.size)
}

// Whether every form has the same letter at this offset, if it belongs to this piece.
fn agree_at(clues: [Clue], piece: Int, offset: Int) -> Bool {
  letter = clues[0].form[offset + clues[0].shifts[piece]]
  clues.all(clue => clue.form[offset + clue.shifts[piece]] == letter)
}
