// Follows a pattern with copies through a word's forms while it's still being drafted.
//
// A draft goes through the gaps of the stem in order. In each it adds an affix to every form, and
// then all the forms have the stem's next piece.

import ../affix { Added }
import ../letters { Letters }
import ./stem_tree { StemTree }

// One way in which a draft spells the start of each form.
pub data Reader {
  stem: Size = 0,  // Its number in the StemTree.
  stem_size: Size = 0,
  affix_size: Size = 0,          // How many letters of the affix it has read.
  owed: [Char?; 3] = [none; 3],  // The first letters that were copied, until the stem has had them.
}

pub type Step = add(Added) | end_affix

// The affix that a step belongs to, which follows `shift` letters of the form's earlier ones.
pub data Site { gap: Size, piece_count: Size, slot: Size, shift: Size }

// The steps that a word's readers may be able to take. Most of the copies won't be there.
pub fn steps_to_try(readers: [Reader], form: [Char], site: Site) -> List<Step> {
  first = readers.first() else return []
  var steps: List<Step> = [:end_affix]
  for copied in [Added.stem, :double, :nth(0), :nth(1), :nth(2)] {
    if copied.is_allowed(site.gap, first.affix_size, site.piece_count) { steps.push(:add(copied)) }
  }

  for reader in readers {
    if form.get(reader.position(site)) is some(letter) { steps.push_unique(:add(:letter(letter))) }
  }

  steps
}

pub fn Reader.position(self, site: Site) -> Int { site.shift + @stem_size + @affix_size }

// Returns none if the form doesn't go on as the step does.
pub fn Reader.past(self, step: Step, form: [Char], site: Site, stems: StemTree) -> Reader? {
  at = @position(site)
  :add(added) = step else {
    is_done = at == form.size and @owed.all(letter => letter is none)
    return if site.gap < site.piece_count or is_done {
      Reader { ..self, affix_size: 0 }
    } else {
      none
    }
  }

  letter = try form.get(at)
  end = at + added.width(@stem_size)
  if end > form.size { return none }
  var next = Reader { ..self, affix_size: @affix_size + added.width(@stem_size) }
  is_there = match added {
    :letter(fixed) => fixed == letter
    :stem => stems.spells(@stem, form[at..end])
    :double => stems.last_letter(@stem) == letter
    :nth(ordinal) => {
      next.owed[ordinal] = letter
      @owed[ordinal] is none or @owed[ordinal] == letter
    }
  }

  if is_there { next } else { none }
}

// Returns a reader for each place where the next piece may end. `shifts` counts the letters that
// each form has added so far, and is none for a form that the word lacks.
pub fn past_piece(
  readers: [Reader],
  table: [Letters],
  shifts: [Size?],
  edit stems: StemTree,
) -> List<Reader> {
  longest = table.map(form => form.size).max() else return []
  var found = Set<Reader>()
  for start in readers {
    var reader = start
    for offset in start.stem_size..longest {
      letter = shared_letter(table, shifts, offset) else break
      if offset < reader.owed.size {
        if reader.owed[offset] is some(owed) and owed != letter { break }
        reader.owed[offset] = none
      }

      reader.stem = stems.longer(reader.stem, letter)
      reader.stem_size = offset + 1
      if not found.add(reader) { break }
    }
  }

  found.keys()
}

// Returns none unless every form has the same letter at this offset of the stem.
fn shared_letter(table: [Letters], shifts: [Size?], offset: Size) -> Char? {
  var shared: Char? = none
  for slot, each in shifts {
    shift = each else continue
    letter = try (try table.get(slot)).get(shift + offset)
    if shared is some(other) and other != letter { return none }
    shared = letter
  }

  shared
}
