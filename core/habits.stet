// Finds what all of a pattern's examples have in common about the place of each change.

import ./fit { fit }
import ./grouping { Member, all_forms }
import ./letters { Letters }
import ./pattern { Pattern }
import ./placing { Habit }
import ./stem { size_of, total_size, whole_of }

// The offsets at which a piece can start, each with the letter that it then starts with, unless
// that differs from one example to another.
type Starts = Map<Size, Char?>

// Returns a habit for each piece.
pub fn habits_of(pattern: Pattern, members: [Member]) -> List<Habit> {
  proved require members.size > 0 and are_stems_of(pattern, members)
  claim result.size == pattern.piece_count

  // One word shows nothing in common, however often it's listed.
  first = members[0].stem
  are_different = members.any(member => member.stem != first)
  sizes_differ = members.any(member => size_of(member.stem) != size_of(first))
  starts = starts_in(pattern, first)
  List.filled_by(pattern.piece_count, piece => {
    if piece == 0 { return Habit {} }
    if not follows_infix(pattern, piece) {
      return Habit { lead: if are_different { shared_lead(members, piece) } else { none } }
    }

    shared = shared_starts(starts[piece], pattern, members, piece)
    start = shared.keys().min()
    letter = if start is some(offset) {
      shared.get(offset) else none
    } else {
      learned_letter(members, piece)
    }

    Habit {
      start,
      is_from_start: start is not none and sizes_differ,
      letter: if are_different { letter } else { none },
    }
  })
}

fn follows_infix(pattern: Pattern, piece: Size) -> Bool {
  proved require piece < pattern.piece_count

  pattern.templates.any(each => each is some(form) and form.affixes[piece].is_empty())
}

// Keeps the starts that every example can have, whichever of its stems it was learned with.
fn shared_starts(take shared: Starts, pattern: Pattern, members: [Member], piece: Size) -> Starts {
  proved require are_stems_of(pattern, members) and piece < pattern.piece_count

  for member in members {
    learned = size_of(member.stem[..piece])

    // Most examples were learned with the only start that's left, and need no search for others.
    own = if shared.all((offset, _) => offset == learned) {
      Map.of_pairs([(learned, member.stem[piece].first())])
    } else {
      copy starts_in(pattern, member.stem)[piece]
    }

    shared.retain((offset, _) => own.has(offset))
    for offset, letter in own {
      if edit shared.get(offset) is some(kept) and kept != letter { kept = none }
    }
  }

  shared
}

// Where each piece can start in the word that has this stem.
fn starts_in(pattern: Pattern, stem: [Letters]) -> List<Starts> {
  proved require pattern.takes(stem)
  claim result.size == pattern.piece_count

  forms = all_forms(pattern.spell(stem))
  (fit(pattern, forms) else panic("a pattern fits what it spells")).all_starts()
}

// The letter that the piece starts with in every example, as it was learned.
fn learned_letter(members: [Member], piece: Size) -> Char? {
  proved require members.size > 0 and every member in members { piece < member.stem.size }

  letter = members[0].stem[piece].first()
  if members.all(member => member.stem[piece].first() == letter) { letter } else { none }
}

// The stem's letters before the piece, if they're the same in every example.
fn shared_lead(members: [Member], piece: Size) -> Letters? {
  proved require members.size > 0 and every member in members { piece < member.stem.size }

  lead = whole_of(members[0].stem[..piece])
  if members.all(member => whole_of(member.stem[..piece]) == lead) { lead } else { none }
}

pub spec fn are_stems_of(pattern: Pattern, members: [Member]) -> Bool {
  every member in members {
    pattern.takes(member.stem) and total_size(member.stem) <= 1 << 48
  }
}
