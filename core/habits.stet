// Finds what all of a pattern's examples have in common about the place of each change.

import ./fit { all_forms, fit }
import ./letters { Letters }
import ./members { Member, are_examples_of, is_example_of }
import ./pattern { Pattern, Table }
import ./placing { Habit }
import ./stem { size_of, whole_of }

// The offsets at which a piece can start, each with the letter that it then starts with, unless
// that differs from one example to another.
type Starts = Map<Size, Char?>

// Returns a habit for each piece.
pub fn habits_of(pattern: Pattern, members: [Member], tables: [Table]) -> List<Habit> {
  proved require members.size > 0 and are_examples_of(pattern, members, tables)
  claim result.size == pattern.piece_count

  // One word shows nothing in common, however often it's listed.
  first = members[0].stem
  are_different = members.any(member => member.stem != first)
  sizes_differ = members.any(member => size_of(member.stem) != size_of(first))
  starts = starts_in(members[0], pattern, tables)
  List.filled_by(pattern.piece_count, piece => {
    if piece == 0 { return Habit {} }
    if not follows_infix(pattern, piece) {
      return Habit { lead: if are_different { shared_lead(members, piece) } else { none } }
    }

    shared = shared_starts(starts[piece], piece, pattern, members, tables)
    start = shared.keys().min()
    letter = if start is some(offset) {
      shared.get(offset) else none
    } else {
      learned_letter(members, piece)
    }

    Habit {
      start,
      is_from_start: start is not none and sizes_differ,
      letter: if are_different { letter } else { none },
    }
  })
}

fn follows_infix(pattern: Pattern, piece: Size) -> Bool {
  proved require piece < pattern.piece_count

  pattern.templates.any(each => each is some(form) and form.affixes[piece].is_empty())
}

// Keeps the starts that every example can have, whichever of its stems it was learned with.
fn shared_starts(
  take shared: Starts,
  piece: Size,
  pattern: Pattern,
  members: [Member],
  tables: [Table],
) -> Starts {
  proved require are_examples_of(pattern, members, tables) and piece < pattern.piece_count

  for member in members {
    learned = size_of(member.stem[..piece])

    // Most examples were learned with the only start that's left, and need no search for others.
    own = if shared.all((offset, _) => offset == learned) {
      Map.of_pairs([(learned, member.stem[piece].first())])
    } else {
      copy starts_in(member, pattern, tables)[piece]
    }

    shared.retain((offset, _) => own.has(offset))
    for offset, letter in own {
      if edit shared.get(offset) is some(kept) and kept != letter { kept = none }
    }
  }

  shared
}

// Where each piece can start in the example.
fn starts_in(member: Member, pattern: Pattern, tables: [Table]) -> List<Starts> {
  proved require is_example_of(pattern, member, tables)
  claim result.size == pattern.piece_count

  forms = all_forms(tables[member.example])
  (fit(pattern, forms) else panic("a pattern fits what it spells")).all_starts()
}

// The letter that the piece starts with in every example, as it was learned.
fn learned_letter(members: [Member], piece: Size) -> Char? {
  proved require members.size > 0 and every member in members { piece < member.stem.size }

  letter = members[0].stem[piece].first()
  if members.all(member => member.stem[piece].first() == letter) { letter } else { none }
}

// The stem's letters before the piece, if they're the same in every example.
fn shared_lead(members: [Member], piece: Size) -> Letters? {
  proved require members.size > 0 and every member in members { piece < member.stem.size }

  lead = whole_of(members[0].stem[..piece])
  if members.all(member => whole_of(member.stem[..piece]) == lead) { lead } else { none }
}
