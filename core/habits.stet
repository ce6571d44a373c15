// Finds what all of a pattern's examples have in common about the place of each change. That's done
// once, as they're learned, and placing.stet then uses it for each new word.

import ./fit { all_forms, fit }
import ./letters { Letters }
import ./members { Member, are_examples_of, is_example_of }
import ./pattern { Pattern, Table }
import ./stem { size_of, total_size, whole_of }

// What the examples have in common about the change before one piece of the stem.
pub type Habit =
  | nothing
  | lead(Letters)  // It isn't an infix, and they all have just these stem letters before it.
  | infix(start: InfixStart, next_letter: Char?)  // With the letter that they all have after it.

// Whether the examples can all have an infix after the same number of stem letters, and the fewest.
pub type InfixStart =
  | not_shared
  | from_start(Size)      // The number of letters after it varies.
  | from_both_ends(Size)  // Their stems are all as long, so they don't show which end counts.

// The offsets at which a piece can start, each with the letter that it then starts with, unless
// that differs from one example to another.
type Starts = Map<Size, Char?>

// Returns a habit for each piece.
pub fn habits_of(pattern: Pattern, members: [Member], tables: [Table]) -> List<Habit> {
  proved require members.size > 0 and are_examples_of(pattern, members, tables)
  claim result.size == pattern.piece_count

  starts = starts_in(members[0], pattern, tables)
  List.filled_by(pattern.piece_count, piece => {
    if piece == 0 {
      :nothing
    } else if follows_infix(pattern, piece) {
      infix_habit(members, piece, shared_starts(starts[piece], piece, pattern, members, tables))
    } else {
      lead_habit(members, piece)
    }
  })
}

fn infix_habit(members: [Member], piece: Size, shared: Starts) -> Habit {
  proved require members.size > 0 and have_piece(members, piece)

  earliest = shared.keys().min()
  letter = if earliest is some(offset) {
    shared.get(offset) else none
  } else {
    learned_letter(members, piece)
  }

  :infix(infix_start(members, earliest), if are_different(members) { letter } else { none })
}

fn infix_start(members: [Member], earliest: Size?) -> InfixStart {
  proved require members.size > 0 and have_piece(members, 0)

  offset = earliest else return :not_shared
  size = size_of(members[0].stem)
  sizes_differ = members.any(member => size_of(member.stem) != size)
  if sizes_differ { :from_start(offset) } else { :from_both_ends(offset) }
}

fn lead_habit(members: [Member], piece: Size) -> Habit {
  proved require members.size > 0 and have_piece(members, piece)

  if not are_different(members) { return :nothing }
  lead = whole_of(members[0].stem[..piece])
  if members.all(member => whole_of(member.stem[..piece]) == lead) { :lead(lead) } else { :nothing }
}

// One word shows no letters in common, however often it's listed.
fn are_different(members: [Member]) -> Bool {
  members.any(member => member.stem != members[0].stem)
}

fn follows_infix(pattern: Pattern, piece: Size) -> Bool {
  proved require piece < pattern.piece_count

  pattern.templates.any(each => each is some(form) and form.affixes[piece].is_empty())
}

// Keeps the starts that every example can have, whichever of its stems it was learned with.
fn shared_starts(
  take shared: Starts,
  piece: Size,
  pattern: Pattern,
  members: [Member],
  tables: [Table],
) -> Starts {
  proved require are_examples_of(pattern, members, tables) and piece < pattern.piece_count

  for member in members {
    learned = size_of(member.stem[..piece])

    // Most examples were learned with the only start that's left, and need no search for others.
    own = if shared.all((offset, _) => offset == learned) {
      Map.of_pairs([(learned, member.stem[piece].first())])
    } else {
      copy starts_in(member, pattern, tables)[piece]
    }

    shared.retain((offset, _) => own.has(offset))
    for offset, letter in own {
      if edit shared.get(offset) is some(kept) and kept != letter { kept = none }
    }
  }

  shared
}

// Where each piece can start in the example.
fn starts_in(member: Member, pattern: Pattern, tables: [Table]) -> List<Starts> {
  proved require is_example_of(pattern, member, tables)
  claim result.size == pattern.piece_count

  forms = all_forms(tables[member.example])
  (fit(pattern, forms) else panic("a pattern fits what it spells")).all_starts()
}

// The letter that the piece starts with in every example, as it was learned.
fn learned_letter(members: [Member], piece: Size) -> Char? {
  proved require members.size > 0 and have_piece(members, piece)

  letter = members[0].stem[piece].first()
  if members.all(member => member.stem[piece].first() == letter) { letter } else { none }
}

spec fn have_piece(members: [Member], piece: Int) -> Bool {
  every member in members {
    piece < member.stem.size and total_size(member.stem) <= 1 << 48
  }
}
