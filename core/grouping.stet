// Merges the words that behave alike.
//
// A table can often be separated in several ways. Sulat and sumulat differ by "um" after "s", or by
// "mu" after "su", and only other words can show which. So a table that no earlier pattern spells
// suggests its own, and then each table follows the suggestion that spells it along with the most
// other tables.
import ./fit { KnownForm, fit }
import ./letters { Letters }
import ./pattern { Pattern, Table, separate }
import ./stem { Stem, cuts_like, size_of }

// `example` is the word's position among the tables.
pub data Member { example: Size, stem: Stem }

pub data Group {
  pattern: Pattern,
  members: List<Member>,
  // For each piece, its offset in the stem if that's the same in any word.
  fixed_starts: List<Int?>,
}

// A pattern, with the stem of the table that suggested it, and how many tables it spells.
data Suggestion { pattern: Pattern, stem: Stem, coverage: Int = 0 }

// Puts each table in one group. Groups and members are in the order of the tables.
pub fn group_tables(tables: [Table]) -> List<Group> {
  require tables.all(table => table.any(form => not form.is_empty()))

  suggestions = suggest_patterns(tables)
  var members_by_pattern = Map<Pattern, List<Member>>()
  for example, table in tables {
    (pattern, stem) = first_fit(table, suggestions[signature(table)])
      else panic("a table fits the pattern that it suggested")

    if pattern.spell(stem) != table { panic("a table's pattern and stem spell it") }
    members_by_pattern.get_or_insert(pattern, []).push(Member { example, stem })
  }

  members_by_pattern.map((pattern, members) => Group {
    pattern,
    members,
    fixed_starts: List.filled_by(
      pattern.piece_count,
      piece => fixed_start(pattern, members, piece),
    ),
  })
}

// A change is normally placed by counting from the end of the word. But an infix, like "um" in
// sumulat and bumili, is counted from the start if that's what the examples have in common.
fn fixed_start(pattern: Pattern, members: [Member], piece: Size) -> Int? {
  is_infix = pattern.templates.any(each => each is some(form) and form.affixes[piece].is_empty())
  start = size_of(members[0].stem[..piece])
  rest = size_of(members[0].stem[piece..])
  starts_agree = members.all(member => size_of(member.stem[..piece]) == start)
  ends_agree = members.all(member => size_of(member.stem[piece..]) == rest)
  if is_infix and starts_agree and not ends_agree { start } else { none }
}

// Each list begins with the pattern that spells the most tables.
fn suggest_patterns(tables: [Table]) -> Map<Signature, List<Suggestion>> {
  var suggestions = Map<Signature, List<Suggestion>>()
  for table in tables {
    // Searching for a stem is by far the slowest step, and most tables can do without it.
    edit rivals = suggestions.get_or_insert(signature(table), [])
    if first_fit(table, rivals) is not none { continue }
    (pattern, stem) = separate(table)
    rivals.push(Suggestion { pattern, stem })
  }

  for table in tables {
    forms = all_forms(table)
    for edit rival in suggestions[signature(table)] {
      if fit(rival.pattern, forms) is not none { rival.coverage += 1 }
    }
  }

  for _, edit rivals in suggestions { rivals.sort_by(rival => -rival.coverage) }
  suggestions
}

fn first_fit(table: [Letters], rivals: [Suggestion]) -> (Pattern, Stem)? {
  forms = all_forms(table)
  for rival in rivals {
    found = fit(rival.pattern, forms) else continue
    return (rival.pattern, found.stem_near(cuts_like(rival.stem, found.stem_size)))
  }

  none
}

fn all_forms(table: [Letters]) -> List<KnownForm> {
  List.filled_by(table.size, slot => KnownForm { slot, letters: table[slot] })
}

// For each form that a word has, the sum of its code points less that of the word's first form. The
// stem cancels out, so tables can only share a pattern if their signatures are equal. That saves
// trying every pattern on every table.
type Signature = List<Int?>

fn signature(table: [Letters]) -> Signature {
  first = table.first_where(form => not form.is_empty()) else panic("a table has a form")
  base = code_sum(first)
  table.map(form => if form.is_empty() { none } else { some(code_sum(form) - base) })
}

fn code_sum(form: [Char]) -> Int { form.sum(letter => Int(letter)) }
