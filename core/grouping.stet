// Merges the words that behave alike.
//
// A table can often be separated in several ways. Sulat and sumulat differ by "um" after "s", or by
// "mu" after "su", and only other words can show which. So a table that no earlier pattern spells
// suggests its own. Then the suggestion that spells the most tables takes them, and so on with the
// tables that are left.
import ./fit { KnownForm, fit }
import ./letters { Letters }
import ./pattern { Pattern, Table, separate }
import ./stem { Stem, cuts_like, size_of }

// `example` is the word's position among the tables.
pub data Member { example: Size, stem: Stem }

pub data Group {
  pattern: Pattern,
  members: List<Member>,
  // For each piece, its offset in the stem if that's the same in any word.
  fixed_starts: List<Int?>,
}

// A pattern, with the tables that it spells and that no other has taken.
data Suggestion { pattern: Pattern, members: List<Member> }

// Puts each table in one group. Groups and members are in the order of the tables.
pub fn group_tables(tables: [Table]) -> List<Group> {
  require tables.all(table => table.any(form => not form.is_empty()))

  positions = List.filled_by(tables.size, at => Size(at))
  var groups = List<Group>()
  for _, examples in positions.group_by(at => signature(tables[at])) {
    groups.append(choose_groups(suggest_patterns(tables, examples)))
  }

  groups.sort_by(group => group.members[0].example)
  groups
}

fn suggest_patterns(tables: [Table], examples: [Size]) -> List<Suggestion> {
  var separated = List<(Pattern, Stem)>()
  for example in examples {
    // Searching for a stem is by far the slowest step, and most tables can do without it.
    forms = all_forms(tables[example])
    if separated.any(((pattern, _)) => fit(pattern, forms) is not none) { continue }
    separated.push(separate(tables[example]))
  }

  var rivals = separated.map(((pattern, _)) => Suggestion { pattern, members: [] })
  for example in examples {
    forms = all_forms(tables[example])
    for at, (pattern, model) in separated {
      found = fit(pattern, forms) else continue
      stem = found.stem_near(cuts_like(model, found.stem_size))
      if pattern.spell(stem) != tables[example] { panic("a table's pattern and stem spell it") }
      rivals[at].members.push(Member { example, stem })
    }
  }

  rivals
}

// A tie goes to the earlier suggestion. The rivals are counted again after each choice, or a word
// could stay with a pattern whose other words had all left it.
fn choose_groups(take rivals: List<Suggestion>) -> List<Group> {
  var groups = List<Group>()
  while rivals.find_max_by(rival => rival.members.size) is some(best) {
    Suggestion { pattern, members } = rivals.remove(best)
    taken = Set.of(members.map(member => member.example))
    for edit rival in rivals {
      rival.members.retain(member => not taken.has(member.example))
    }

    rivals.retain(rival => not rival.members.is_empty())

    fixed_starts =
      List.filled_by(pattern.piece_count, piece => fixed_start(pattern, members, piece))
    groups.push(Group { pattern, members, fixed_starts })
  }

  groups
}

// A change is normally placed by counting from the end of the word. But an infix, like "um" in
// sumulat and bumili, is counted from the start if that's what the examples have in common.
fn fixed_start(pattern: Pattern, members: [Member], piece: Size) -> Int? {
  is_infix = pattern.templates.any(each => each is some(form) and form.affixes[piece].is_empty())
  start = size_of(members[0].stem[..piece])
  rest = size_of(members[0].stem[piece..])
  starts_agree = members.all(member => size_of(member.stem[..piece]) == start)
  ends_agree = members.all(member => size_of(member.stem[piece..]) == rest)
  if is_infix and starts_agree and not ends_agree { start } else { none }
}

fn all_forms(table: [Letters]) -> List<KnownForm> {
  List.filled_by(table.size, slot => KnownForm { slot, letters: table[slot] })
}

// For each form that a word has, the sum of its code points less that of the word's first form. The
// stem cancels out, so tables can only share a pattern if their signatures are equal. That saves
// trying every pattern on every table.
type Signature = List<Int?>

fn signature(table: [Letters]) -> Signature {
  first = table.first_where(form => not form.is_empty()) else panic("a table has a form")
  base = code_sum(first)
  table.map(form => if form.is_empty() { none } else { some(code_sum(form) - base) })
}

fn code_sum(form: [Char]) -> Int { form.sum(letter => Int(letter)) }
