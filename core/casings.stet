// Finds which capitals to keep in the typed forms, for a pattern that doesn't fit them small.
//
// A capital may be the pattern's own, as in Mswahili, Waswahili, or may have been put on a proposed
// form that's now confirmed. So one pattern may need some forms small and others as they were
// typed.
import ./capitals { spellings_of }
import ./fit { KnownForm }
import ./groups { Group }
import ./guess { guess }
import ./letters { letters_of, text_of }
import ./loose_fit { tangles_in }
import ./members { are_spelled }
import ./pattern { Table }

// One spelling of each known form, with its capital or without.
pub type Casing = List<KnownForm>

// Returns the casings that are needed besides `small`, each with the positions of its groups.
pub fn other_casings(
  groups: [Group],
  tables: [Table],
  typed: [KnownForm],
  small: [KnownForm],
) -> Map<Casing, Set<Size>> {
  proved require every group in groups {
    can_try(group, tables, typed) and can_try(group, tables, small)
  }

  claim every casing, _ in result { is_casing_of(casing, typed) }

  choices = typed.map(form => {
    spellings_of(text_of(form.letters)).map(text => KnownForm { ..form, letters: letters_of(text) })
  })

  anchors = choices.flat_map(spellings => spellings)
  var casings = Map<Casing, Set<Size>>()
  for at, group in groups {
    if can_guess(group, tables, small) { continue }
    for anchor in anchors {
      casing = casing_from(anchor, choices, group, tables) else continue
      casings.get_or_insert(casing, Set()).add(at)
      break
    }
  }

  casings
}

// Spells each form in the way that goes with `anchor`. One form is enough to show how the stem
// starts, so the choices needn't be tried in every combination.
fn casing_from(
  anchor: KnownForm,
  choices: [List<KnownForm>],
  group: Group,
  tables: [Table],
) -> Casing? {
  proved require can_try(group, tables, [anchor])
    and every spellings in choices { can_try(group, tables, spellings) }
  claim if result is some(casing) {
    casing.size == choices.size
      and (every at, form in casing { choices[at].has(form) })
      and any form in casing { form.letters.size > 0 }
  }

  if not can_guess(group, tables, [anchor]) { return none }
  var casing = Casing()
  for spellings in choices {
    casing.push(try spellings.first_where(form => can_guess(group, tables, [copy anchor, form])))
  }

  if can_guess(group, tables, casing) { casing } else { none }
}

fn can_guess(group: Group, tables: [Table], known: [KnownForm]) -> Bool {
  proved require can_try(group, tables, known)

  known.any(form => not form.letters.is_empty())
    and guess(group, tables, known, tangles_in(known)) is not none
}

spec fn can_try(group: Group, tables: [Table], known: [KnownForm]) -> Bool {
  are_spelled(group.members, group.pattern, tables)
    and every form in known { form.slot < group.pattern.templates.size }
}

spec fn is_casing_of(casing: [KnownForm], typed: [KnownForm]) -> Bool {
  casing.size == typed.size
    and (every at, form in casing { form.slot == typed[at].slot })
    and any form in casing { form.letters.size > 0 }
}
