// Inflects a new word by analogy with one group of examples.
import ./fit { KnownForm, fit }
import ./grouping { Group }
import ./letters { Letters, shared_ending }
import ./pattern { Table }
import ./stem { cuts_like }

// `model` is the position of the example that the word is most like.
pub data Guess { table: Table, model: Size, shared_ending: Size }

// Returns none if the group's pattern doesn't fit the known forms.
pub fn guess(group: Group, tables: [Table], known: [KnownForm]) -> Guess? {
  // No example in the group shares a longer ending than the model does.
  claim if result is some(best) {
    best.shared_ending == longest_ending(tables[best.model], known)
      and group.members.any(member => member.example == best.model)
      and every member in group.members {
        longest_ending(tables[member.example], known) <= best.shared_ending
      }
  }

  found = try fit(group.pattern, known)
  model = group.members.max_by(member => longest_ending(tables[member.example], known))
    else panic("a group has a member")

  var cuts = cuts_like(model.stem, found.stem_size)
  for piece, fixed in group.fixed_starts {
    if fixed is some(start) { cuts[piece] = start }
  }

  table = group.pattern.spell(found.stem_near(cuts))
  if not agrees(table, known) { panic("a stem that fits spells the known forms") }
  Guess { table, model: model.example, shared_ending: longest_ending(tables[model.example], known) }
}

pub fn agrees(table: [Letters], known: [KnownForm]) -> Bool {
  claim result == has_letters(table, known)

  known.all(form => table[form.slot] == form.letters)
}

pub spec fn has_letters(table: [Letters], known: [KnownForm]) -> Bool {
  every form in known { form.slot < table.size and table[form.slot] == form.letters }
}

// The longest ending that a known form shares with the table's form for the same slot.
pub fn longest_ending(table: [Letters], known: [KnownForm]) -> Size {
  claim every form in known { shared_ending(table[form.slot], form.letters) <= result }
  claim result == 0 or any form in known { shared_ending(table[form.slot], form.letters) == result }

  var longest: Size = 0
  for form in known {
    longest = max(longest, shared_ending(table[form.slot], form.letters))
  }

  longest
}
