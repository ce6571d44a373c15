// Inflects a new word by analogy with one group of examples.
import ./fit { KnownForm, are_usable, fit, gives }
import ./grouping { Group, are_spelled }
import ./letters { Letters, end_alike, shared_ending }
import ./pattern { Table }
import ./placing { aims_for }
import ./stem { Stem }

// `model` is the position of the example that the word is most like.
pub data Guess { table: Table, model: Size, shared_ending: Size }

// Returns none if the group's pattern doesn't fit the known forms.
pub fn guess(group: Group, tables: [Table], known: [KnownForm]) -> Guess? {
  proved require are_spelled(group.members, group.pattern, tables)
  proved require are_usable(known, group.pattern.templates.size)

  // There's a guess whenever a stem fits, and its whole table comes from one stem.
  claim (result is not none) == any stem: Stem { gives(group.pattern, stem, known) }
  claim if result is some(best) {
    group.pattern.can_spell(best.table) and has_letters(best.table, known)
  }

  // No example in the group shares a longer ending than the model does.
  claim if result is some(best) {
    shares_ending(tables[best.model], known, best.shared_ending)
      and group.members.any(member => member.example == best.model)
      and every member in group.members {
        not shares_ending(tables[member.example], known, best.shared_ending + 1)
      }
  }

  found = try fit(group.pattern, known)
  model = group.members.max_by(member => longest_ending(tables[member.example], known))
    else panic("a group has a member")

  aims = aims_for(group.habits, model.stem, ends_in(known, tables[model.example]))
  stem = found.stem_for(aims)
  table = group.pattern.spell(stem)
  prove gives(group.pattern, stem, known) and group.pattern.spells(stem, table)
  Guess { table, model: model.example, shared_ending: longest_ending(tables[model.example], known) }
}

// Whether a known form ends in the whole of the table's form for its slot, which isn't empty.
fn ends_in(known: [KnownForm], table: [Letters]) -> Bool {
  proved require every form in known { form.slot < table.size }

  known.any(form => {
    whole = table[form.slot]
    not whole.is_empty() and shared_ending(whole, form.letters) == whole.size
  })
}

pub fn agrees(table: [Letters], known: [KnownForm]) -> Bool {
  proved require every form in known { form.slot < table.size }
  claim result == has_letters(table, known)

  known.all(form => table[form.slot] == form.letters)
}

pub spec fn has_letters(table: [Letters], known: [KnownForm]) -> Bool {
  every form in known { form.slot < table.size and table[form.slot] == form.letters }
}

// The longest ending that a known form shares with the table's form for the same slot.
pub fn longest_ending(table: [Letters], known: [KnownForm]) -> Size {
  proved require every form in known { form.slot < table.size }
  claim known.size == 0 or shares_ending(table, known, result)
  claim every count: Size {
    if shares_ending(table, known, count) { count <= result }
  }

  claim not shares_ending(table, known, result + 1)

  var longest: Size = 0
  for form in known {
    longest = max(longest, shared_ending(table[form.slot], form.letters))
  }

  longest
}

// Whether a known form has the same last `count` letters as the table's form for its slot.
pub spec fn shares_ending(table: [Letters], known: [KnownForm], count: Int) -> Bool {
  any form in known {
    form.slot < table.size and end_alike(table[form.slot], form.letters, count)
  }
}
