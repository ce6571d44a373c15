// Inflects a new word by analogy with one group of examples.
import ./fit { KnownForm, are_usable, fit, gives }
import ./groups { Group }
import ./letters { Letters, end_alike, shared_ending, text_of }
import ./loose_fit { LooseFit, Tangles, loose_fit }
import ./members { are_spelled }
import ./pattern { Pattern, Table }
import ./placing { Aim, aims_for, placed_stem }
import ./stem { Stem, whole_of }

// `model` is the position of the example that the word is most like.
pub data Guess { table: Table, model: Size, shared_ending: Size }

// Returns none if the group's pattern doesn't fit the known forms, whose `tangles` are the same for
// every group. It's inline because most groups are ruled out in less time than a call takes.
pub inline fn guess(group: Group, tables: [Table], known: [KnownForm], tangles: Tangles) -> Guess? {
  proved require are_spelled(group.members, group.pattern, tables)
  proved require are_usable(known, group.pattern.templates.size)

  // There's a guess whenever a stem fits, and its whole table comes from one stem.
  claim result is not none or every stem: Stem { not gives(group.pattern, stem, known) }
  claim if result is some(best) {
    group.pattern.can_spell(best.table) and agrees_in_nfc(best.table, known)
  }

  // No example in the group shares a longer ending than the model does.
  claim if result is some(best) {
    shares_ending(tables[best.model], known, best.shared_ending)
      and group.members.any(member => member.example == best.model)
      and every member in group.members {
        not shares_ending(tables[member.example], known, best.shared_ending + 1)
      }
  }

  is_tangled = match tangles {
    :no_patterns => false
    :patterns_with_marks => known.any(form => group.adds_marks[form.slot])
    :all_patterns => true
  }

  loose = if is_tangled { loose_fit(group.pattern, known) } else { none }
  exact = fit(group.pattern, known)
  if loose is none and exact is none { return none }
  model = group.members.max_by(member => longest_ending(tables[member.example], known))
    else panic("a group has a member")

  aims = aims_for(group.habits, model.stem, ends_in(known, tables[model.example]))
  stem = checked_stem(loose, aims, group.pattern, known) else placed_stem(try exact, aims)
  table = group.pattern.spell(stem)
  prove group.pattern.spells(stem, table)
  Guess { table, model: model.example, shared_ending: longest_ending(tables[model.example], known) }
}

// A loose fit isn't proved, so its stem is only used if it does spell the known forms.
fn checked_stem(loose: LooseFit?, aims: [Aim], pattern: Pattern, known: [KnownForm]) -> Stem? {
  proved require every form in known { form.slot < pattern.templates.size }
  claim if result is some(stem) {
    pattern.takes(stem) and every form in known {
      text_of(pattern.form_of(stem, form.slot)) == text_of(form.letters)
    }
  }

  stem = try (try loose).stem_for(aims)
  if stem.size != pattern.piece_count or stem.any(piece => piece.is_empty()) { return none }
  if whole_of(stem).size < pattern.min_stem_size { return none }
  table = pattern.spell(stem)
  if known.all(form => text_of(table[form.slot]) == text_of(form.letters)) { stem } else { none }
}

// Whether a known form ends in the whole of the table's form for its slot, which isn't empty.
fn ends_in(known: [KnownForm], table: [Letters]) -> Bool {
  proved require every form in known { form.slot < table.size }

  known.any(form => {
    whole = table[form.slot]
    not whole.is_empty() and shared_ending(whole, form.letters) == whole.size
  })
}

pub fn agrees(table: [Letters], known: [KnownForm]) -> Bool {
  proved require every form in known { form.slot < table.size }
  claim result == has_letters(table, known)

  known.all(form => table[form.slot] == form.letters)
}

pub spec fn has_letters(table: [Letters], known: [KnownForm]) -> Bool {
  every form in known { form.slot < table.size and table[form.slot] == form.letters }
}

// Whether the table's forms read the same as the known ones, though their letters may differ.
pub spec fn agrees_in_nfc(table: [Letters], known: [KnownForm]) -> Bool {
  every form in known {
    form.slot < table.size and text_of(table[form.slot]) == text_of(form.letters)
  }
}

// The longest ending that a known form shares with the table's form for the same slot.
pub fn longest_ending(table: [Letters], known: [KnownForm]) -> Size {
  proved require every form in known { form.slot < table.size }
  claim known.size == 0 or shares_ending(table, known, result)
  claim every count: Size {
    if shares_ending(table, known, count) { count <= result }
  }

  claim not shares_ending(table, known, result + 1)

  var longest: Size = 0
  for form in known {
    longest = max(longest, shared_ending(table[form.slot], form.letters))
  }

  longest
}

// Whether a known form has the same last `count` letters as the table's form for its slot.
pub spec fn shares_ending(table: [Letters], known: [KnownForm], count: Int) -> Bool {
  any form in known {
    form.slot < table.size and end_alike(table[form.slot], form.letters, count)
  }
}
