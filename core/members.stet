// An example as a member of a pattern, and the terms in which claims speak of members.

import ./letters { Letters }
import ./pattern { Pattern, Separation, Table, is_within_spelling, is_word }
import ./stem { Stem, total_size }

// `example` is the word's position among the tables.
pub data Member { example: Size, stem: Stem }

pub spec fn is_short_stem(pattern: Pattern, stem: [Letters]) -> Bool {
  stem.size == pattern.piece_count and total_size(stem) <= 1 << 48
}

pub spec fn lists(members: [Member], example: Int) -> Bool {
  any member in members { member.example == example }
}

pub proof fn stem_is_short(pattern: Pattern, stem: [Letters], table: Table) {
  require pattern.spells(stem, table) and is_word(table)
  claim is_short_stem(pattern, stem)

  // The stem is no longer than a form that has it.
  if table.find_where(form => form.size > 0) is some(slot)
      and pattern.templates[slot] is some(template) {
    is_within_spelling(template, stem)
  }
}

// No table is listed twice.
pub spec fn are_in_order(members: [Member]) -> Bool {
  every j in 0..members.size {
    every i in 0..j { members[i].example < members[j].example }
  }
}

pub spec fn are_spelled(members: [Member], pattern: Pattern, tables: [Table]) -> Bool {
  are_in_order(members) and every member in members {
    member.example < tables.size and pattern.spells(member.stem, tables[member.example])
  }
}

// Whether one of the words doesn't change as the pattern does.
pub spec fn has_misfit(members: [Member], pattern: Pattern, tables: [Table]) -> Bool {
  any member in members {
    member.example < tables.size and not pattern.can_spell(tables[member.example])
  }
}

pub spec fn are_examples_of(pattern: Pattern, members: [Member], tables: [Table]) -> Bool {
  every member in members { is_example_of(pattern, member, tables) }
}

pub spec fn is_example_of(pattern: Pattern, member: Member, tables: [Table]) -> Bool {
  member.example < tables.size
    and is_word(tables[member.example])
    and pattern.spells(member.stem, tables[member.example])
    and is_short_stem(pattern, member.stem)
}

// A plain pattern that spells one of the batch's tables, with a stem to cut the others like.
pub spec fn is_suggestible(model: Separation, batch: [Size], tables: [Table]) -> Bool {
  is_short_stem(model.pattern, model.stem) and model.pattern.is_plain() and any example in batch {
    example < tables.size and model.pattern.can_spell(tables[example])
  }
}
