// Why the groups are still apart, and still have every word, when some of them are merged.
part of merging

spec fn are_forms_of(forms: [List<KnownForm>], tables: [Table]) -> Bool {
  forms.size == tables.size and every at, table in tables {
    forms[at].size == table.size and every slot, form in table {
      forms[at][slot].slot == slot and forms[at][slot].letters == form
    }
  }
}

spec fn is_respelled(
  found: List<Member>?,
  group: Group,
  pattern: Pattern,
  tables: [Table],
) -> Bool {
  members = found else return has_misfit(group.members, pattern, tables)
  are_spelled(members, pattern, tables)
    and members.size == group.members.size
    and every at, member in members { member.example == group.members[at].example }
}

spec fn are_respelled(
  found: [List<Member>?],
  groups: [Group],
  pattern: Pattern,
  tables: [Table],
) -> Bool {
  found.size == groups.size
    and every at, group in groups { is_respelled(found[at], group, pattern, tables) }
}

// Whether these are the groups that weren't respelled, of the first `count`.
spec fn are_left(apart: [Group], groups: [Group], found: [List<Member>?], count: Int) -> Bool {
  require 0 <= count <= found.size == groups.size

  (every group in apart {
    any at in 0..count { found[at] is none and groups[at] == group }
  }) and every at in 0..count { found[at] is not none or apart.has(groups[at]) }
}

// Whether these are the words of the others.
spec fn are_taken(members: [Member], found: [List<Member>?], count: Int) -> Bool {
  require 0 <= count <= found.size

  (every member in members {
    any at in 0..count { found[at] is some(words) and words.has(member) }
  })
    and every at in 0..count {
      if found[at] is some(words) {
        every member in words { members.has(member) }
      }
    }
}

spec fn have_no_repeats(members: [Member]) -> Bool {
  every i, a in members {
    every j, b in members { i == j or a.example != b.example }
  }
}

proof fn takes_one(
  before: [Member],
  after: [Member],
  groups: [Group],
  found: [List<Member>?],
  at: Int,
  pattern: Pattern,
  tables: [Table],
) {
  require are_respelled(found, groups, pattern, tables)
    and are_all_apart(groups, tables)
    and 0 <= at < found.size
  require are_taken(before, found, at) and have_no_repeats(before)
  require found[at] is some(words) and after == before + words
  claim are_taken(after, found, at + 1) and have_no_repeats(after)

  if found[at] is some(words) {
    prove every earlier in 0..at {
      if found[earlier] is some(others) {
        every a in others {
          every b in words { a.example != b.example }
        }
      }
    }
  }
}

proof fn are_merged(
  members: [Member],
  groups: [Group],
  found: [List<Member>?],
  pattern: Pattern,
  tables: [Table],
) {
  require are_words(tables) and are_respelled(found, groups, pattern, tables)
  require are_taken(members, found, found.size) and are_in_order(members)
  require any each in found { each is not none }
  claim members.size > 0 and are_spelled(members, pattern, tables)
  claim every member in members { is_short_stem(pattern, member.stem) } by {
    // Stating this keeps the proof quick.
    prove member.example < tables.size and pattern.spells(member.stem, tables[member.example])
    prove is_word(tables[member.example])

    // A stem that spells a word is no longer than that word.
    stem_is_short(pattern, member.stem, tables[member.example])
  }
}

proof fn stays_a_grouping(
  apart: [Group],
  merged: Group,
  groups: [Group],
  found: [List<Member>?],
  tables: [Table],
) {
  require is_grouping(groups, tables) and are_respelled(found, groups, merged.pattern, tables)
  require are_left(apart, groups, found, found.size) and are_all_apart(apart, tables)
  require are_taken(merged.members, found, found.size)
    and are_spelled(merged.members, merged.pattern, tables)
  claim is_grouping(apart + [merged], tables)
  claim every part in groups {
    any group in apart + [merged] { includes(group.members, part.members) }
  }

  prove every at, part in groups {
    if found[at] is not none { includes(merged.members, part.members) }
  } by {
    if found[at] is some(words) {
      prove every k, member in part.members {
        merged.members.has(words[k]) and words[k].example == member.example
      }
    }
  }

  prove every at, part in groups {
    if found[at] is none {
      are_apart(part, merged, tables) and are_apart(merged, part, tables)
    }
  } by {
    is_apart_from_merged(merged, groups, found, at, tables)
  }
}

// The merged group has a whole group's words, which the other's pattern didn't spell.
proof fn is_apart_from_merged(
  merged: Group,
  groups: [Group],
  found: [List<Member>?],
  at: Int,
  tables: [Table],
) {
  require are_all_apart(groups, tables) and are_respelled(found, groups, merged.pattern, tables)
  require are_taken(merged.members, found, found.size)
    and 0 <= at < found.size
    and found[at] is none
  require every k, part in groups {
    if found[k] is not none { includes(merged.members, part.members) }
  }

  claim are_apart(groups[at], merged, tables) and are_apart(merged, groups[at], tables)

  prove every k, each in found {
    if each is some(words) {
      has_misfit(merged.members, groups[at].pattern, tables) and every a in groups[at].members {
        every b in words { a.example != b.example }
      }
    }
  } by {
    prove are_apart(groups[k], groups[at], tables)
  }
}
