// Merges the groups that behave alike once some of their added letters are read as copies.

part proofs/merging

import ../fit { KnownForm, all_forms, fit, gives }
import ../groups { Group, are_all_apart, are_apart, is_placed }
import ../members {
  Member, are_in_order, are_spelled, has_misfit, is_short_stem, lists, stem_is_short,
}
import ../pattern { Pattern, Table, are_words, is_word }
import ../stem { Stem, size_of }
import ./merger_search { best_patterns }

// Groups stay in the order of their first words.
pub fn merge_groups(take groups: List<Group>, tables: [Table]) -> List<Group> {
  proved require are_words(tables) and is_grouping(groups, tables)
  claim is_grouping(result, tables)
  claim only_merges(old groups, result)

  count = groups.size
  patterns = best_patterns(groups, tables)
  if patterns.is_empty() { return groups }
  forms = tables.map(table => all_forms(table))
  for pattern in patterns {
    invariant is_grouping(groups, tables) and only_merges(old groups, groups)

    groups = merge_by(pattern, groups, forms, tables)
  }

  if groups.size < count { groups.sort_by(group => group.members[0].example) }
  groups
}

// Makes one group of those whose words the pattern spells, if there are several. It relies on
// nothing that the search found.
fn merge_by(
  pattern: Pattern,
  take groups: List<Group>,
  forms: [List<KnownForm>],
  tables: [Table],
) -> List<Group> {
  proved require are_words(tables) and is_grouping(groups, tables) and are_forms_of(forms, tables)
  claim is_grouping(result, tables) and only_merges(old groups, result)

  found = groups.map(group => respelled(group, pattern, forms, tables))
  if found.count(each => each is not none) < 2 { return groups }
  spec before = groups
  prove are_respelled(found, before, pattern, tables)
  var apart = List<Group>(), members = List<Member>()
  for at, group in take groups {
    invariant apart.size + found[..at].count(each => each is not none) == at
    invariant are_left(apart, before, found, at) and are_all_apart(apart, tables)
    invariant are_taken(members, found, at) and have_no_repeats(members)

    spec members_before = members
    if found[at] is some(words) {
      members.extend(words)
      proof takes_one(members_before, members, before, found, at, pattern, tables)
    } else {
      apart.push(group)
    }
  }

  members.sort_by(member => member.example)
  prove are_in_order(members)
  prove are_taken(members, found, found.size)
  proof are_merged(members, before, found, pattern, tables)
  merged = Group.new(pattern, members, tables)
  proof stays_a_grouping(apart, merged, before, found, tables)
  apart + [merged]
}

// Returns the group's words with the pattern's stems, or none if it doesn't spell them all.
fn respelled(
  group: Group,
  pattern: Pattern,
  forms: [List<KnownForm>],
  tables: [Table],
) -> List<Member>? {
  proved require are_words(tables) and are_spelled(group.members, group.pattern, tables)
  proved require are_forms_of(forms, tables)
  claim is_respelled(result, group, pattern, tables)

  if pattern.templates.size != group.pattern.templates.size { return none }
  var members = List<Member>()
  for at, member in group.members {
    invariant members.size == at and every done, each in members {
      each.example == group.members[done].example
        and pattern.spells(each.stem, tables[each.example])
    }

    prove member.example < tables.size and is_word(tables[member.example])
    prove every stem: Stem {
      gives(pattern, stem, forms[member.example]) == pattern.spells(stem, tables[member.example])
    }

    found = try fit(pattern, forms[member.example])
    cuts = List.filled_by(pattern.piece_count, piece => {
      if member.stem.size == pattern.piece_count { Int(size_of(member.stem[..piece])) } else { 0 }
    })

    members.push(Member { example: member.example, stem: found.stem_near(cuts) })
  }

  members
}

// Each word is in one group, whose pattern spells it, and no two groups could be one.
pub spec fn is_grouping(groups: [Group], tables: [Table]) -> Bool {
  (every group in groups { are_spelled(group.members, group.pattern, tables) })
    and (every example in 0..tables.size { is_placed(groups, example) })
    and are_all_apart(groups, tables)
}

// Words that shared a pattern still do, and if there are as many groups, they're the very same.
pub spec fn only_merges(before: [Group], after: [Group]) -> Bool {
  (after.size < before.size or after == before) and every part in before {
    any group in after { includes(group.members, part.members) }
  }
}

spec fn includes(members: [Member], some_of: [Member]) -> Bool {
  every member in some_of { lists(members, member.example) }
}
