// Merges the groups that behave alike once some of their added letters are read as copies.

import ./fit { KnownForm, fit, gives }
import ./grouping { Group, Member, all_forms, are_all_apart, are_spelled, are_words, is_placed }
import ./mergers { Merger, find_mergers }
import ./pattern { Pattern, Table }
import ./stem { size_of }

// Groups stay in the order of their first words.
pub fn merge_groups(take groups: List<Group>, tables: [Table]) -> List<Group> {
  patterns = best_patterns(find_mergers(groups, tables), groups)
  if patterns.is_empty() { return groups }
  forms = tables.map(table => all_forms(table))
  for pattern in patterns { groups = merge_by(pattern, groups, forms) }
  groups.sort_by(group => group.members[0].example)
  groups
}

// The merger with the most words is made first, and the others lose its groups. A tie goes to the
// earlier groups, and then to the cheaper pattern.
fn best_patterns(take mergers: List<Merger>, groups: [Group]) -> List<Pattern> {
  var patterns = List<Pattern>()
  while mergers.find_min_by(each => (-word_count(each, groups), each.groups[..], each.cost[..]))
      is some(at) {
    decreases mergers.size

    best = mergers.remove(at)
    taken = Set.of(best.groups)
    for edit merger in mergers {
      merger.groups.retain(group => not taken.has(group))
      merger.owners.retain(group => not taken.has(group))
    }

    mergers.retain(merger => merger.groups.size > 1 and not merger.owners.is_empty())
    patterns.push(best.pattern)
  }

  patterns
}

fn word_count(merger: Merger, groups: [Group]) -> i128 {
  merger.groups.sum(at => i128(groups[at].members.size))
}

// Makes one group of those whose words the pattern spells, if there are several.
fn merge_by(pattern: Pattern, take groups: List<Group>, forms: [List<KnownForm>]) -> List<Group> {
  var apart = List<Group>(), taken = List<Group>(), members = List<Member>()
  for group in take groups {
    if respelled(group, pattern, forms) is some(words) {
      members.append(words)
      taken.push(group)
    } else {
      apart.push(group)
    }
  }

  if taken.size < 2 { return apart + taken }
  members.sort_by(member => member.example)
  apart + [Group.new(pattern, members)]
}

// Returns the group's words with the pattern's stems, or none if it doesn't spell them all.
fn respelled(group: Group, pattern: Pattern, forms: [List<KnownForm>]) -> List<Member>? {
  var members = List<Member>()
  for member in group.members {
    found = try fit(pattern, forms[member.example])
    cuts = List.filled_by(pattern.piece_count, piece => {
      if member.stem.size == pattern.piece_count { Int(size_of(member.stem[..piece])) } else { 0 }
    })

    members.push(Member { example: member.example, stem: found.stem_near(cuts) })
  }

  members
}
