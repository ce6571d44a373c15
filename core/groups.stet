// A group is a pattern with the examples that follow it. grouping.stet finds the groups, and
// copying/ merges them.

import ./habits { Habit, habits_of }
import ./marks { is_mark }
import ./members { Member, are_examples_of, has_misfit, is_short_stem, lists }
import ./pattern { Pattern, Table, Template }

pub type Group {
  pub readonly pattern: Pattern,
  pub readonly members: List<Member>,
  pub readonly habits: List<Habit>,     // One for each piece.
  pub readonly adds_marks: List<Bool>,  // One for each slot.
}
  claim @members.size > 0 and @habits.size == @pattern.piece_count
  claim @adds_marks.size == @pattern.templates.size
  claim every member in @members { is_short_stem(@pattern, member.stem) }

pub fn Group.new(take pattern: Pattern, take members: List<Member>, tables: [Table]) -> Group {
  proved require members.size > 0 and are_examples_of(pattern, members, tables)
  claim result.pattern == old pattern and result.members == old members

  habits = habits_of(pattern, members, tables)
  adds_marks = pattern.templates.map(each => each is some(form) and may_add_mark(form))
  Group { pattern, members, habits, adds_marks }
}

// A letter that's copied may be a mark.
fn may_add_mark(template: Template) -> Bool {
  template.has_copies
    or template.affixes.any(
      affix => affix.any(added => added is :letter(letter) and is_mark(letter))
    )
}

pub spec fn is_placed(groups: [Group], example: Int) -> Bool {
  any group in groups { lists(group.members, example) }
}

// The groups have no word in common, and neither's pattern would do for both.
pub spec fn are_apart(a: Group, b: Group, tables: [Table]) -> Bool {
  (every one in a.members {
    every other in b.members { one.example != other.example }
  })
    and has_misfit(a.members, b.pattern, tables)
    and has_misfit(b.members, a.pattern, tables)
}

pub spec fn are_all_apart(groups: [Group], tables: [Table]) -> Bool {
  every i, a in groups {
    every j, b in groups { i == j or are_apart(a, b, tables) }
  }
}
