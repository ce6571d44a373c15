// Merges the words that behave alike.
import ./pattern { Pattern, Table, separate }
import ./stem { Stem }

// `example` is the word's position among the tables.
pub data Member { example: Size, stem: Stem }
pub data Group { pattern: Pattern, members: List<Member> }

// Puts each table in one group. Groups and members are in the order of the tables.
pub fn group_tables(tables: [Table]) -> List<Group> {
  var members_by_pattern = Map<Pattern, List<Member>>()
  for example, table in tables {
    (pattern, stem) = separate(table)
    if pattern.spell(stem) != table { panic("a pattern spells the table that it came from") }
    members_by_pattern.get_or_insert(pattern, []).push(Member { example, stem })
  }

  members_by_pattern.map((pattern, members) => Group { pattern, members })
}
