// Why no two groups could be one.
part of grouping

spec fn is_batch(batch: [Size], tables: [Table]) -> Bool {
  (every example in batch { example < tables.size }) and every j in 0..batch.size {
    every i in 0..j { batch[i] < batch[j] }
  }
}

spec fn come_from(members: [Member], batch: [Size]) -> Bool {
  every member in members { batch.has(member.example) }
}

spec fn has_all_it_spells(rival: Suggestion, batch: [Size], tables: [Table]) -> Bool {
  are_spelled(rival.members, rival.pattern, tables)
    and come_from(rival.members, batch)
    and every example in batch {
      example < tables.size
        and if rival.pattern.can_spell(tables[example]) { lists(rival.members, example) }
    }
}

// A rival has every word that it spells and that no group has. None of the groups could take any of
// its words, and it couldn't take all of theirs.
spec fn is_rival(rival: Suggestion, groups: [Group], batch: [Size], tables: [Table]) -> Bool {
  rival.members.size > 0
    and are_spelled(rival.members, rival.pattern, tables)
    and come_from(rival.members, batch)
    and (every example in batch {
      example < tables.size
        and if rival.pattern.can_spell(tables[example]) {
          lists(rival.members, example) or is_placed(groups, example)
        }
    })
    and every group in groups {
      has_misfit(group.members, rival.pattern, tables)
        and every member in rival.members { not group.pattern.can_spell(tables[member.example]) }
    }
}

spec fn is_rest_of(rest: Suggestion, whole: Suggestion, taken: [Member]) -> Bool {
  rest.pattern == whole.pattern
    and rest.members.size > 0
    and (if are_in_order(whole.members) { are_in_order(rest.members) })
    and (every member in rest.members {
      whole.members.has(member) and not lists(taken, member.example)
    })
    and every member in whole.members {
      lists(taken, member.example) or lists(rest.members, member.example)
    }
}

proof fn adds_one(
  before: Suggestion,
  after: Suggestion,
  batch: [Size],
  done: Int,
  tables: [Table],
) {
  require is_batch(batch, tables) and 0 <= done < batch.size
  require has_all_it_spells(before, batch[..done], tables) and after.pattern == before.pattern
  require if after.members.last() is some(last) and after.members.size > before.members.size {
    after.members == before.members + [last]
      and last.example == batch[done]
      and after.pattern.spells(last.stem, tables[batch[done]])
  } else {
    after.members == before.members and not after.pattern.can_spell(tables[batch[done]])
  }

  claim has_all_it_spells(after, batch[..done + 1], tables)
}

// A group's words are all spelled by its pattern, so a rival has none of them.
proof fn is_unplaced(rival: Suggestion, groups: [Group], batch: [Size], tables: [Table]) {
  require is_rival(rival, groups, batch, tables)
  require every group in groups { are_spelled(group.members, group.pattern, tables) }
  claim every member in rival.members { not is_placed(groups, member.example) }
}

proof fn rival_is_apart(
  best: Suggestion,
  group: Group,
  groups: [Group],
  earlier: Group,
  batch: [Size],
  tables: [Table],
) {
  require is_rival(best, groups, batch, tables) and groups.has(earlier)
  require group.pattern == best.pattern and group.members == best.members
  require every each in groups { are_spelled(each.members, each.pattern, tables) }
  claim are_apart(earlier, group, tables) and are_apart(group, earlier, tables)

  prove not earlier.pattern.can_spell(tables[group.members[0].example])
}

proof fn stays_a_rival(
  rest: Suggestion,
  whole: Suggestion,
  best: Suggestion,
  group: Group,
  groups: [Group],
  batch: [Size],
  tables: [Table],
) {
  require is_rival(whole, groups, batch, tables) and is_rival(best, groups, batch, tables)
  require whole.members.size <= best.members.size and is_rest_of(rest, whole, best.members)
  require group.pattern == best.pattern and group.members == best.members
  require every each in groups { are_spelled(each.members, each.pattern, tables) }
  claim is_rival(rest, groups + [group], batch, tables)

  is_unplaced(whole, groups, batch, tables)

  // If it spelled all of the best's words, it would have had more, since it has one of its own.
  if not has_misfit(best.members, whole.pattern, tables) {
    prove every member in best.members { lists(whole.members, member.example) }
    has_more(whole.members, best.members, rest.members[0])
  }
}

proof fn has_more(whole: [Member], some_of: [Member], extra: Member) {
  require are_in_order(some_of) and every member in some_of { lists(whole, member.example) }
  require whole.has(extra) and not lists(some_of, extra.example)
  claim whole.size > some_of.size

  pigeonhole(some_of, member => member.example, whole.map(member => member.example))
}

spec fn weight(form: [Char]) -> Int { form.sum(letter => Int(letter)) }

// How much heavier a form is than the table's first.
spec fn excess(table: [Letters], slot: Int) -> Int {
  require 0 <= slot < table.size

  first = table.find_where(form => form.size > 0) else return 0
  weight(table[slot]) - weight(table[first])
}

spec fn is_signature(key: [i128?], table: [Letters]) -> Bool {
  key.size == table.size and every slot, form in table {
    if key[slot] is some(n) { form.size > 0 and n == excess(table, slot) } else { form.size == 0 }
  }
}

proof fn alike_means_equal(a_key: [i128?], a: [Letters], b_key: [i128?], b: [Letters]) {
  require is_signature(a_key, a) and is_signature(b_key, b)
  claim if are_alike(a, b) { a_key == b_key }
}

// Whether two tables have the same signature.
spec fn are_alike(a: [Letters], b: [Letters]) -> Bool {
  a.size == b.size and every slot in 0..a.size {
    (a[slot].size == 0) == (b[slot].size == 0)
      and (a[slot].size == 0 or excess(a, slot) == excess(b, slot))
  }
}

spec fn total_weight(parts: [Letters], count: Int) -> Int {
  require 0 <= count <= parts.size

  if count == 0 { 0 } else { total_weight(parts, count - 1) + weight(parts[count - 1]) }
}

proof fn weights_add_up(affixes: [Letters], stem: [Letters], count: Int) {
  require 0 <= count <= stem.size and count < affixes.size
  claim weight(joined(affixes, stem, count))
    == total_weight(affixes, count + 1) + total_weight(stem, count)

  if count > 0 { weights_add_up(affixes, stem, count - 1) }
}

proof fn weighs_as_its_parts(pattern: Pattern, stem: [Letters], table: [Letters]) {
  require pattern.spells(stem, table)
  claim every slot, form in table {
    if pattern.templates[slot] is some(template) {
      form.size > 0
        and weight(form)
          == total_weight(all_filled(template.affixes, stem), stem.size + 1)
            + total_weight(stem, stem.size)
    } else {
      form.size == 0
    }
  } by {
    if pattern.templates[slot] is some(template) {
      weights_add_up(all_filled(template.affixes, stem), stem, stem.size)
    }
  }
}

proof fn stems_cancel_out(
  pattern: Pattern,
  a: [Letters],
  a_stem: [Letters],
  b: [Letters],
  b_stem: [Letters],
) {
  require pattern.spells(a_stem, a) and pattern.spells(b_stem, b) and pattern.is_plain()
  claim are_alike(a, b) and are_alike(b, a)

  weighs_as_its_parts(pattern, a_stem, a)
  weighs_as_its_parts(pattern, b_stem, b)
  prove every each in pattern.templates {
    if each is some(template) {
      all_filled(template.affixes, a_stem) == all_filled(template.affixes, b_stem)
    }
  } by {
    if each is some(template) { plain_fills_alike(template, a_stem, b_stem) }
  }

  prove a.find_where(form => form.size > 0) == b.find_where(form => form.size > 0)
}

proof fn unlike_groups_are_apart(a: Group, b: Group, tables: [Table]) {
  require are_spelled(a.members, a.pattern, tables) and are_spelled(b.members, b.pattern, tables)
  require a.pattern.is_plain() and b.pattern.is_plain()
  require every one in a.members {
    every other in b.members { not are_alike(tables[one.example], tables[other.example]) }
  }

  claim are_apart(a, b, tables) and are_apart(b, a, tables)

  spec one = a.members[0]
  spec other = b.members[0]
  prove every stem: Stem {
    if a.pattern.spells(stem, tables[other.example]) { false }
  } by {
    stems_cancel_out(a.pattern, tables[one.example], one.stem, tables[other.example], stem)
  }

  // And the same the other way around.
  prove every stem: Stem {
    if b.pattern.spells(stem, tables[one.example]) { false }
  } by {
    // Two tables of one pattern differ only by their stems.
    stems_cancel_out(b.pattern, tables[one.example], stem, tables[other.example], other.stem)
  }
}
