// Merges the words that behave alike.
//
// A table can often be separated in several ways. Sulat and sumulat differ by "um" after "s", or by
// "mu" after "su", and only other words can show which. So each table suggests a pattern of its
// own, and after those come the patterns of its other stems that are as good. Then the suggestion
// that spells the most tables takes them, and so on with the tables that are left.

part proofs/grouping

import ./fit { all_forms, fit, gives }
import ./groups { Group, are_all_apart, are_apart, is_placed }
import ./letters { Letters }
import ./members {
  Member, are_in_order, are_spelled, has_misfit, is_short_stem, is_suggestible, lists,
  stem_is_short,
}
import ./pattern {
  Pattern, Separation, Table, all_filled, are_words, is_word, joined, plain_fills_alike, separate,
}
import ./stem { Stem, cuts_like }
import ./tied_stems/shared_patterns { shared_patterns }

// A pattern, with the tables that it spells and that no other has taken.
type Suggestion { pattern: Pattern, members: List<Member> }
  claim @pattern.is_plain()

// Puts each table in one group. Groups and members are in the order of the tables.
pub fn group_tables(tables: [Table]) -> List<Group> {
  proved require are_words(tables)
  claim every group in result { are_spelled(group.members, group.pattern, tables) }
  claim every example in 0..tables.size { is_placed(result, example) }
  claim are_all_apart(result, tables)
  claim every group in result { group.pattern.is_plain() }

  batches = batches_of(tables)
  var groups = List<Group>()
  for at, batch in batches {
    invariant every group in groups { are_spelled(group.members, group.pattern, tables) }
    invariant every group in groups {
      any done in 0..at { come_from(group.members, batches[done]) }
    }

    invariant every done in 0..at {
      every example in batches[done] { is_placed(groups, example) }
    }

    invariant are_all_apart(groups, tables)

    found = group_batch(tables, batch)
    prove every earlier in groups {
      every later in found { are_apart(earlier, later, tables) }
    } by {
      prove every a in earlier.members {
        every b in later.members { not are_alike(tables[a.example], tables[b.example]) }
      }

      unlike_groups_are_apart(earlier, later, tables)
    }

    groups.append(found)
  }

  groups.sort_by(group => group.members[0].example)
  groups
}

// A tie goes to the earlier suggestion. The rivals are counted again after each choice, or a word
// could stay with a pattern whose other words had all left it.
fn group_batch(tables: [Table], batch: [Size]) -> List<Group> {
  proved require are_words(tables) and is_batch(batch, tables)
  claim every group in result {
    are_spelled(group.members, group.pattern, tables) and come_from(group.members, batch)
  }

  claim every example in batch { is_placed(result, example) }
  claim are_all_apart(result, tables)
  claim every group in result { group.pattern.is_plain() }

  var rivals = suggest_patterns(tables, batch), groups = List<Group>()
  while rivals.find_max_by(rival => rival.members.size) is some(best) {
    invariant every rival in rivals { is_rival(rival, groups, batch, tables) }
    invariant every example in batch {
      is_placed(groups, example) or any rival in rivals { lists(rival.members, example) }
    }

    decreases rivals.size

    spec before = rivals
    Suggestion { pattern, members } = rivals.remove(best)
    prove every member in members { is_short_stem(pattern, member.stem) } by {
      stem_is_short(pattern, member.stem, tables[member.example])
    }

    group = Group.new(pattern, members, tables)
    prove every earlier in groups { are_apart(earlier, group, tables) } by {
      rival_is_apart(before[best], group, groups, earlier, batch, tables)
    }

    spec others = rivals
    rivals = without_members(rivals, group.members)
    prove every rival in rivals {
      every whole in others {
        if is_rest_of(rival, whole, group.members) {
          is_rival(rival, groups + [group], batch, tables)
        }
      }
    } by {
      stays_a_rival(rival, whole, before[best], group, groups, batch, tables)
    }

    groups.push(group)
  }

  groups
}

fn suggest_patterns(tables: [Table], batch: [Size]) -> List<Suggestion> {
  proved require are_words(tables) and is_batch(batch, tables)
  claim every rival in result {
    rival.members.size > 0 and has_all_it_spells(rival, batch, tables)
  }

  claim every example in batch {
    any rival in result { lists(rival.members, example) }
  }

  alone = separate_alone(tables, batch)
  own = with_members(alone.patterns, tables, batch)
  if own.any(rival => rival.members.size == batch.size) { return own }

  spelled = own.map(rival => rival.members.map(member => member.example))
  own + with_members(shared_patterns(tables, batch, alone.words, spelled), tables, batch)
}

// Gives each pattern the tables that it spells, which are cut as much like its stem as they can be.
fn with_members(separated: [Separation], tables: [Table], batch: [Size]) -> List<Suggestion> {
  proved require are_words(tables) and is_batch(batch, tables)
  proved require every each in separated { is_suggestible(each, batch, tables) }
  claim result.size == separated.size and every at, rival in result {
    rival.pattern == separated[at].pattern and has_all_it_spells(rival, batch, tables)
  }

  var rivals = separated.map(each => Suggestion { pattern: each.pattern, members: [] })
  for done, example in batch {
    invariant every at, rival in rivals {
      rival.pattern == separated[at].pattern and has_all_it_spells(rival, batch[..done], tables)
    }

    forms = all_forms(tables[example])
    for at, model in separated {
      invariant every k in at..rivals.size { has_all_it_spells(rivals[k], batch[..done], tables) }

      spec before = rivals[at]
      if fit(model.pattern, forms) is some(found) {
        stem = found.stem_near(cuts_like(model.stem, found.stem_size))
        prove gives(model.pattern, stem, forms)
        rivals[at].members.push(Member { example, stem })
        proof adds_one(before, rivals[at], batch, done, tables)
      } else {
        prove not model.pattern.can_spell(tables[example])
        proof adds_one(before, before, batch, done, tables)
      }
    }
  }

  rivals
}

// What the tables suggest when each is separated by itself.
data Alone {
  patterns: List<Separation>,  // Each pattern once, with the stem of the first table that has it.
  words: List<Member>,         // Each table that was separated, with its own stem.
}

// Separates the tables in turn, until one's pattern spells them all.
fn separate_alone(tables: [Table], batch: [Size]) -> Alone {
  proved require are_words(tables) and is_batch(batch, tables)
  claim come_from(result.words, batch)
  claim every each in result.patterns { is_suggestible(each, batch, tables) }
  claim every example in batch {
    any each in result.patterns { each.pattern.can_spell(tables[example]) }
  }

  var patterns = List<Separation>(), words = List<Member>()
  for example in batch {
    own = separate(tables[example])
    proof stem_is_short(own.pattern, own.stem, tables[example])
    words.push(Member { example, stem: own.stem })
    if patterns.any(each => each.pattern == own.pattern) { continue }
    patterns.push(own)

    // No later pattern could do better, and searching for a stem is by far the slowest step.
    if spells_all(own.pattern, tables, batch) { break }
  }

  Alone { patterns, words }
}

fn spells_all(pattern: Pattern, tables: [Table], batch: [Size]) -> Bool {
  proved require are_words(tables) and is_batch(batch, tables)
  proved require every table in tables { table.size == pattern.templates.size }
  claim if result {
    every example in batch { pattern.can_spell(tables[example]) }
  }

  for example in batch {
    if fit(pattern, all_forms(tables[example])) is none { return false }
  }

  true
}

// Takes some words away from every rival, and drops the rivals that have none left.
fn without_members(take rivals: List<Suggestion>, members: [Member]) -> List<Suggestion> {
  claim result.size <= (old rivals).size
  claim every rest in result {
    any whole in old rivals { is_rest_of(rest, whole, members) }
  }

  claim every whole in old rivals {
    every member in whole.members {
      lists(members, member.example) or any rest in result { lists(rest.members, member.example) }
    }
  }

  taken = Set.of(members.map(member => member.example))
  var left = List<Suggestion>()
  for at, rival in take rivals {
    invariant every rest in left {
      any whole in old rivals { is_rest_of(rest, whole, members) }
    }

    invariant every whole in (old rivals)[..at] {
      every member in whole.members {
        lists(members, member.example) or any rest in left { lists(rest.members, member.example) }
      }
    }

    var rest = rival
    rest.members.retain(member => not taken.has(member.example))
    if not rest.members.is_empty() { left.push(rest) }
  }

  left
}

// Sorts the tables' positions into batches, so that no pattern spells tables from two of them. That
// saves trying every pattern on every table.
fn batches_of(tables: [Table]) -> List<List<Size>> {
  proved require are_words(tables)
  claim every batch in result { is_batch(batch, tables) }
  claim every example in 0..tables.size {
    any batch in result { batch.has(example) }
  }

  claim every j in 0..result.size {
    every i in 0..j {
      every a in result[i] {
        every b in result[j] { not are_alike(tables[a], tables[b]) }
      }
    }
  }

  positions = List.filled_by(tables.size, at => Size(at))
  by_signature = positions.group_by(at => signature(tables[at]))
  prove every key, batch in by_signature {
    every at in batch { at < tables.size and is_signature(key, tables[at]) }
  }

  prove every _, batch in by_signature { is_batch(batch, tables) }
  prove every at in positions {
    any _, batch in by_signature { batch.has(at) }
  }

  prove every example in 0..tables.size { positions[example] == example }
  spec entries = by_signature.entry_list()
  prove every j in 0..entries.size {
    every i in 0..j { entries[i].key != entries[j].key }
  }

  prove every j in 0..entries.size {
    every i in 0..j {
      every a in entries[i].value {
        every b in entries[j].value { not are_alike(tables[a], tables[b]) }
      }
    }
  } by {
    alike_means_equal(entries[i].key, tables[a], entries[j].key, tables[b])
  }

  by_signature.values()
}

// For each form that a word has, the sum of its code points less that of the word's first form. The
// stem cancels out, so tables can only share a pattern if their signatures are equal.
fn signature(table: [Letters]) -> List<i128?> {
  proved require is_word(table)
  claim is_signature(result, table)

  first = table.find_where(form => not form.is_empty()) else panic("a table has a form")
  base = code_sum(table[first])
  table.map(form => if form.is_empty() { none } else { some(code_sum(form) - base) })
}

fn code_sum(form: [Char]) -> i128 {
  claim result == weight(form) and 0 <= result <= form.size << 21

  form.sum(letter => i128(Int(letter)))
}
