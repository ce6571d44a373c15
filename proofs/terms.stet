// The terms in which the claims of `Model` and its calls are written.
part of analogy

// Whether a table has each of the known forms in its slot, byte for byte.
pub spec fn Model.has_forms(self, forms: [Text], pairs: [(Text, Text)]) -> Bool {
  forms.size == @slots.size and every pair in pairs {
    any slot, name in @slots { name == pair.0 and forms[slot] == pair.1 }
  }
}

// Whether a proposal is what it says it is. An example's forms are the very text that was given.
spec fn Model.is_sound(self, proposal: Proposal, known: [KnownForm]) -> Bool {
  proposal.forms.size == @slots.size
    and @has_true_evidence(proposal, known)
    and is_made_by(proposal.forms, @group_for(proposal), known)
    and if proposal.is_example {
      is_retyped(proposal.forms, @examples[proposal.model_index], known)
    }
}

spec fn Model.leaves_none_out(self, proposals: [Proposal], known: [KnownForm]) -> Bool {
  every group in @groups {
    if fits(group, known) {
      any proposal in proposals { @stands_for(proposal, group, known) }
    }
  }
}

// Whether each example that has the known forms is proposed just as it was given.
spec fn Model.reproduces_examples(self, proposals: [Proposal], pairs: [(Text, Text)]) -> Bool {
  every example in @examples {
    if @has_forms(example, pairs) {
      any proposal in proposals { proposal.forms == example and proposal.is_example }
    }
  }
}

// Whether each of the small spelling's tables is proposed, with capitals.
spec fn Query.has_with_capitals(self, proposals: [Proposal], small: [Proposal]) -> Bool {
  every each in small {
    any proposal in proposals { @shows_capitals(proposal.forms, each.forms) }
  }
}

// Whether each form that isn't known reads as the small one does with a capital.
spec fn Query.shows_capitals(self, forms: [Text], small: [Text]) -> Bool {
  forms.size == small.size == @model.slots.size and every slot, name in @model.slots {
    (any pair in @pairs { pair.0 == name })
      or unicode.nfc(forms[slot]) == unicode.nfc(capitalized_as(small[slot], @typed_capitals()))
  }
}

// The group of a proposal's model word.
spec fn Model.group_for(self, proposal: Proposal) -> Group {
  require proposal.model_index < @examples.size

  @groups[@group_of[proposal.model_index]]
}

spec fn Model.has_true_evidence(self, proposal: Proposal, known: [KnownForm]) -> Bool {
  proposal.model_index < @examples.size
    and is_headword(proposal.model_word, @examples[proposal.model_index])
    and proposal.is_example == has_letters(@tables[proposal.model_index], known)
    and proposal.example_count == @group_for(proposal).members.size
    and shares_ending(@tables[proposal.model_index], known, proposal.shared_ending)
    and not @has_ending(@group_for(proposal), known, proposal.shared_ending + 1)
}

// Whether one of the group's examples shares this many final letters with a known form.
spec fn Model.has_ending(self, group: Group, known: [KnownForm], count: Int) -> Bool {
  any member in group.members {
    member.example < @tables.size and shares_ending(@tables[member.example], known, count)
  }
}

spec fn fits(group: Group, known: [KnownForm]) -> Bool {
  any stem: Stem { gives(group.pattern, stem, known) }
}

// Whether the group's pattern makes all of these forms, and the known ones, from one stem.
spec fn is_made_by(forms: [Text], group: Group, known: [KnownForm]) -> Bool {
  any table: Table {
    group.pattern.can_spell(table) and agrees_in_nfc(table, known) and reads_as(forms, table)
  }
}

// Whether the proposal is a table of the group's, with evidence at least as good as the group's.
spec fn Model.stands_for(self, proposal: Proposal, group: Group, known: [KnownForm]) -> Bool {
  is_made_by(proposal.forms, group, known)
    and not @has_ending(group, known, proposal.shared_ending + 1)
    and (proposal.is_example
      or proposal.example_count >= group.members.size
      or not @has_ending(group, known, proposal.shared_ending))
}

spec fn examples_come_first(proposals: [Proposal]) -> Bool {
  every j in 0..proposals.size {
    every i in 0..j { proposals[i].is_example or not proposals[j].is_example }
  }
}

// Whether the forms are the table's, however their accents are encoded.
spec fn reads_as(forms: [Text], table: [Letters]) -> Bool {
  forms.size == table.size and every slot, form in forms {
    form == text_of(table[slot]) or text_of(letters_of(form)) == text_of(table[slot])
  }
}

// Whether the tables are the same, but for how the known forms are encoded.
spec fn is_retyped(typed: [Text], forms: [Text], known: [KnownForm]) -> Bool {
  typed.size == forms.size and every slot, text in typed {
    text == forms[slot]
      or any form in known { form.slot == slot and form.letters == letters_of(text) }
  }
}

spec fn is_headword(word: Text, forms: [Text]) -> Bool {
  word.size > 0 and any slot, form in forms {
    form == word and every earlier in forms[..slot] { earlier.size == 0 }
  }
}

spec fn Model.shows(self, pattern: Pattern, group: Group) -> Bool {
  pattern.indexes.size == group.members.size
    and pattern.words.size == group.members.size
    and every at, member in group.members {
      pattern.indexes[at] == member.example
        and member.example < @examples.size
        and is_headword(pattern.words[at], @examples[member.example])
    }
}

spec fn spells(table: [Letters], forms: [Text]) -> Bool {
  table.size == forms.size and every slot, form in forms { table[slot] == letters_of(form) }
}

// Whether each known form names a slot, and no slot has two different ones.
pub spec fn Model.is_consistent(self, pairs: [(Text, Text)]) -> Bool {
  every a in pairs {
    @slots.has(a.0) and every b in pairs { a.0 != b.0 or a.1 == b.1 }
  }
}

// Whether the known forms have the fault that the error names.
spec fn Model.is_at_fault(self, pairs: [(Text, Text)], error: InflectError) -> Bool {
  match error {
    :no_known_form => every pair in pairs { pair.1.is_empty() }
    :unknown_slot(name) => not @slots.has(name) and any pair in pairs { pair.0 == name }
    :conflicting_forms(name) => any a in pairs {
      any b in pairs { a.0 == name and b.0 == name and a.1 != b.1 }
    }
  }
}

spec fn are_distinct(names: [Text]) -> Bool {
  every j in 0..names.size {
    every i in 0..j { names[i] != names[j] }
  }
}
