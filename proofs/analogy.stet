// Carries what's known of each candidate through to the proposals that `inflect` returns.
part of analogy

spec fn Model.are_read_from(self, forms: [KnownForm], known: [(Text, Text)]) -> Bool {
  forms.size == known.size and every at, form in forms {
    form.slot < @slots.size
      and @slots[form.slot] == known[at].0
      and form.letters == letters_of(known[at].1)
  }
}

spec fn Model.is_candidate(self, proposal: Proposal, known: [KnownForm]) -> Bool {
  @is_sound(proposal, known)
    and if proposal.is_example { proposal.forms == @examples[proposal.model_index] }
}

// Whether these are the matches among the first `count` examples.
spec fn Model.are_matches(self, matches: [Proposal], known: [KnownForm], count: Int) -> Bool {
  (every each in matches { each.is_example and @is_candidate(each, known) })
    and every at, table in @tables {
      if at < count and has_letters(table, known) {
        any each in matches { each.model_index == at }
      }
    }
}

spec fn Model.is_covered(
  self,
  group: Group,
  matches: [Proposal],
  guesses: [Proposal],
  known: [KnownForm],
) -> Bool {
  not fits(group, known)
    or (any each in matches { @stands_for(each, group, known) })
    or any each in guesses { @stands_for(each, group, known) }
}

spec fn is_text_of(forms: [Text], table: [Letters]) -> Bool {
  forms.size == table.size and every slot, form in forms { form == text_of(table[slot]) }
}

spec fn is_typed_from(typed: Proposal, candidate: Proposal, known: [KnownForm]) -> Bool {
  typed == Proposal { ..candidate, forms: typed.forms }
    and is_retyped(typed.forms, candidate.forms, known)
}

proof fn has_one_group(model: Model, at: Int) {
  require 0 <= at < model.groups.size
  claim every member in model.groups[at].members {
    member.example < model.group_of.size and model.group_of[member.example] == at
  }
}

// An example that has the known forms shares all of each, so no table shares more.
proof fn shares_the_most(table: [Letters], other: [Letters], known: [KnownForm], count: Int) {
  require has_letters(table, known) and not shares_ending(table, known, count)
  claim not shares_ending(other, known, count)
}

proof fn no_group_shares_more(
  model: Model,
  group: Group,
  table: [Letters],
  known: [KnownForm],
  count: Int,
) {
  require has_letters(table, known) and not shares_ending(table, known, count)
  claim not model.has_ending(group, known, count)

  prove every other in model.tables { not shares_ending(other, known, count) } by {
    shares_the_most(table, other, known, count)
  }
}

proof fn is_a_match(model: Model, proposal: Proposal, known: [KnownForm]) {
  spec at = proposal.model_index

  require at < model.examples.size and has_letters(model.tables[at], known)
  require proposal.forms == model.examples[at]
    and not shares_ending(model.tables[at], known, proposal.shared_ending + 1)

  claim not model.has_ending(model.group_for(proposal), known, proposal.shared_ending + 1)
  claim is_made_by(proposal.forms, model.group_for(proposal), known)

  no_group_shares_more(
    model,
    model.group_for(proposal),
    model.tables[at],
    known,
    proposal.shared_ending + 1,
  )
  prove model.group_for(proposal).pattern.can_spell(model.tables[at])
  prove reads_as(proposal.forms, model.tables[at])
}

// An example stands for any pattern whose guess reads the same.
proof fn match_stands_in(
  model: Model,
  example: Proposal,
  group: Group,
  table: Table,
  forms: [Text],
  known: [KnownForm],
) {
  require example.is_example and model.is_candidate(example, known)
  require group.pattern.can_spell(table) and has_letters(table, known)
  require is_text_of(forms, table) and is_text_of(forms, model.tables[example.model_index])
  claim model.stands_for(example, group, known)

  no_group_shares_more(
    model,
    group,
    model.tables[example.model_index],
    known,
    example.shared_ending + 1,
  )
  prove reads_as(example.forms, table)
}

proof fn only_examples_tie(model: Model, example: Proposal, other: Proposal, known: [KnownForm]) {
  require model.has_true_evidence(example, known) and model.has_true_evidence(other, known)
  require example.is_example
  claim other.shared_ending <= example.shared_ending

  shares_the_most(
    model.tables[example.model_index],
    model.tables[other.model_index],
    known,
    example.shared_ending + 1,
  )
}

proof fn stays_made(typed: [Text], forms: [Text], group: Group, known: [KnownForm]) {
  require is_made_by(forms, group, known) and is_retyped(typed, forms, known)
  claim is_made_by(typed, group, known)

  prove every table: Table {
    if has_letters(table, known) and reads_as(forms, table) { reads_as(typed, table) }
  }
}

proof fn stays_sound(model: Model, typed: Proposal, candidate: Proposal, known: [KnownForm]) {
  require model.is_candidate(candidate, known) and is_typed_from(typed, candidate, known)
  claim model.is_sound(typed, known)

  stays_made(typed.forms, candidate.forms, model.group_for(candidate), known)
}

proof fn better_stands_for(
  model: Model,
  kept: Proposal,
  candidate: Proposal,
  group: Group,
  known: [KnownForm],
) {
  require model.stands_for(candidate, group, known) and may_precede(kept, candidate)
  require is_retyped(kept.forms, candidate.forms, known)
  claim model.stands_for(kept, group, known)

  stays_made(kept.forms, candidate.forms, group, known)
}

proof fn together_cover_all(
  model: Model,
  matches: [Proposal],
  guesses: [Proposal],
  known: [KnownForm],
) {
  require every group in model.groups { model.is_covered(group, matches, guesses, known) }
  claim model.leaves_none_out(matches + guesses, known)

  spec all = matches + guesses
  prove every at, each in matches { all[at] == each }
  prove every at, each in guesses { all[matches.size + at] == each }
}

proof fn typing_keeps_all(
  model: Model,
  candidates: [Proposal],
  typed: [Proposal],
  known: [KnownForm],
) {
  require model.leaves_none_out(candidates, known)
    and every each in candidates { model.is_candidate(each, known) }
  require typed.size == candidates.size
    and every at, each in typed { is_typed_from(each, candidates[at], known) }
  claim every each in typed { model.is_sound(each, known) }
  claim model.leaves_none_out(typed, known)

  prove every at, each in typed { model.is_sound(each, known) } by {
    stays_sound(model, each, candidates[at], known)
  }

  prove every group in model.groups {
    every at, each in candidates {
      if model.stands_for(each, group, known) { model.stands_for(typed[at], group, known) }
    }
  } by {
    better_stands_for(model, typed[at], each, group, known)
  }
}

// What `rank` promises.
spec fn is_ranking_of(ranked: [Proposal], candidates: [Proposal]) -> Bool {
  is_ranked(ranked)
    and (every kept in ranked { candidates.has(kept) })
    and every each in candidates {
      any kept in ranked { kept.forms == each.forms and may_precede(kept, each) }
    }
}

proof fn ranking_keeps_all(
  model: Model,
  candidates: [Proposal],
  ranked: [Proposal],
  known: [KnownForm],
) {
  require is_ranking_of(ranked, candidates) and model.leaves_none_out(candidates, known)
  claim model.leaves_none_out(ranked, known)

  prove every group in model.groups {
    every each in candidates {
      every kept in ranked {
        if model.stands_for(each, group, known)
            and kept.forms == each.forms
            and may_precede(kept, each) {
          model.stands_for(kept, group, known)
        }
      }
    }
  } by {
    better_stands_for(model, kept, each, group, known)
  }
}

proof fn examples_rank_first(
  model: Model,
  candidates: [Proposal],
  ranked: [Proposal],
  known: [KnownForm],
) {
  require is_ranking_of(ranked, candidates)
    and every each in candidates { model.is_sound(each, known) }
  claim every each in ranked { model.is_sound(each, known) }
  claim examples_come_first(ranked)
  claim every each in candidates {
    if each.is_example {
      any kept in ranked { kept.forms == each.forms and kept.is_example }
    }
  }

  prove every a in candidates {
    every b in candidates {
      if a.is_example { b.shared_ending <= a.shared_ending }
    }
  } by {
    only_examples_tie(model, a, b, known)
  }
}

proof fn two_tables_differ(proposals: [Proposal], slot_count: Int) {
  require has_no_repeats(proposals) and every each in proposals { each.forms.size == slot_count }
  claim proposals.size <= 1 or any slot in 0..slot_count { is_disputed(proposals, slot) }

  if proposals.size > 1 {
    prove any slot in 0..slot_count { proposals[1].forms[slot] != proposals[0].forms[slot] }
  }
}
