// Carries what's known of each candidate through to the proposals that `inflect` returns.
part of analogy

spec fn Model.are_read_from(self, known: [KnownForm], pairs: [(Text, Text)]) -> Bool {
  known.size == pairs.size and every at, form in known {
    form.slot < @slots.size
      and @slots[form.slot] == pairs[at].0
      and form.letters == letters_of(pairs[at].1)
  }
}

spec fn Query.is_answered_by(self, proposal: Proposal) -> Bool {
  @model.is_sound(proposal, @as_letters) and @model.has_forms(proposal.forms, @pairs)
}

spec fn Model.is_candidate(self, proposal: Proposal, known: [KnownForm]) -> Bool {
  @is_sound(proposal, known)
    and if proposal.is_example { proposal.forms == @examples[proposal.model_index] }
}

// Whether these are the matches among the first `count` examples.
spec fn Model.are_matches(self, matches: [Proposal], known: [KnownForm], count: Int) -> Bool {
  (every each in matches { each.is_example and @is_candidate(each, known) })
    and every at, table in @tables {
      if at < count and has_letters(table, known) {
        any each in matches { each.model_index == at }
      }
    }
}

spec fn Model.is_covered(
  self,
  group: Group,
  matches: [Proposal],
  guesses: [Proposal],
  known: [KnownForm],
) -> Bool {
  not fits(group, known)
    or (any each in matches { @stands_for(each, group, known) })
    or any each in guesses { @stands_for(each, group, known) }
}

spec fn is_text_of(forms: [Text], table: [Letters]) -> Bool {
  forms.size == table.size and every slot, form in forms { form == text_of(table[slot]) }
}

spec fn is_typed_from(typed: Proposal, candidate: Proposal, known: [KnownForm]) -> Bool {
  typed == Proposal { ..candidate, forms: typed.forms }
    and is_retyped(typed.forms, candidate.forms, known)
}

proof fn has_one_group(model: Model, at: Int) {
  require 0 <= at < model.groups.size
  claim every member in model.groups[at].members {
    member.example < model.group_of.size and model.group_of[member.example] == at
  }
}

// An example that has the known forms shares all of each, so no table shares more.
proof fn no_group_shares_more(
  model: Model,
  group: Group,
  table: [Letters],
  known: [KnownForm],
  count: Int,
) {
  require has_letters(table, known) and not shares_ending(table, known, count)
  claim not model.has_ending(group, known, count)
}

// An example stands for any pattern whose guess reads the same.
proof fn match_stands_in(
  model: Model,
  example: Proposal,
  group: Group,
  table: Table,
  forms: [Text],
  known: [KnownForm],
) {
  require example.is_example and model.is_candidate(example, known)
  require group.pattern.can_spell(table) and agrees_in_nfc(table, known)
  require is_text_of(forms, table) and is_text_of(forms, model.tables[example.model_index])
  claim model.stands_for(example, group, known)

  no_group_shares_more(
    model,
    group,
    model.tables[example.model_index],
    known,
    example.shared_ending + 1,
  )
}

proof fn stays_made(typed: [Text], forms: [Text], group: Group, known: [KnownForm]) {
  require is_made_by(forms, group, known) and is_retyped(typed, forms, known)
  claim is_made_by(typed, group, known)
}

proof fn stays_sound(model: Model, typed: Proposal, candidate: Proposal, known: [KnownForm]) {
  require model.is_candidate(candidate, known) and is_typed_from(typed, candidate, known)
  claim model.is_sound(typed, known)

  stays_made(typed.forms, candidate.forms, model.group_for(candidate), known)
}

proof fn better_stands_for(
  model: Model,
  kept: Proposal,
  candidate: Proposal,
  group: Group,
  known: [KnownForm],
) {
  require model.stands_for(candidate, group, known) and may_precede(kept, candidate)
  require is_retyped(kept.forms, candidate.forms, known)
  claim model.stands_for(kept, group, known)
}

proof fn together_cover_all(
  model: Model,
  matches: [Proposal],
  guesses: [Proposal],
  known: [KnownForm],
) {
  require every group in model.groups { model.is_covered(group, matches, guesses, known) }
  claim model.leaves_none_out(matches + guesses, known)
}

proof fn typing_keeps_all(
  model: Model,
  candidates: [Proposal],
  typed: [Proposal],
  known: [KnownForm],
) {
  require model.leaves_none_out(candidates, known)
    and every each in candidates { model.is_candidate(each, known) }
  require typed.size == candidates.size
    and every at, each in typed { is_typed_from(each, candidates[at], known) }
  claim every each in typed { model.is_sound(each, known) }
  claim model.leaves_none_out(typed, known)

  prove every at, each in typed { model.is_sound(each, known) } by {
    stays_sound(model, each, candidates[at], known)
  }
}

// What `rank` promises.
spec fn is_ranking_of(ranked: [Proposal], candidates: [Proposal]) -> Bool {
  is_ranked(ranked)
    and (every kept in ranked { candidates.has(kept) })
    and every each in candidates {
      any kept in ranked { kept.forms == each.forms and may_precede(kept, each) }
    }
}

proof fn ranking_keeps_all(
  model: Model,
  candidates: [Proposal],
  ranked: [Proposal],
  known: [KnownForm],
) {
  require is_ranking_of(ranked, candidates) and model.leaves_none_out(candidates, known)
  claim model.leaves_none_out(ranked, known)

  prove every group in model.groups {
    every each in candidates {
      every kept in ranked {
        if model.stands_for(each, group, known)
            and kept.forms == each.forms
            and may_precede(kept, each) {
          model.stands_for(kept, group, known)
        }
      }
    }
  } by {
    better_stands_for(model, kept, each, group, known)
  }
}

proof fn examples_rank_first(
  model: Model,
  candidates: [Proposal],
  ranked: [Proposal],
  known: [KnownForm],
) {
  require is_ranking_of(ranked, candidates)
    and every each in candidates { model.is_sound(each, known) }
  claim every each in ranked { model.is_sound(each, known) }
  claim examples_come_first(ranked)
  claim every each in candidates {
    if each.is_example {
      any kept in ranked { kept.forms == each.forms and kept.is_example }
    }
  }

  // An example shares the whole of each known form, so it can only tie, and it wins a tie.
  prove every a in candidates {
    every b in candidates {
      if a.is_example { b.shared_ending <= a.shared_ending }
    }
  }
}
