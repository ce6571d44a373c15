// Proposes tables for a word that was typed with a capital.
part of analogy

// The proposals for a word that was typed with a capital.
fn Model.capitalized_proposals(self, known: [(Text, Text)], forms: [KnownForm]) -> List<Proposal>
    fails InflectError {
  proved require @is_consistent(known)
    and @are_read_from(forms, known)
    and are_usable(forms, @slots.size)
  claim succeeds and every each in result { @has_forms(each.forms, known) }
  claim succeeds and has_no_repeats(result) and @reproduces_examples(result, known)
  claim succeeds and is_ranked_after(result, @typed_examples(known, forms))
  claim succeeds and @has_with_capitals(result, @small_proposals(known), known)

  found = @small_proposals(known) + @other_candidates(forms, @read_known(in_small_letters(known)))
  capitals = @typed_capitals(known)
  rank_after(
    @typed_examples(known, forms),
    found.map(each => @with_capitals(each, known, capitals)),
  )
}

// An example may have a capital of its own, and then it comes back as it was given.
fn Model.typed_examples(self, known: [(Text, Text)], forms: [KnownForm]) -> List<Proposal> {
  proved require @is_consistent(known)
    and @are_read_from(forms, known)
    and are_usable(forms, @slots.size)
  claim every each in result {
    each.is_example and @is_sound(each, forms) and @has_forms(each.forms, known)
  }

  claim has_no_repeats(result) and is_ranked(result) and @reproduces_examples(result, known)

  @proposals_for(known, forms).filter(each => each.is_example)
}

// What's proposed for the same word with a small first letter.
fn Model.small_proposals(self, known: [(Text, Text)]) -> List<Proposal> fails InflectError {
  claim succeeds
    == (@is_consistent(in_small_letters(known)) and known.any(pair => not pair.1.is_empty()))
  claim if succeeds {
    every each in result { each.forms.size == @slots.size }
  }

  small = in_small_letters(known)
  @proposals_for(small, @read_known(small))
}

// The candidates of the patterns that don't fit the small spelling, but do fit what was typed.
fn Model.other_candidates(self, typed: [KnownForm], small: [KnownForm]) -> List<Proposal> {
  proved require are_usable(typed, @slots.size) and are_usable(small, @slots.size)
  claim every each in result { each.forms.size == @slots.size }

  var others = List<Proposal>()
  for casing, groups in other_casings(@groups, @tables, typed, small) {
    for each in @candidates(casing) {
      // An example may stand for another group's guess. One that was typed gets no capitals.
      is_wanted = if each.is_example {
        not agrees(@tables[each.model_index], typed)
      } else {
        groups.has(@group_of[each.model_index])
      }

      if is_wanted { others.push(each) }
    }
  }

  others
}

fn in_small_letters(known: [(Text, Text)]) -> List<(Text, Text)> {
  known.map(pair => (pair.0, uncapitalized(pair.1)))
}

// They're in the order of their slots, since the earlier of two for one small letter counts.
fn Model.typed_capitals(self, known: [(Text, Text)]) -> List<TypedCapital> {
  capitals_typed_in(@slots.filter_map(name => known.first_where(pair => pair.0 == name)?.1))
}

// Puts a capital on each form that's filled in, and the caller's own text in the known slots.
fn Model.with_capitals(
  self,
  proposal: Proposal,
  known: [(Text, Text)],
  capitals: [TypedCapital],
) -> Proposal {
  proved require proposal.forms.size == @slots.size and @is_consistent(known)
  proved require capitals == @typed_capitals(known)
  claim @has_forms(result.forms, known) and @shows_capitals(result.forms, proposal.forms, known)

  forms = proposal.forms.map(form => capitalized_as(form, capitals))
  Proposal { ..proposal, forms: @as_typed(forms, known) }
}
