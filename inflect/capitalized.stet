// Proposes tables for a word that was typed with a capital.
part of analogy

// The examples that were typed come first. Then come the tables of the small spelling, and those of
// the patterns that need a capital, all with their capitals put on.
fn Query.capitalized_proposals(self) -> List<Proposal> {
  claim every each in result { @model.has_forms(each.forms, @pairs) }
  claim has_no_repeats(result) and @model.reproduces_examples(result, @pairs)
  claim is_ranked_after(result, @typed_examples())
  claim @has_with_capitals(result, @in_small_letters().proposals())

  small = @in_small_letters()
  found = small.proposals() + @other_candidates(small.as_letters)
  capitals = @typed_capitals()
  rank_after(@typed_examples(), found.map(each => @with_capitals(each, capitals)))
}

// An example may have a capital of its own, and then it comes back as it was given.
fn Query.typed_examples(self) -> List<Proposal> {
  claim every each in result { each.is_example and @is_answered_by(each) }
  claim has_no_repeats(result) and is_ranked(result) and @model.reproduces_examples(result, @pairs)

  @proposals().filter(each => each.is_example)
}

// The query for the same word with a small first letter.
fn Query.in_small_letters(self) -> Query {
  claim identical(result.model, @model) and result.pairs.size == @pairs.size
  claim every at, pair in @pairs {
    result.pairs[at].0 == pair.0 and result.pairs[at].1 == uncapitalized(pair.1)
  }

  pairs = @pairs.map(pair => (pair.0, uncapitalized(pair.1)))
  as_letters = List.filled_by(pairs.size, at => {
    KnownForm { slot: @as_letters[at].slot, letters: letters_of(pairs[at].1) }
  })

  Query { model: @model, pairs, as_letters }
}

// The candidates of the patterns that don't fit the small spelling, but do fit what was typed.
fn Query.other_candidates(self, small: [KnownForm]) -> List<Proposal> {
  proved require are_usable(small, @model.slots.size)
  claim every each in result { each.forms.size == @model.slots.size }

  var others = List<Proposal>()
  for casing, groups in other_casings(@model.groups, @model.tables, @as_letters, small) {
    for each in @model.candidates(casing) {
      // An example may stand for another group's guess. One that was typed gets no capitals.
      is_wanted = if each.is_example {
        not agrees(@model.tables[each.model_index], @as_letters)
      } else {
        groups.has(@model.group_of[each.model_index])
      }

      if is_wanted { others.push(each) }
    }
  }

  others
}

// They're in the order of their slots, since the earlier of two for one small letter counts.
fn Query.typed_capitals(self) -> List<TypedCapital> {
  capitals_typed_in(@model.slots.filter_map(name => @pairs.first_where(pair => pair.0 == name)?.1))
}

// Puts a capital on each form that's filled in, and the caller's own text in the known slots.
fn Query.with_capitals(self, proposal: Proposal, capitals: [TypedCapital]) -> Proposal {
  proved require proposal.forms.size == @model.slots.size and capitals == @typed_capitals()
  claim @model.has_forms(result.forms, @pairs) and @shows_capitals(result.forms, proposal.forms)

  forms = proposal.forms.map(form => capitalized_as(form, capitals))
  Proposal { ..proposal, forms: @as_typed(forms) }
}
