// Reads the forms that a caller supplied, and proposes tables that have them just as they're typed.
part of analogy

// What a caller asked of a model. `pairs` is what they supplied, and `as_letters` has the same
// forms, with the positions of their slots.
type Query { model: read Model, pairs: List<(Text, Text)>, as_letters: List<KnownForm> }
  claim @model.is_consistent(@pairs) and @model.are_read_from(@as_letters, @pairs)
  claim are_usable(@as_letters, @model.slots.size)

fn Model.query(self, pairs: [(Text, Text)]) -> Query fails InflectError {
  claim if succeeds { identical(result.model, self) and result.pairs == pairs }
  claim succeeds == (@is_consistent(pairs) and pairs.any(pair => not pair.1.is_empty()))
  claim if fails error { @is_at_fault(pairs, error) }

  var as_letters = List<KnownForm>()
  for (name, form) in pairs {
    slot = @slots.find(name) else fail :unknown_slot(name)
    if pairs.any(other => other.0 == name and other.1 != form) { fail :conflicting_forms(name) }
    as_letters.push(KnownForm { slot, letters: letters_of(form) })
  }

  if as_letters.all(form => form.letters.is_empty()) { fail :no_known_form }
  Query { model: self, pairs, as_letters }
}

// The proposals for the forms just as they were typed.
fn Query.proposals(self) -> List<Proposal> {
  claim every each in result { @is_answered_by(each) }
  claim is_ranked(result) and has_no_repeats(result) and examples_come_first(result)
  claim @model.leaves_none_out(result, @as_letters) and @model.reproduces_examples(result, @pairs)

  candidates = @typed_candidates()
  spec unranked = candidates
  proposals = rank(candidates)
  proof ranking_keeps_all(@model, unranked, proposals, @as_letters)
  proof examples_rank_first(@model, unranked, proposals, @as_letters)
  proposals
}

// The candidates, with the caller's own text in the known slots.
fn Query.typed_candidates(self) -> List<Proposal> {
  claim every each in result { @is_answered_by(each) }
  claim @model.leaves_none_out(result, @as_letters)
  claim @model.reproduces_examples(result, @pairs)

  candidates = @model.candidates(@as_letters)
  var typed = List<Proposal>()
  for each in candidates {
    invariant every done, proposal in typed {
      is_typed_from(proposal, candidates[done], @as_letters)
        and @model.has_forms(proposal.forms, @pairs)
        and if @model.has_forms(candidates[done].forms, @pairs) {
          proposal.forms == candidates[done].forms
        }
    }

    proposal = Proposal { ..each, forms: @as_typed(each.forms) }
    typed.push(proposal)
  }

  proof typing_keeps_all(@model, candidates, typed, @as_letters)

  typed
}

// Letters ignore how an accent was encoded, but callers get back exactly what they passed.
fn Query.as_typed(self, forms: [Text]) -> List<Text> {
  proved require forms.size == @model.slots.size
  claim @model.has_forms(result, @pairs)
  claim every slot, form in result {
    form == forms[slot] or any pair in @pairs { pair.0 == @model.slots[slot] and pair.1 == form }
  }

  claim if @model.has_forms(forms, @pairs) { result == forms }

  List.filled_by(
    forms.size,
    slot => @pairs.first_where(pair => pair.0 == @model.slots[slot])?.1 else forms[slot],
  )
}
