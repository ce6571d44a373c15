// Reads the forms that a caller supplied, and proposes tables that have them just as they were
// typed.
part of analogy

fn Model.read_known(self, known: [(Text, Text)]) -> List<KnownForm> fails InflectError {
  claim if succeeds { @are_read_from(result, known) }
  claim if succeeds { are_usable(result, @slots.size) }
  claim succeeds == (@is_consistent(known) and known.any(pair => not pair.1.is_empty()))
  claim if fails error { @is_at_fault(known, error) }

  var forms = List<KnownForm>()
  for (name, form) in known {
    slot = @slots.find(name) else fail :unknown_slot(name)
    if known.any(other => other.0 == name and other.1 != form) { fail :conflicting_forms(name) }
    forms.push(KnownForm { slot, letters: letters_of(form) })
  }

  if forms.all(form => form.letters.is_empty()) { fail :no_known_form }
  forms
}

// The proposals for the forms just as they were typed.
fn Model.proposals_for(self, known: [(Text, Text)], forms: [KnownForm]) -> List<Proposal> {
  proved require @is_consistent(known)
    and @are_read_from(forms, known)
    and are_usable(forms, @slots.size)
  claim every each in result { @is_sound(each, forms) and @has_forms(each.forms, known) }
  claim is_ranked(result) and has_no_repeats(result) and examples_come_first(result)
  claim @leaves_none_out(result, forms) and @reproduces_examples(result, known)

  candidates = @typed_candidates(known, forms)
  spec unranked = candidates
  proposals = rank(candidates)
  proof ranking_keeps_all(self, unranked, proposals, forms)
  proof examples_rank_first(self, unranked, proposals, forms)
  proposals
}

// The candidates, with the caller's own text in the known slots.
fn Model.typed_candidates(self, known: [(Text, Text)], forms: [KnownForm]) -> List<Proposal> {
  proved require @is_consistent(known)
    and @are_read_from(forms, known)
    and are_usable(forms, @slots.size)
  claim every each in result { @is_sound(each, forms) and @has_forms(each.forms, known) }
  claim @leaves_none_out(result, forms)
  claim @reproduces_examples(result, known)

  candidates = @candidates(forms)
  var typed = List<Proposal>()
  for each in candidates {
    invariant every done, proposal in typed {
      is_typed_from(proposal, candidates[done], forms)
        and @has_forms(proposal.forms, known)
        and if @has_forms(candidates[done].forms, known) {
          proposal.forms == candidates[done].forms
        }
    }

    proposal = Proposal { ..each, forms: @as_typed(each.forms, known) }
    typed.push(proposal)
  }

  proof typing_keeps_all(self, candidates, typed, forms)

  typed
}

// Letters ignore how an accent was encoded, but callers get back exactly what they passed.
fn Model.as_typed(self, forms: [Text], known: [(Text, Text)]) -> List<Text> {
  proved require forms.size == @slots.size
  claim result.size == @slots.size
  claim if @is_consistent(known) { @has_forms(result, known) }
  claim every slot, form in result {
    form == forms[slot] or any pair in known { pair.0 == @slots[slot] and pair.1 == form }
  }

  claim if @has_forms(forms, known) { result == forms }

  List.filled_by(
    @slots.size,
    slot => known.first_where(pair => pair.0 == @slots[slot])?.1 else forms[slot],
  )
}
