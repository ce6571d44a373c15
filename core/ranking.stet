// Puts proposed tables in order.
import unicode

// A table that a word might have, with the evidence for it.
pub data Proposal {
  forms: List<Text>,    // One for each slot.
  model_word: Text,     // The example that this table is modeled on.
  model_index: Size,    // That example's position in the list of examples.
  is_example: Bool,     // Whether that example has all the known forms, so that this isn't a guess.
  shared_ending: Size,  // The most final letters that a known form shares with the model word's.
  example_count: Size,  // How many examples follow this table's pattern.
}

// Sorts the candidates, best first. Where several have the same table, only the best is kept.
pub fn rank(take candidates: List<Proposal>) -> List<Proposal> {
  claim is_ranked(result) and has_no_repeats(result)
  claim every kept in result { (old candidates).has(kept) }
  claim every candidate in old candidates {
    any kept in result {
      kept.forms == candidate.forms and may_precede(kept, candidate)
    }
  }

  candidates.sort_with(ranks_above)
  var ranked = List<Proposal>(), seen = Set<List<Text>>()
  for candidate in take candidates {
    if seen.add(candidate.forms) { ranked.push(candidate) }
  }

  ranked
}

// Ranks the candidates after `examples`, which keep their order. It leaves out a candidate that's
// one of those, and a guess that reads the same as any example.
pub fn rank_after(examples: [Proposal], candidates: [Proposal]) -> List<Proposal> {
  claim is_ranked_after(result, examples)
  claim if has_no_repeats(examples) { has_no_repeats(result) }
  claim every kept in result { examples.has(kept) or candidates.has(kept) }
  claim every candidate in candidates {
    any kept in result { read_alike(kept.forms, candidate.forms) }
  }

  listed = Set.of(examples.map(each => each.forms))
  all_examples = examples + candidates.filter(each => each.is_example)
  examples_in_nfc = Set.of(all_examples.map(each => as_read(each.forms)))
  fresh = candidates.filter(each => {
    if each.is_example {
      not listed.has(each.forms)
    } else {
      not examples_in_nfc.has(as_read(each.forms))
    }
  })

  spec unranked = fresh
  ranked = rank(fresh)
  spec all = examples + ranked
  prove every each in examples { all.has(each) }
  prove every each in ranked { all.has(each) }
  prove every each in unranked {
    any kept in all { kept.forms == each.forms }
  }

  prove every each in all_examples {
    any kept in all { kept.forms == each.forms }
  }

  prove every each in candidates {
    unranked.has(each) or any example in all_examples { read_alike(example.forms, each.forms) }
  }

  examples + ranked
}

// An example keeps the encoding that it was given in, which may not be a guess's.
fn as_read(forms: [Text]) -> List<Text> {
  claim result.size == forms.size
    and every slot, form in forms { result[slot] == unicode.nfc(form) }

  forms.map(form => unicode.nfc(form))
}

// An example shares its whole self with the known forms, but so does any longer word that ends in
// it. It has to win that tie, or "ring" could be inflected like "bring".
fn ranks_above(a: Proposal, b: Proposal) -> Bool {
  if a.shared_ending != b.shared_ending { return a.shared_ending > b.shared_ending }
  if a.is_example != b.is_example { return a.is_example }
  a.example_count > b.example_count
}

// The order that the spec asks for.
pub spec fn may_precede(a: Proposal, b: Proposal) -> Bool {
  (a.shared_ending, a.is_example, a.example_count)
    >= (b.shared_ending, b.is_example, b.example_count)
}

pub spec fn is_ranked(proposals: [Proposal]) -> Bool {
  every j in 0..proposals.size {
    every i in 0..j { may_precede(proposals[i], proposals[j]) }
  }
}

pub spec fn has_no_repeats(proposals: [Proposal]) -> Bool {
  every j in 0..proposals.size {
    every i in 0..j { proposals[i].forms != proposals[j].forms }
  }
}

pub spec fn is_ranked_after(proposals: [Proposal], examples: [Proposal]) -> Bool {
  examples.size <= proposals.size
    and proposals[..examples.size] == examples
    and is_ranked(proposals[examples.size..])
}

pub spec fn read_alike(a: [Text], b: [Text]) -> Bool {
  a.size == b.size and every slot, form in a { unicode.nfc(form) == unicode.nfc(b[slot]) }
}
