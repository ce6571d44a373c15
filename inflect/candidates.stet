// Finds the tables that have some known forms: the examples that do, and then each pattern's guess.
part of analogy

fn Model.candidates(self, known: [KnownForm]) -> List<Proposal> {
  proved require are_usable(known, @slots.size)
  claim every each in result { @is_candidate(each, known) }
  claim every at, table in @tables {
    if has_letters(table, known) {
      any each in result { each.forms == @examples[at] and each.is_example }
    }
  }

  claim @leaves_none_out(result, known)

  matches = @matching_examples(known)
  guesses = @guesses(known, matches)
  proof together_cover_all(self, matches, guesses, known)
  matches + guesses
}

// Proposes each example that has the known forms, just as it was given.
fn Model.matching_examples(self, known: [KnownForm]) -> List<Proposal> {
  proved require are_usable(known, @slots.size)
  claim @are_matches(result, known, @tables.size)

  var matches = List<Proposal>()
  for at, table in @tables {
    invariant @are_matches(matches, known, at)

    if not agrees(table, known) { continue }
    matches.push(Proposal {
      forms: @examples[at],
      model_word: headword(@examples[at]),
      model_index: at,
      is_example: true,
      shared_ending: longest_ending(table, known),
      example_count: @groups[@group_of[at]].members.size,
    })
  }

  matches
}

// Proposes a table for each pattern that fits, unless one of `matches` already speaks for it.
fn Model.guesses(self, known: [KnownForm], matches: [Proposal]) -> List<Proposal> {
  proved require are_usable(known, @slots.size)
  proved require @are_matches(matches, known, @tables.size)
  claim every each in result { @is_candidate(each, known) }
  claim every group in @groups { @is_covered(group, matches, result, known) }

  matched_groups = Set.of(matches.map(each => @group_of[each.model_index]))

  // Letters can differ and still read the same, as when a pattern puts an accent after an "e".
  matched_tables = Set.of(matches.map(each => texts_of(@tables[each.model_index])))
  tangles = tangles_in(known)
  var guesses = List<Proposal>()
  for at, group in @groups {
    invariant every each in guesses { @is_candidate(each, known) }
    invariant every done in @groups[..at] { @is_covered(done, matches, guesses, known) }

    prove every each in matches {
      if @group_of[each.model_index] == at { @stands_for(each, group, known) }
    }

    if matched_groups.has(at) { continue }
    found = guess(group, @tables, known, tangles) else continue
    forms = texts_of(found.table)
    prove every each in matches {
      if is_text_of(forms, @tables[each.model_index]) { @stands_for(each, group, known) }
    } by {
      match_stands_in(self, each, group, found.table, forms, known)
    }

    if matched_tables.has(forms) { continue }
    proposal = Proposal {
      forms,
      model_word: headword(@examples[found.model]),
      model_index: found.model,
      is_example: false,
      shared_ending: found.shared_ending,
      example_count: group.members.size,
    }

    proof has_one_group(self, at)
    prove reads_as(proposal.forms, found.table) and is_made_by(proposal.forms, group, known)
    prove @is_candidate(proposal, known) and @stands_for(proposal, group, known)
    guesses.push(proposal)
  }

  guesses
}

fn texts_of(table: [Letters]) -> List<Text> {
  claim is_text_of(result, table)

  table.map(form => text_of(form))
}
