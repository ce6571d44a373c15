// Tries the spec's rules on generated languages, against the slow version in plain.tests.
import analogy
import unicode
import ./invented { choices, slots }
import ./plain {
  affixes_of, as_read, copy_signs, ending, evident_stems, fitting_stems, is_mark, possible_stems,
  spellings, spells, support, table_of, words, written,
}
import ./trials { Language, each_language, evidence, example_count, expect_confirmed, inflected }

test "every example follows one pattern, which spells it" (seed: u32) {
  Language { tables: examples, model, .. } = each_language(seed, example_count)
  patterns = model.patterns()
  for index, table in examples {
    [pattern] = patterns.filter(each => each.indexes.has(index)) else panic("not in one pattern")
    expect spells(pattern, words(table))
  }
}

test "every example is reproduced, ahead of any guess" (seed: u32) {
  Language { tables: examples, model, .. } = each_language(seed, example_count)
  for table in examples {
    for given in choices(table) {
      proposals = inflected(model, table, given).proposals
      at = proposals.find_where(each => each.forms == table) else panic("an example was lost")
      for proposal in proposals[..at + 1] {
        var expected = copy examples[proposal.model_index]
        for slot in given { expected[slot] = table[slot] }
        expect proposal.is_example and proposal.forms == expected
        expect as_read(expected) == as_read(examples[proposal.model_index])
      }
    }
  }
}

test "proposals are the patterns that fit, in the spec's order" (seed: u32) {
  set_time_limit(120s)  // The slow version tries every spelling of every form.
  Language { tables, model, .. } = each_language(seed)
  examples = tables[..example_count].map(forms => words(forms))
  patterns = model.patterns()
  for table in tables[11..] {
    asked = words(table)
    spelled = asked.map(form => spellings(form))
    for given in choices(table) {
      proposals = inflected(model, table, given).proposals
      possible = patterns.map(pattern => possible_stems(pattern, spelled, given))
      fitting = List.filled_by(patterns.size, at => {
        possible[at].map(stem => written(table_of(patterns[at], stem)))
      })

      expect proposals.map(evidence).reversed().is_sorted()
      expect Set.of(proposals.map(each => each.forms)).size == proposals.size
      for proposal in proposals {
        at = patterns.find_where(each => each.indexes.has(proposal.model_index))
          else panic("the model word has no pattern")

        expect given.all(slot => proposal.forms[slot] == table[slot])
        expect fitting[at].has(as_read(proposal.forms))
        expect evidence(proposal) == support(examples, patterns[at], asked, given)
        expect proposal.shared_ending == ending(examples[proposal.model_index], asked, given)
        expect tables[proposal.model_index].first_where(form => form != "") == proposal.model_word
      }

      for at, pattern in patterns {
        least = support(examples, pattern, asked, given)
        expect evident_stems(possible[at], pattern, asked, given).is_empty()
          or proposals.any(each => fitting[at].has(as_read(each.forms)) and evidence(each) >= least)
      }
    }
  }
}

test "a pattern still fits when one form of its table after another is confirmed" (seed: u32) {
  language = each_language(seed)
  for pattern in language.model.patterns() {
    alone = language.model_of_one(pattern)
    for table in language.tables[11..] {
      for given in choices(table) { expect_confirmed(alone, table, given) }
    }
  }
}

test "one form fits only letter for letter, unless the pattern adds a mark to it" (seed: u32) {
  Language { tables, model, .. } = each_language(seed, 20)
  for table in tables[example_count..] {
    for given in choices(table).filter(each => each.size == 1) {
      proposals = inflected(model, table, given).proposals
      for pattern in model.patterns() {
        if proposals.any(each => pattern.indexes.has(each.model_index)) {
          added = affixes_of(pattern.templates[given[0]]).flat_map(affix => affix)
          expect added.any(is_mark)
            or (added.any(sign => copy_signs.has(sign)) and words(table)[given[0]].any(is_mark))
            or not fitting_stems(pattern, words(table), given).is_empty()
        }
      }
    }
  }
}

test "a guess never repeats another table in a different encoding" (seed: u32) {
  Language { tables, model, .. } = each_language(seed)
  for table in tables {
    for given in choices(table) {
      proposals = inflected(model, table, given).proposals
      for guess in proposals.filter(each => not each.is_example) {
        expect proposals.count(each => as_read(each.forms) == as_read(guess.forms)) == 1
      }
    }
  }
}

test "how the known forms are encoded changes nothing but their own slots" (seed: u32) {
  Language { tables, model, .. } = each_language(seed)
  for table in tables[9..] {
    decomposed = table.map(form => unicode.nfd(form))
    for given in choices(table) {
      var expected = inflected(model, as_read(table), given)
      for edit proposal in expected.proposals {
        for slot in given { proposal.forms[slot] = decomposed[slot] }
      }

      expect inflected(model, decomposed, given) == expected
    }
  }
}

test "how the examples are encoded changes nothing that a reader sees" (seed: u32) {
  language = each_language(seed)
  Language { tables, model: composed, .. } = language.rewritten(form => unicode.nfc(form))
  decomposed = language.rewritten(form => unicode.nfd(form)).model
  for table in tables[6..] {
    for given in choices(table) {
      var found = inflected(decomposed, table, given)
      for edit proposal in found.proposals {
        proposal.forms = as_read(proposal.forms)
        proposal.model_word = unicode.nfc(proposal.model_word)
      }

      expect found == inflected(composed, table, given)
    }
  }
}

test "answering the questions ends in at most one table" (seed: u32) {
  Language { tables, model, .. } = each_language(seed)
  for table in tables {
    var given = copy choices(table)[0]
    while inflected(model, table, given).question is some(name) {
      slot = slots.find(name) else panic("it asked about an unknown slot")
      expect not given.has(slot)
      given.push(slot)
    }

    // Rule 1 keeps each encoding of an example, but they're one table to a reader.
    left = inflected(model, table, given).proposals
    expect left.size <= 1
      or left.all(each => each.is_example and as_read(each.forms) == as_read(left[0].forms))
  }
}

test "any text at all is reproduced" (rows: List<(Text, Text, Text)>) {
  set_time_limit(120s)  // Some generated forms have thousands of letters.
  examples = rows
    .map(((a, b, c)) => List.filled(1, a) + [b, c])
    .filter(forms => forms.any(form => form != ""))

  model = analogy.learn(slots, examples, copying: each(false, true))
  for table in examples {
    for slot, form in table {
      if form != "" {
        expect inflected(model, table, [slot]).proposals.any(each => each.forms == table)
      }
    }
  }
}
