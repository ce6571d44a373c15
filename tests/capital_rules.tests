// Tries the rules with capitals on generated languages, some with capitals of their own.
import analogy
import unicode
import ./invented { Script, choices, invent_tables, slots }
import ./plain { as_read, spells, words }
import ./trials { Language, evidence, example_count, expect_confirmed, inflected }

// What's done to an invented language's letters.
type Recasing = small | own_capitals | odd_letters

fn recased(form: Str, recasing: Recasing) -> Text {
  match recasing {
    :small => "{form}"
    :own_capitals =>
      form.replace("b", "A").replace("t", "\u{c9}").replace("x", "E").replace("n", "O")
    // The capital of "ı" is read as "i", and so is "İ". An apostrophe has none.
    :odd_letters => form
      .replace("a", "i")
      .replace("b", "ı")
      .replace("c", "'")
      .replace("e", "i")
      .replace("\u{301}", "\u{307}")
  }
}

const scripts: List<Script> = [:plain, :accents, :loose_marks, :stacked_marks]

// The test runs once with copying and once without.
fn recased_language(seed: u32, script: Script, recasing: Recasing) -> Language {
  copying = each(false, true)
  tables = invent_tables(seed, script, 15, copying)
  Language.new(tables.map(forms => forms.map(form => recased(form, recasing))), copying)
}

// For these alphabets, in NFC.
fn with_capital(form: Str) -> Text {
  letters = unicode.nfd(form).char_list().map(letter => "{letter}")
  [first, ..] = letters else return ""
  unicode.nfc(unicode.upper(first) + letters[1..].join(""))
}

fn with_capitals(forms: [Text]) -> List<Text> { forms.map(form => with_capital(form)) }

// The form with the capital of the first capitalized form that starts with its letter, if one does.
fn with_typed_capital(form: Str, supplied: [Text]) -> Text {
  letters = unicode.nfc(form).char_list().map(letter => "{letter}")
  for typed in supplied.filter(each => is_capitalized(each)) {
    capital = "{typed.char_list()[0]}"
    if letters.first() == unicode.lower_simple(capital) {
      return unicode.nfc(capital + letters[1..].join(""))
    }
  }

  with_capital(form)
}

fn is_capitalized(form: Str) -> Bool {
  capitals = form.char_list().map(unicode.is_upper)
  capitals.first() == true and capitals.count(each => each) == 1
}

test "in a language of small letters, a capital changes nothing but the capitals" (seed: u32) {
  language = recased_language(seed, each(scripts), :small)
  Language { tables, model, .. } = language.rewritten(form => unicode.nfc(form))
  for table in tables[9..] {
    typed = with_capitals(table)
    for given in choices(table) {
      var expected = inflected(model, table, given)
      expect inflected(model, table, given, capitals: true) == expected
      if not given.any(slot => is_capitalized(typed[slot])) { continue }

      for edit proposal in expected.proposals { proposal.forms = with_capitals(proposal.forms) }
      expect inflected(model, typed, given, capitals: true) == expected
    }
  }
}

test "every example comes back as it was given, ahead of any other table" (seed: u32) {
  Language { tables: examples, copying, .. } = recased_language(seed, each(scripts), :own_capitals)
  model = analogy.learn(slots, examples, copying)
  for table in examples {
    for given in choices(table) {
      proposals = inflected(model, table, given, capitals: true).proposals
      at = proposals.find_where(each => each.forms == table) else panic("an example was lost")
      for proposal in proposals[..at + 1] {
        expect as_read(proposal.forms) == as_read(examples[proposal.model_index])
      }
    }
  }
}

test "no table is lost or repeated, and those that weren't typed are in order" (seed: u32) {
  Language { tables, model, .. } = recased_language(seed, each(scripts), each(Recasing.all))
  for table in tables[10..] {
    typed = with_capitals(table)
    small = typed.map(form => if is_capitalized(form) { unicode.lower_simple(form) } else { form })
    for given in choices(table).filter(each => each.any(slot => is_capitalized(typed[slot]))) {
      proposals = inflected(model, typed, given, capitals: true).proposals
      supplied = given.sorted().map(slot => typed[slot])
      for proposal in inflected(model, small, given).proposals {
        var expected = proposal.forms.map(form => with_typed_capital(form, supplied))
        for slot in given { expected[slot] = typed[slot] }
        expect proposals.any(each => as_read(each.forms) == expected)
      }

      for guess in proposals.filter(each => not each.is_example) {
        expect proposals.count(each => as_read(each.forms) == as_read(guess.forms)) == 1
      }

      examples = inflected(model, typed, given).proposals.filter(each => each.is_example)
      expect proposals[..examples.size] == examples
      rest = proposals[examples.size..]
      expect rest.map(evidence).reversed().is_sorted()
      for proposal in rest {
        for slot, form in as_read(proposal.forms) {
          expect form == if given.has(slot) { typed[slot] } else { with_capital(form) }
        }
      }
    }
  }
}

test "a pattern fits whatever it fits without the option, and can be confirmed" (seed: u32) {
  set_time_limit(120s)  // It confirms the forms of every table in every order.
  language = recased_language(seed, each(scripts), each(Recasing.all))
  new_words = language.tables[example_count..]
  for pattern in language.model.patterns() {
    alone = language.model_of_one(pattern)
    for table in new_words + new_words.map(forms => with_capitals(forms)) {
      for given in choices(table) {
        expect inflected(alone, table, given).proposals.is_empty()
          or not inflected(alone, table, given, capitals: true).proposals.is_empty()
        expect_confirmed(alone, table, given, capitals: true)
      }
    }
  }
}

// The form, and the same with each letter of these alphabets whose capital it starts with.
fn spellings(form: Str) -> List<Text> {
  starts = ["a", "b", "c", "i", "ı"].filter_map(letter => {
    form.strip_prefix(unicode.upper(letter)).map(rest => "{letter}{rest}")
  })

  starts + ["{form}"]
}

test "each table is one that its model word's pattern spells, but for its capitals" (seed: u32) {
  Language { tables, model, .. } = recased_language(seed, :plain, each(Recasing.all))
  patterns = model.patterns()
  for table in tables[11..] {
    for given in choices(table) {
      for proposal in inflected(model, with_capitals(table), given, capitals: true).proposals {
        pattern = patterns.first_where(each => each.indexes.has(proposal.model_index))
          else panic("the model word has no pattern")

        [first, second, third] = proposal.forms.map(form => spellings(form)) else panic("not three")
        expect proposal.example_count == pattern.indexes.size
        expect first.any(a => second.any(b => third.any(c => spells(pattern, words([a, b, c])))))
      }
    }
  }
}

// Unicode has no capitals past these code points.
fn all_capitals() -> List<Char> {
  letters = List.filled_by(0x20000, code => Char.of(u32(code))).filter_map(letter => letter)
  letters.filter(letter => unicode.lower_char(letter) != letter)
}

test "where only the ending changes, the option changes no letter, whatever the capital" {
  set_time_limit(120s)  // It tries every capital there is.
  model = analogy.learn(slots, [["x", "xy", "xz"]])
  accents = each("", "\u{301}", "\u{307}", "\u{307}\u{301}", "\u{30c}\u{323}", "\u{342}")
  for capital in all_capitals() {
    for word in [unicode.nfc("{capital}{accents}n"), unicode.nfd("{capital}{accents}n")] {
      expect inflected(model, [word], [0], capitals: true) == model.inflect([(slots[0], word)])
    }
  }
}
