// Tries the rules with capitals on generated languages, some with capitals of their own.
import analogy { Inflection, Model, Proposal }
import unicode
import ./invented { Script, choices, invent_tables, known_from, slots }
import ./plain { as_read, spells, words }

// What's done to an invented language's letters.
type Casing = small | own_capitals | odd_letters

fn recased(form: Str, casing: Casing) -> Text {
  match casing {
    :small => "{form}"
    :own_capitals =>
      form.replace("b", "A").replace("t", "\u{c9}").replace("x", "E").replace("n", "O")
    // The capital of "ı" is read as "i", and so is "İ". An apostrophe has none.
    :odd_letters => form
      .replace("a", "i")
      .replace("b", "ı")
      .replace("c", "'")
      .replace("e", "i")
      .replace("\u{301}", "\u{307}")
  }
}

const scripts: List<Script> = [:plain, :accents, :loose_marks, :stacked_marks]

fn language(seed: u32, script: Script, casing: Casing, copying: Bool) -> List<List<Text>> {
  invent_tables(seed, script, 15, copying).map(forms => forms.map(form => recased(form, casing)))
}

// For these alphabets, in NFC.
fn with_capital(form: Str) -> Text {
  letters = unicode.nfd(form).char_list().map(letter => "{letter}")
  [first, ..] = letters else return ""
  unicode.nfc(unicode.upper(first) + letters[1..].join(""))
}

fn with_capitals(forms: [Text]) -> List<Text> { forms.map(form => with_capital(form)) }

// The form with the capital of the first capitalized form that starts with its letter, if one does.
fn with_typed_capital(form: Str, supplied: [Text]) -> Text {
  letters = unicode.nfc(form).char_list().map(letter => "{letter}")
  for typed in supplied.filter(each => is_capitalized(each)) {
    capital = "{typed.char_list()[0]}"
    if letters.first() == unicode.lower_simple(capital) {
      return unicode.nfc(capital + letters[1..].join(""))
    }
  }

  with_capital(form)
}

fn is_capitalized(form: Str) -> Bool {
  capitals = form.char_list().map(unicode.is_upper)
  capitals.first() == true and capitals.count(each => each) == 1
}

fn inflected(model: Model, table: [Text], given: [Size]) -> Inflection {
  model.inflect(known_from(table, given), capitals: true)
}

fn evidence(proposal: Proposal) -> (Int, Bool, Int) {
  (proposal.shared_ending, proposal.is_example, proposal.example_count)
}

test "in a language of small letters, a capital changes nothing but the capitals" (seed: u32) {
  copying = each(false, true)
  tables = language(seed, each(scripts), :small, copying).map(forms => as_read(forms))
  model = analogy.learn(slots, tables[..12], copying)
  for table in tables[9..] {
    typed = with_capitals(table)
    for given in choices(table) {
      var expected = model.inflect(known_from(table, given))
      expect inflected(model, table, given) == expected
      if not given.any(slot => is_capitalized(typed[slot])) { continue }

      for edit proposal in expected.proposals { proposal.forms = with_capitals(proposal.forms) }
      expect inflected(model, typed, given) == expected
    }
  }
}

test "every example comes back as it was given, ahead of any other table" (seed: u32) {
  copying = each(false, true)
  examples = language(seed, each(scripts), :own_capitals, copying)
  model = analogy.learn(slots, examples, copying)
  for table in examples {
    for given in choices(table) {
      proposals = inflected(model, table, given).proposals
      at = proposals.find_where(each => each.forms == table) else panic("an example was lost")
      for proposal in proposals[..at + 1] {
        expect as_read(proposal.forms) == as_read(examples[proposal.model_index])
      }
    }
  }
}

test "no table is lost or repeated, and those that weren't typed are in order" (seed: u32) {
  copying = each(false, true)
  tables = language(seed, each(scripts), each(Casing.all), copying)
  model = analogy.learn(slots, tables[..12], copying)
  for table in tables[10..] {
    typed = with_capitals(table)
    small = typed.map(form => if is_capitalized(form) { unicode.lower_simple(form) } else { form })
    for given in choices(table).filter(each => each.any(slot => is_capitalized(typed[slot]))) {
      proposals = inflected(model, typed, given).proposals
      supplied = given.sorted().map(slot => typed[slot])
      for proposal in model.inflect(known_from(small, given)).proposals {
        var expected = proposal.forms.map(form => with_typed_capital(form, supplied))
        for slot in given { expected[slot] = typed[slot] }
        expect proposals.any(each => as_read(each.forms) == expected)
      }

      for guess in proposals.filter(each => not each.is_example) {
        expect proposals.count(each => as_read(each.forms) == as_read(guess.forms)) == 1
      }

      examples = model.inflect(known_from(typed, given)).proposals.filter(each => each.is_example)
      expect proposals[..examples.size] == examples
      rest = proposals[examples.size..]
      expect rest.map(evidence).reversed().is_sorted()
      for proposal in rest {
        for slot, form in as_read(proposal.forms) {
          expect form == if given.has(slot) { typed[slot] } else { with_capital(form) }
        }
      }
    }
  }
}

test "a pattern fits whatever it fits without the option, and can be confirmed" (seed: u32) {
  set_time_limit(120s)  // It confirms the forms of every table in every order.
  copying = each(false, true)
  tables = language(seed, each(scripts), each(Casing.all), copying)
  for pattern in analogy.learn(slots, tables[..12], copying).patterns() {
    // Alone, the pattern can't be hidden by another that gives the same table.
    alone = analogy.learn(slots, pattern.indexes.map(at => tables[at]), copying)
    for table in tables[12..] + tables[12..].map(forms => with_capitals(forms)) {
      for given in choices(table) {
        expect alone.inflect(known_from(table, given)).proposals.is_empty()
          or not inflected(alone, table, given).proposals.is_empty()
        expect_confirmed(alone, table, given)
      }
    }
  }
}

fn expect_confirmed(model: Model, table: [Text], given: [Size]) {
  for proposal in inflected(model, table, given).proposals {
    for slot in 0..slots.size {
      if given.has(slot) { continue }
      expect not inflected(model, proposal.forms, [Size(slot)] + given).proposals.is_empty()
      expect_confirmed(model, proposal.forms, [Size(slot)] + given)
    }
  }
}

// The form, and the same with each letter of these alphabets whose capital it starts with.
fn readings(form: Str) -> List<Text> {
  starts = ["a", "b", "c", "i", "ı"].filter_map(letter => {
    form.strip_prefix(unicode.upper(letter)).map(rest => "{letter}{rest}")
  })

  starts + ["{form}"]
}

test "each table is one that its model word's pattern spells, but for its capitals" (seed: u32) {
  copying = each(false, true)
  tables = language(seed, :plain, each(Casing.all), copying)
  model = analogy.learn(slots, tables[..12], copying)
  patterns = model.patterns()
  for table in tables[11..] {
    for given in choices(table) {
      for proposal in inflected(model, with_capitals(table), given).proposals {
        pattern = patterns.first_where(each => each.indexes.has(proposal.model_index))
          else panic("the model word has no pattern")

        [first, second, third] = proposal.forms.map(form => readings(form)) else panic("not three")
        expect proposal.example_count == pattern.indexes.size
        expect first.any(a => second.any(b => third.any(c => spells(pattern, words([a, b, c])))))
      }
    }
  }
}

// Unicode has no capitals past these code points.
fn all_capitals() -> List<Char> {
  letters = List.filled_by(0x20000, code => Char.of(u32(code))).filter_map(letter => letter)
  letters.filter(letter => unicode.lower_char(letter) != letter)
}

test "where only the ending changes, the option changes no letter, whatever the capital" {
  set_time_limit(120s)  // It tries every capital there is.
  model = analogy.learn(slots, [["x", "xy", "xz"]])
  accents = each("", "\u{301}", "\u{307}", "\u{307}\u{301}", "\u{30c}\u{323}", "\u{342}")
  for capital in all_capitals() {
    for word in [unicode.nfc("{capital}{accents}n"), unicode.nfd("{capital}{accents}n")] {
      expect inflected(model, [word], [0]) == model.inflect([(slots[0], word)])
    }
  }
}
