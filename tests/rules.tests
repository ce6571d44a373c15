// Tries the spec's rules on generated languages, against a slow version that tries every stem. It
// uses only what the package shows its callers.
import analogy { Model, Pattern, Proposal }
import random

const slots: List<Text> = ["first", "second", "third"]

fn sounds(edit rng: random.Rng, least: Int, most: Int) -> Text {
  var text = ""
  for _ in 0..least + rng.below(most - least + 1) { text.add(["a", "b", "c"][rng.below(3)]) }
  text
}

// Templates for a stem of two pieces. The last form is sometimes missing.
fn invent_templates(edit rng: random.Rng) -> List<Text> {
  var templates = List<Text>()
  for _ in slots {
    affixes = List.filled_by(3, _ => sounds(edit rng, 0, 1))
    templates.push(affixes[0] + `{1}` + affixes[1] + `{2}` + affixes[2])
  }

  if rng.below(5) == 0 { templates[2] = "" }
  templates
}

// Tables that follow a few patterns, so that words often fit and endings often tie.
fn invent_tables(seed: u32, count: Size) -> List<List<Text>> {
  var rng = random.new(seed)
  classes = List.filled_by(4, _ => invent_templates(edit rng))
  List.filled_by(count, _ => {
    stem = List.filled_by(2, _ => sounds(edit rng, 1, 2))
    filled(classes[rng.below(4)], stem)
  })
}

fn filled(templates: [Text], stem: [Text]) -> List<Text> {
  var forms = copy templates
  for edit form in forms {
    for at, piece in stem { form = form.replace("\{{at + 1}}", piece) }
  }

  forms
}

// Every way to pick `count` pieces out of a word.
fn stems_in(word: Str, count: Int) -> List<List<Text>> {
  if count == 0 { return [[]] }
  var stems = List<List<Text>>()
  for start in 0..word.size {
    for end in start + 1..=word.size {
      for rest in stems_in(word[end..], count - 1) { stems.push(["{word[start..end]}"] + rest) }
    }
  }

  stems
}

// Every table of the pattern that has `table`'s forms in the given slots.
fn fitting_tables(pattern: Pattern, table: [Text], given: [Size]) -> List<List<Text>> {
  stems_in(table[given[0]], pattern.templates[0].count("\{"))
    .map(stem => filled(pattern.templates, stem))
    .filter(forms => given.all(slot => forms[slot] == table[slot]))
}

// The longest shared ending, whether the example has all the given forms, and how many examples.
fn support(model: Model, pattern: Pattern, table: [Text], given: [Size]) -> (Int, Bool, Int) {
  var longest = 0, is_example = false
  for index in pattern.indexes {
    example = model.examples[index]
    if given.all(slot => example[slot] == table[slot]) { is_example = true }
    for slot in given {
      for start in 0..table[slot].size {
        ending = table[slot][start..]
        if example[slot].ends_with(ending) { longest = max(longest, ending.size) }
      }
    }
  }

  (longest, is_example, pattern.indexes.size)
}

fn evidence(proposal: Proposal) -> (Int, Bool, Int) {
  (proposal.shared_ending, proposal.is_example, proposal.example_count)
}

fn inflected(model: Model, table: [Text], given: [Size]) -> analogy.Inflection {
  model.inflect(given.map(slot => (slots[slot], table[slot])))
}

// Only the third form can be missing, so each of these starts with one that exists.
const choices: List<List<Size>> = [[0], [1], [0, 1], [1, 2], [0, 1, 2]]

test "every example follows one pattern, which spells it" (seed: u32) {
  examples = invent_tables(seed, 12)
  patterns = analogy.learn(slots, examples).patterns()
  for index, table in examples {
    [pattern] = patterns.filter(each => each.indexes.has(index)) else panic("not in one pattern")
    expect fitting_tables(pattern, table, [0]).has(table)
  }
}

test "every example is reproduced, ahead of any guess" (seed: u32) {
  examples = invent_tables(seed, 12)
  model = analogy.learn(slots, examples)
  for table in examples {
    for given in choices {
      proposals = inflected(model, table, given).proposals
      at = proposals.find_where(each => each.forms == table) else panic("an example was lost")
      expect proposals[..at + 1].all(each => examples.has(each.forms) and each.is_example)
    }
  }
}

test "proposals are the patterns that fit, in the spec's order" (seed: u32) {
  tables = invent_tables(seed, 15)
  model = analogy.learn(slots, tables[..12])
  patterns = model.patterns()
  for table in tables[11..] {
    for given in choices {
      proposals = inflected(model, table, given).proposals
      expect proposals.map(evidence).reversed().is_sorted()
      expect Set.of(proposals.map(each => each.forms)).size == proposals.size
      for proposal in proposals {
        pattern = patterns.first_where(each => each.indexes.has(proposal.model_index))
          else panic("the model word has no pattern")

        expect fitting_tables(pattern, table, given).has(proposal.forms)
        expect evidence(proposal) == support(model, pattern, table, given)
        expect proposal.model_word == tables[proposal.model_index][0]
      }

      for pattern in patterns {
        fitting = fitting_tables(pattern, table, given)
        least = support(model, pattern, table, given)
        expect fitting.is_empty()
          or proposals.any(each => fitting.has(each.forms) and evidence(each) >= least)
      }
    }
  }
}

test "answering the questions ends in at most one table" (seed: u32) {
  tables = invent_tables(seed, 15)
  model = analogy.learn(slots, tables[..12])
  for table in tables {
    var given: List<Size> = [0]
    while inflected(model, table, given).question is some(name) {
      slot = slots.find(name) else panic("it asked about an unknown slot")
      expect not given.has(slot)
      given.push(slot)
    }

    expect inflected(model, table, given).proposals.size <= 1
  }
}

test "any text at all is reproduced" (rows: List<(Text, Text, Text)>) {
  examples = rows
    .map(((a, b, c)) => List.filled(1, a) + [b, c])
    .filter(forms => forms.any(form => form != ""))

  model = analogy.learn(slots, examples)
  for table in examples {
    for slot, form in table {
      if form != "" {
        expect inflected(model, table, [slot]).proposals.any(each => each.forms == table)
      }
    }
  }
}
