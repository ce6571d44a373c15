// Tries the rules for where a change goes on generated languages, by listing every place that fits.
import analogy { Pattern }
import random
import ./invented { choices, known_from, slots, sounds }
import ./plain {
  Word, affixes_of, as_read, evident_stems, fitting_stems, possible_stems, spellings, table_of,
  words, written,
}

// What a language's rule puts between two pieces of a stem, in each slot.
const changes: List<List<Text>> = [["", "X", "X"], ["", "", "Y"], ["Z", "", "Z"], ["a", "U", "a"]]

// The acute joins an "o" or an "ê", and not an "x" or a "q".
const tone_changes: List<List<Text>> = [["", "\u{301}", "X"], ["\u{301}", "", ""], ["", "Y", "Y"]]

// Words of one rule, which has one or two changes and depends only on the seed and the `kinds`. The
// last word ends in the first.
fn invent_words(seed: u32, kinds: [List<Text>], letters: [Text], count: Size) -> List<List<Text>> {
  var rng = random.new(seed)
  rule = List.filled_by(1 + rng.below(2), _ => kinds[rng.below(kinds.size)])
  tables = List.filled_by(count, _ => {
    var table = List.filled(slots.size, sounds(edit rng, letters, 1, 2))
    for change in rule {
      piece = sounds(edit rng, letters, 1, 3)
      table = List.filled_by(slots.size, slot => table[slot] + change[slot] + piece)
    }

    table
  })

  prefix = sounds(edit rng, letters, 1, 3)
  tables + [tables[0].map(form => prefix + form)]
}

// A stem's letters before one of its pieces, and those from there on.
data Cut { before: Word, after: Word }

fn cut_of(stem: [Word], piece: Int) -> Cut {
  Cut { before: stem[..piece].join([]), after: stem[piece..].join([]) }
}

fn is_infix(pattern: Pattern, piece: Int) -> Bool {
  piece > 0 and pattern.templates.any(template => affixes_of(template)[piece].is_empty())
}

// Where each example counts as being cut before the piece, given all the stems that it has. Returns
// none if that depends on which of them was learned, which callers can't see.
fn cuts_before(piece: Int, pattern: Pattern, stems: [List<List<Word>>]) -> List<Cut>? {
  var cuts = stems.map(each => Set.of(each.map(stem => cut_of(stem, piece))).keys())
  shared = cuts[0]
    .map(cut => cut.before.size)
    .filter(place => cuts.all(each => each.any(cut => cut.before.size == place)))

  if is_infix(pattern, piece) and shared.min() is some(earliest) {
    for edit each in cuts { each.retain(cut => cut.before.size == earliest) }
  }

  if cuts.all(each => each.size == 1) { cuts.map(each => each[0]) } else { none }
}

// The stem that the rules choose from those that fit. For each piece, `cuts` has those of the
// pattern's examples, of which the one at `model` is the model word.
fn chosen(
  take fitting: List<List<Word>>,
  pattern: Pattern,
  cuts: [List<Cut>],
  model: Int,
  ends_in_model: Bool,
) -> List<Word> {
  are_different = cuts.any(each => Set.of(each).size >= 2)
  for piece in reverse 1..cuts.size {
    lead = cuts[piece][model].before
    after_lead = fitting.filter(stem => cut_of(stem, piece).before == lead)
    if not is_infix(pattern, piece)
        and are_different
        and not ends_in_model
        and cuts[piece].all(cut => cut.before == lead)
        and not after_lead.is_empty() {
      fitting = after_lead
    }
  }

  for piece in reverse 1..cuts.size {
    letter = cuts[piece][model].after[0]
    before_letter = fitting.filter(stem => stem[piece][0] == letter)
    if is_infix(pattern, piece)
        and are_different
        and cuts[piece].all(cut => cut.after[0] == letter)
        and not before_letter.is_empty() {
      fitting = before_letter
    }
  }

  for piece in reverse 1..cuts.size {
    is_from_start = is_infix(pattern, piece)
      and not ends_in_model
      and Set.of(cuts[piece].map(cut => cut.before.size)).size == 1
      and Set.of(cuts[piece].map(cut => cut.after.size)).size > 1

    misses = fitting.map(stem => {
      (cut, like) = (cut_of(stem, piece), cuts[piece][model])
      miss = if is_from_start {
        cut.before.size - like.before.size
      } else {
        cut.after.size - like.after.size
      }

      (miss.abs(), cut.after.size)
    })

    fitting = List
      .filled_by(fitting.size, at => at)
      .filter(at => misses[at] == misses.min())
      .map(at => fitting[at])
  }

  fitting[0]
}

fn expect_placed(examples: [List<Text>], asked: [List<Text>], copying: Bool = false) {
  model = analogy.learn(slots, examples, copying)
  for pattern in model.patterns() {
    stems = pattern.indexes.map(at => fitting_stems(pattern, words(examples[at]), [0, 1, 2]))
    known = List.filled_by(stems[0][0].size, piece => cuts_before(piece, pattern, stems))
    cuts = known.filter_map(each => each)
    if cuts.size < known.size { continue }
    for table in asked {
      for given in choices(table) {
        for proposal in model.inflect(known_from(table, given)).proposals {
          at = pattern.indexes.find(proposal.model_index) else continue
          if proposal.is_example { continue }
          forms = words(table)
          like = words(examples[proposal.model_index])
          possible = possible_stems(pattern, forms.map(form => spellings(form)), given)
          stem = chosen(
            evident_stems(possible, pattern, forms, given),
            pattern,
            cuts,
            at,
            given.any(slot => forms[slot].last_items(like[slot].size) == like[slot]),
          )

          expect as_read(proposal.forms) == written(table_of(pattern, stem))
        }
      }
    }
  }
}

test "a change goes where the rules put it, of all the places that fit" (seed: u32) {
  tables = invent_words(seed, changes, ["a", "b"], 8)
  expect_placed(tables[..each(1, 2, 3)], tables[3..])
}

// These are made of the stems' own letters, so an example can often be cut in several places.
const hidden_changes: List<List<Text>> = [["", "a", "a"], ["", "ab", ""], ["ba", "", "ba"]]

test "so does an infix that the examples can have in several places, in any order" (seed: u32) {
  tables = invent_words(seed, hidden_changes, ["a", "b", "a", "c"], 7)
  var examples = copy tables[..each(1, 2, 3)], rng = random.new(seed)
  for _ in 0..examples.size {
    rng.shuffle(edit examples)
    expect_placed(examples, tables[3..])
  }
}

test "so does a mark, whether or not it has joined its letter" (seed: u32) {
  examples = invent_words(seed, tone_changes, ["x", "q"], 3)
  expect_placed(
    examples[..each(1, 2, 3)],
    invent_words(seed, tone_changes, ["x", "o", "\u{ea}"], 4),
  )
}

// A "2" doubles the letter before it.
const copy_changes: List<List<Text>> = [
  ["", "2", "X"],
  ["2", "", "2Y"],
  ["", "Z", "Z"],
  ["", "2", "\u{301}"],
]

// The last form also starts with a copy of its first letter.
fn with_copies(table: [Text]) -> List<Text> {
  forms = table.map(form => {
    letters = form.char_list()
    List
      .filled_by(letters.size, at => "{letters[if letters[at] == '2' { at - 1 } else { at }]}")
      .join("")
  })

  [forms[0], forms[1], "{forms[2].char_list()[0]}{forms[2]}"]
}

test "so does a doubled letter, and an infix in a pattern with copies" (seed: u32) {
  examples = invent_words(seed, copy_changes, ["x", "q"], 4).map(table => with_copies(table))
  asked = invent_words(seed, copy_changes, ["x", "o"], 4).map(table => with_copies(table))
  expect_placed(examples[..each(2, 3, 4)], asked, copying: true)
}

// No change here is an infix but the last, and the acute joins an "o".
const lead_changes: List<List<Text>> = [
  ["a", "U", "a"],
  ["x", "Y", "\u{301}"],
  ["\u{301}", "Z", "Z"],
  ["", "a", "W"],
]

// Words of one rule with up to three changes. They all have the same first pieces, though in the
// words after the first `count` a letter of those is sometimes another.
fn invent_like_words(seed: u32, letters: [Text], count: Size) -> List<List<Text>> {
  var rng = random.new(seed)
  rule = List.filled_by(1 + rng.below(3), _ => lead_changes[rng.below(lead_changes.size)])
  shared = List.filled_by(1 + rng.below(rule.size), _ => sounds(edit rng, letters, 1, 2))
  List.filled_by(count + 4, at => {
    var stem = shared + rule[shared.size - 1..].map(_ => sounds(edit rng, letters, 1, 2))
    if at >= count {
      if rng.below(3) == 0 {
        stem[rng.below(shared.size)] = sounds(edit rng, letters, 1, 2)
      }

      // The ending repeats the changes, so that they fit there too.
      slot = rng.below(slots.size)
      for change in rule {
        stem[rule.size].add(change[slot] + sounds(edit rng, letters, 1, 1))
      }
    }

    List.filled_by(slots.size, slot => {
      stem[0] + List.filled_by(rule.size, gap => rule[gap][slot] + stem[gap + 1]).join("")
    })
  })
}

test "so does a change that has the same letters before it in every example" (seed: u32) {
  count = each(1, 2, 3)
  tables = invent_like_words(seed, ["x", each("a", "o")], count)
  endings = tables[0].map(form => tables[count][0] + form)
  expect_placed(tables[..count], tables[count..] + [endings])
}
