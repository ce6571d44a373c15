// Tries rule 6 on generated languages, without taking the package's grouping as given.
import analogy
import random
import ../core/samples { every_stem }
import ./invented { Script, invent_tables, slots, sounds }
import ./plain { Word, combinations, spells, stems_for, words }

// Two-form tables that differ by "ab" or "ba", so that most can be separated in several ways.
fn ambiguous_tables(seed: u32, count: Size) -> List<List<Text>> {
  var rng = random.new(seed)
  List.filled_by(count, _ => {
    head = sounds(edit rng, ["a", "b", "c"], 1, 2)
    tail = sounds(edit rng, ["a", "b", "c"], 1, 2)
    [head + tail, head + ["ab", "ba"][rng.below(2)] + tail]
  })
}

// No pattern spells all the words of another, or would be the larger if it took those it spells.
fn expect_merged(examples: [List<Text>]) {
  tables = examples.map(forms => words(forms))
  patterns = analogy.learn(slots[..examples[0].size], examples).patterns()
  for pattern in patterns {
    for other in patterns.filter(other => other != pattern) {
      taken = other.indexes.count(at => spells(pattern, tables[at]))
      expect taken < other.indexes.size
      expect taken == 0 or pattern.indexes.size + taken <= other.indexes.size
    }
  }
}

test "no two patterns are kept where one of them would do" (seed: u32) {
  expect_merged(invent_tables(seed, each(Script.all), 20))
}

test "nor where most words fit several patterns" (seed: u32) {
  expect_merged(ambiguous_tables(seed, each(6, 20)))
}

// Each word's own pattern is the one that's learned from it alone. It may only be passed over if
// one of the words that it spells went to a pattern with at least as many.
fn expect_every_word_heard(examples: [List<Text>]) {
  names = slots[..examples[0].size]
  tables = examples.map(forms => words(forms))
  patterns = analogy.learn(names, examples).patterns()
  for example in examples {
    own = analogy.learn(names, [example]).patterns()[0]
    spelled = tables.map(table => spells(own, table))
    expect patterns.any(pattern => {
      pattern.indexes.any(at => spelled[at]) and pattern.indexes.size >= spelled.count(each => each)
    })
  }
}

test "no word's own pattern would have merged more words" (seed: u32) {
  expect_every_word_heard(invent_tables(seed, each(Script.all), 12))
}

test "nor would it where most words fit several patterns" (seed: u32) {
  expect_every_word_heard(ambiguous_tables(seed, each(4, 6, 12)))
}

// The affixes and most stems are made of the same three letters, so a word alone may suggest any of
// several patterns. But one word of each class has letters of its own, and can't be misread.
test "the words that were made by one rule share a pattern, in whatever order they come" (
  seed: u32,
) {
  var rng = random.new(seed), labeled = List<(Text, List<Text>)>()
  letters: List<Text> = ["a", "b", "c"]
  for mark in ["X", "Y", "Z"] {
    var class = List.filled_by(3, _ => List.filled_by(3, _ => sounds(edit rng, letters, 0, 2)))
    class[rng.below(3)][rng.below(3)].add(mark)
    var stems = List.filled_by(5, _ => List.filled_by(2, _ => sounds(edit rng, letters, 1, 2)))
    stems.push(["defghij", "klmnopq"])
    for stem in stems {
      labeled.push((mark, class.map(each => each[0] + stem[0] + each[1] + stem[1] + each[2])))
    }
  }

  rng.shuffle(edit labeled)
  patterns = analogy.learn(slots, labeled.map(each => each.1)).patterns()
  expect patterns.size == 3
  for pattern in patterns {
    expect pattern.indexes.size == 6
    expect pattern.indexes.all(at => labeled[at].0 == labeled[pattern.indexes[0]].0)
  }
}

// Every way to find the stem in a form, as the affixes that are left around its pieces.
fn placings(form: [Char], stem: [Word]) -> List<List<Word>> {
  piece = stem.first() else return [[copy form]]
  var found = List<List<Word>>()
  for end in piece.size..=form.size {
    start = end - piece.size
    if form[start..end] != piece { continue }
    for rest in placings(form[end..], stem[1..]) { found.push([copy form[..start]] + rest) }
  }

  found
}

fn merit(stem: [Word]) -> (Int, Int) { (stem.sum(piece => piece.size), -stem.size) }

// The longest stems, in the fewest pieces.
fn best_stems(table: [Word]) -> List<List<Word>> {
  shortest = table.min_by(form => form.size) else panic("a table has a form")
  stems = Set.of(every_stem(shortest))
    .keys()
    .filter(stem => { table.all(form => not placings(form, stem).is_empty()) })

  best = stems.map(stem => merit(stem)).max()
  stems.filter(stem => merit(stem) == best)
}

// Here no word has letters of its own, so it may be that none suggests the rule by itself.
test "words that one pattern spells, each by a best stem, make one pattern in any order" (
  seed: u32,
) {
  var rng = random.new(seed)
  letters = ["a", "b", "c", "d"].map(letter => "{letter}")[..each(2, 4)]
  piece_count = 1 + rng.below(3)
  var rule = List.filled_by(each(2, 3, 30), _ => {
    List.filled_by(piece_count + 1, _ => sounds(edit rng, letters, 0, 1))
  })

  var stems = List.filled_by(8, _ => {
    List.filled_by(piece_count, _ => sounds(edit rng, letters, 1, 4 - piece_count))
  })

  stems.retain(stem => merit(best_stems(words(table_from(rule, stem)))[0]) == merit(words(stem)))
  for count in 1..=stems.size {
    rng.shuffle(edit rule)
    rng.shuffle(edit stems)
    names = List.filled_by(rule.size, slot => "slot {slot}")
    examples = stems[..count].map(stem => table_from(rule, stem))
    expect analogy.learn(names, examples).patterns().size == 1
  }
}

fn table_from(rule: [List<Text>], stem: [Text]) -> List<Text> {
  rule.map(affixes => {
    affixes[0] + List.filled_by(stem.size, at => stem[at] + affixes[at + 1]).join("")
  })
}

// Words whose second form has the letters of the first in another order, so that most have several
// best stems, and no two patterns can be told apart by the letters that they add.
fn shuffled_tables(seed: u32, count: Size) -> List<List<Text>> {
  var rng = random.new(seed)
  List.filled_by(count, _ => {
    first = sounds(edit rng, ["a", "b", "c"], 2, 5)
    var letters = first.char_list().map(letter => "{letter}")
    rng.shuffle(edit letters)
    [first, letters.join("") + "a"]
  })
}

test "no pattern of any of a word's best stems would have merged more words" (seed: u32) {
  examples = shuffled_tables(seed, each(3, 10))
  tables = examples.map(forms => words(forms))
  patterns = analogy.learn(slots[..2], examples).patterns()
  for table in tables {
    for stem in best_stems(table) {
      for templates in combinations(table.map(form => placings(form, stem))) {
        spelled = tables.map(other => not stems_for(templates, other, [0, 1]).is_empty())
        count = spelled.count(each => each)
        expect patterns.any(
          each => each.indexes.any(at => spelled[at]) and each.words.size >= count
        )
      }
    }
  }
}
