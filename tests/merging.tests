// Tries rule 6 on generated languages, without taking the package's grouping as given.
import analogy
import random
import ./invented { Script, invent_tables, slots, sounds }
import ./plain { spells, words }

// Two-form tables that differ by "ab" or "ba", so that most can be separated in several ways.
fn ambiguous_tables(seed: u32, count: Size) -> List<List<Text>> {
  var rng = random.new(seed)
  List.filled_by(count, _ => {
    head = sounds(edit rng, ["a", "b", "c"], 1, 2)
    tail = sounds(edit rng, ["a", "b", "c"], 1, 2)
    [head + tail, head + ["ab", "ba"][rng.below(2)] + tail]
  })
}

// No pattern spells all the words of another, or would be the larger if it took those it spells.
fn expect_merged(examples: [List<Text>]) {
  tables = examples.map(forms => words(forms))
  patterns = analogy.learn(slots[..examples[0].size], examples).patterns()
  for pattern in patterns {
    for other in patterns.filter(other => other != pattern) {
      taken = other.indexes.count(at => spells(pattern, tables[at]))
      expect taken < other.indexes.size
      expect taken == 0 or pattern.indexes.size + taken <= other.indexes.size
    }
  }
}

test "no two patterns are kept where one of them would do" (seed: u32) {
  expect_merged(invent_tables(seed, each(Script.all), 20))
}

test "nor where most words fit several patterns" (seed: u32) {
  expect_merged(ambiguous_tables(seed, each(6, 20)))
}

// Each word's own pattern is the one that's learned from it alone. It may only be passed over if
// one of the words that it spells went to a pattern with at least as many.
fn expect_every_word_heard(examples: [List<Text>]) {
  names = slots[..examples[0].size]
  tables = examples.map(forms => words(forms))
  patterns = analogy.learn(names, examples).patterns()
  for example in examples {
    own = analogy.learn(names, [example]).patterns()[0]
    spelled = tables.map(table => spells(own, table))
    expect patterns.any(pattern => {
      pattern.indexes.any(at => spelled[at]) and pattern.indexes.size >= spelled.count(each => each)
    })
  }
}

test "no word's own pattern would have merged more words" (seed: u32) {
  expect_every_word_heard(invent_tables(seed, each(Script.all), 12))
}

test "nor would it where most words fit several patterns" (seed: u32) {
  expect_every_word_heard(ambiguous_tables(seed, each(4, 6, 12)))
}

// The affixes and most stems are made of the same three letters, so a word alone may suggest any of
// several patterns. But one word of each class has letters of its own, and can't be misread.
test "the words that were made by one rule share a pattern, in whatever order they come" (
  seed: u32,
) {
  var rng = random.new(seed), labeled = List<(Text, List<Text>)>()
  letters: List<Text> = ["a", "b", "c"]
  for mark in ["X", "Y", "Z"] {
    var class = List.filled_by(3, _ => List.filled_by(3, _ => sounds(edit rng, letters, 0, 2)))
    class[rng.below(3)][rng.below(3)].add(mark)
    var stems = List.filled_by(5, _ => List.filled_by(2, _ => sounds(edit rng, letters, 1, 2)))
    stems.push(["defghij", "klmnopq"])
    for stem in stems {
      labeled.push((mark, class.map(each => each[0] + stem[0] + each[1] + stem[1] + each[2])))
    }
  }

  rng.shuffle(edit labeled)
  patterns = analogy.learn(slots, labeled.map(each => each.1)).patterns()
  expect patterns.size == 3
  for pattern in patterns {
    expect pattern.indexes.size == 6
    expect pattern.indexes.all(at => labeled[at].0 == labeled[pattern.indexes[0]].0)
  }
}
