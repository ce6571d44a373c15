// Tries the rules for copying on generated languages, against a list of every variant of every
// pattern.
import analogy { Pattern }
import random
import ./invented { Script, choices, invent_tables, known_from, slots, sounds }
import ./plain { Word, affixes_of, combinations, copied, copy_signs, stems_for, words }

// A pattern with any of its added letters as copies, as the affixes of each slot.
type Variant = List<List<Word>>

fn variant_of(pattern: Pattern) -> Variant { pattern.templates.map(each => affixes_of(each)) }

fn stems_of(variant: Variant, table: [Word]) -> List<List<Word>> {
  stems_for(variant, table, List.filled_by(table.size, slot => Size(slot)))
}

// Every way to read what's left of an affix.
fn affix_variants(left: [Char], is_start: Bool, gap: Int, stem: [Word]) -> List<Word> {
  letter = left.first() else return [[]]
  var signs: Word = [letter]
  if gap == 0 { signs += ['③', '④', '⑤'] }
  if gap > 0 and is_start { signs.push('②') }
  if gap > 0 and gap == stem.size { signs.push('①') }

  var found = List<Word>()
  for sign in signs {
    letters = copied(sign, stem, gap) else continue
    if left.first_items(letters.size) != letters { continue }
    for rest in affix_variants(left[letters.size..], false, gap, stem) { found.push([sign] + rest) }
  }

  found
}

// Every way to read a pattern's added letters as copies, wherever its word's stem is cut.
fn variants(own: Variant, table: [Word]) -> List<Variant> {
  Set.of(stems_of(own, table).flat_map(stem => combinations(own.map(affixes => {
    combinations(List.filled_by(affixes.size, gap => affix_variants(affixes[gap], true, gap, stem)))
  })))).keys()
}

// The least preferred copy first. The lesser list is the preferred variant.
fn copies_in(variant: Variant) -> Word {
  variant
    .flat_map(affixes => affixes.join([]))
    .filter(sign => copy_signs.has(sign))
    .sorted()
    .reversed()
}

// A variant of the pattern of `owner`, and the words of the groups that it spells.
data Merger { owner: Pattern, variant: Variant, words: List<Size> }

fn mergers(groups: [Pattern], tables: [List<Word>]) -> List<Merger> {
  groups.flat_map(owner => variants(variant_of(owner), tables[owner.indexes[0]]).map(variant => {
    spelled = groups.filter(group => group.indexes.all(at => spells(variant, tables[at])))
    Merger { owner, variant, words: spelled.flat_map(group => group.indexes).sorted() }
  }))
}

fn spells(variant: Variant, table: [Word]) -> Bool { not stems_of(variant, table).is_empty() }

fn Merger.is_possible(self) -> Bool {
  @words.has(@owner.indexes[0]) and @words.size > @owner.indexes.size
}

fn expect_merged(examples: [List<Text>]) {
  names = slots[..examples[0].size]
  tables = examples.map(forms => words(forms))
  learned = analogy.learn(names, examples, copying: true).patterns()
  var left = analogy.learn(names, examples).patterns(), made = 0
  var possible = mergers(left, tables)
  loop {
    possible.retain(each => each.is_possible())
    best = copy possible.min_by(each => (-each.words.size, each.words, copies_in(each.variant)))
      else break
    pattern = learned.first_where(each => each.indexes == best.words) else panic("not merged")
    expect possible.any(each => each.words == best.words and each.variant == variant_of(pattern))
    expect copies_in(variant_of(pattern)) == copies_in(best.variant)
    expect_no_constant_copy(variant_of(pattern), best.words.map(at => tables[at]))
    left.retain(group => not best.words.has(group.indexes[0]))
    for edit merger in possible { merger.words.retain(at => not best.words.has(at)) }
    made += 1
  }

  expect left.all(group => learned.has(group)) and learned.size == left.size + made

  // Nor could the merged groups be merged again.
  expect made == 0 or not mergers(learned, tables).any(each => each.is_possible())
}

fn expect_no_constant_copy(variant: Variant, tables: [List<Word>]) {
  stems = tables.map(table => stems_of(variant, table)[0])
  for affixes in variant {
    for gap, affix in affixes {
      for sign in affix.filter(sign => copy_signs.has(sign)) {
        expect Set.of(stems.map(stem => copied(sign, stem, gap))).size > 1
      }
    }
  }
}

test "groups are merged as the rules say, of all the ways in which they could be" (seed: u32) {
  set_time_limit(120s)  // The slow version tries every variant on every word.
  expect_merged(invent_tables(seed, each(Script.plain, :accents), 8, copying: true))
}

// Short words of two or three letters, so that most of what's added could be several copies.
fn ambiguous_tables(seed: u32, letters: [Text], count: Size) -> List<List<Text>> {
  var rng = random.new(seed)
  List.filled_by(count, _ => {
    root = sounds(edit rng, letters, 1, 4)
    at = rng.below(root.size + 1)
    added = if rng.below(3) == 0 { root } else { sounds(edit rng, letters, 1, 2) }
    [root, root[..at] + added + root[at..]]
  })
}

test "and so they are where most words could join several mergers" (seed: u32) {
  letters: List<Text> = ["a", "b", "c"]
  expect_merged(ambiguous_tables(seed, letters[..each(2, 3)], each(3, 6, 12)))
}

test "copying only merges, and changes no answer unless it does" (seed: u32) {
  tables = invent_tables(seed, each(Script.all), 9, copying: each(false, true))
  plain = analogy.learn(slots, tables[..6])
  copying = analogy.learn(slots, tables[..6], copying: true)
  merged = copying.patterns()
  for group in plain.patterns() {
    expect merged.any(pattern => group.indexes.all(at => pattern.indexes.has(at)))
  }

  if merged.size < plain.patterns().size { return }
  expect merged == plain.patterns()
  for table in tables {
    for given in choices(table) {
      expect copying.inflect(known_from(table, given)) == plain.inflect(known_from(table, given))
    }
  }
}
