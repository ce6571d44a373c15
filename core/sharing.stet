// Finds the patterns that words share by a stem which ties with the one that they have alone.
//
// Fahima and yafhamu share f+a+m, but also f+h+m and a+h+m, and only other verbs can show which is
// the stem. A form may have a stem in several places too, so a word with many forms has
// exponentially many patterns. Those aren't listed. They're drafted one slot at a time, and a draft
// is dropped as soon as an earlier suggestion has all the words that it may still spell.

import ./affix { affix_of }
import ./fit { KnownForm, are_usable, fit }
import ./letters { Letters, occurs_at }
import ./pattern { Pattern, Table, Template }
import ./stem { Stem, find_from }
import ./ties { Layout, layouts_of, tied_stems, width_for }

// A layout for each slot, and the examples that it spells in the slots that are settled.
data Draft { layouts: List<Layout>, examples: List<Size> }

// For each example, the numbers of the suggestions that spell it.
type Suggested { numbers: Map<Size, Set<Size>> = Map(), count: Size = 0 }

// Returns more patterns to suggest, each with its word's stem. The examples of `batch` have their
// own `stems`, and `spelled` has the examples of each pattern that's been suggested already.
pub fn shared_patterns(
  tables: [Table],
  batch: [Size],
  stems: [Stem],
  spelled: [List<Size>],
) -> List<(Pattern, Stem)> {
  proved require stems.size <= batch.size and are_among(batch, tables)
  proved require every table in tables { table.size == tables[0].size }

  var suggested = Suggested {}
  for examples in spelled { suggested.add(examples) }

  letters = batch.map(example => letter_bits(tables[example]))
  var tried = Set<List<List<Layout>>>(), found = List<(Pattern, Stem)>()
  for at, own in stems {
    table = tables[batch[at]]
    width = width_for(table)
    for stem in tied_stems(table, own, width) {
      choices = table.map(form => layouts_of(form, stem, width))
      if not tried.add(choices) { continue }
      layouts = choices.filter_map(each => each.first())
      examples = with_letters(letter_bits(layouts.flat_map(layout => layout)), batch, letters)
        .filter(example => may_fit(tables[example], choices))

      for draft in finished(Draft { layouts, examples }, choices, tables, suggested, width) {
        if suggested.covers(draft.examples) { continue }
        found.push((pattern_of(draft.layouts) else continue, stem))
        if draft.examples.size == batch.size { return found }
        suggested.add(draft.examples)
      }
    }
  }

  found
}

// Has a bit for each of the letters, which it shares with other letters.
fn letter_bits(parts: [Letters]) -> u64 {
  var bits: u64 = 0
  for part in parts {
    for letter in part { bits |= u64(1) << (Int(letter) % 64) }
  }

  bits
}

// A word needs every letter that a pattern adds, which rules out most words for very little work.
fn with_letters(needed: u64, batch: [Size], letters: [u64]) -> List<Size> {
  proved require letters.size == batch.size
  claim every example in result { batch.has(example) }

  var found = List<Size>()
  for at, bits in letters {
    if (bits & needed) == needed { found.push(batch[at]) }
  }

  found
}

// Whether each form has the affixes of one of its slot's layouts. That's far less work than a
// fit, and rules out most of the words that are left.
fn may_fit(table: [Letters], choices: [List<Layout>]) -> Bool {
  proved require table.size == choices.size

  for slot, form in table {
    if not choices[slot].any(layout => has_affixes(form, layout)) { return false }
  }

  true
}

fn has_affixes(form: [Char], layout: [Letters]) -> Bool {
  prefix = layout.first() else return form.is_empty()
  suffix = layout[layout.size - 1]
  occurs_at(form, prefix, 0)
    and occurs_at(form, suffix, form.size - suffix.size)
    and layout.all(affix => find_from(form, affix, 0) is not none)
}

// Chooses a layout for each slot that has several. The drafts with the most words come first.
fn finished(
  take first: Draft,
  choices: [List<Layout>],
  tables: [Table],
  suggested: Suggested,
  width: Size,
) -> List<Draft> {
  proved require first.layouts.size == choices.size and are_among(first.examples, tables)

  if suggested.covers(first.examples) { return [] }
  var is_settled = choices.map(layouts => layouts.size == 1)
  first.narrow(tables, is_settled)
  var drafts: List<Draft> = [first]
  for slot, layouts in choices {
    if layouts.size == 1 { continue }
    is_settled[slot] = true
    var next = List<Draft>()
    for draft in drafts.filter(each => not suggested.covers(each.examples)) {
      for layout in layouts {
        var chosen = copy draft
        chosen.layouts[slot] = layout
        chosen.narrow(tables, is_settled)
        if not suggested.covers(chosen.examples) { next.push(chosen) }
      }
    }

    next.sort_by(draft => -draft.examples.size)
    drafts = without_repeats(next, tables, is_settled, width)
  }

  drafts
}

fn Draft.narrow(edit self, tables: [Table], is_settled: [Bool]) {
  pattern = pattern_of(@layouts) else return
  @examples.retain(example => {
    known = settled_forms(tables[example], is_settled)
    known.is_empty() or fit(pattern, known) is not none
  })
}

// Drafts that spell the same words from the same stems can go on in the same ways.
fn without_repeats(
  take drafts: List<Draft>,
  tables: [Table],
  is_settled: [Bool],
  width: Size,
) -> List<Draft> {
  if drafts.size < 2 { return drafts }
  var seen = Set<List<(Size, List<Stem>)>>(), kept = List<Draft>()
  for draft in take drafts {
    if kept.size == width { break }
    pattern = pattern_of(draft.layouts) else continue
    stems = draft.examples.filter_map(example => {
      known = settled_forms(tables[example], is_settled)
      (example, (try fit(pattern, known)).stems(width))
    })

    if seen.add(stems) { kept.push(draft) }
  }

  kept
}

// Leaves out the forms that the word lacks, since every word of a batch lacks the same ones.
fn settled_forms(table: [Letters], is_settled: [Bool]) -> List<KnownForm> {
  var known = List<KnownForm>()
  for slot, letters in table {
    if is_settled[slot] and not letters.is_empty() { known.push(KnownForm { slot, letters }) }
  }

  known
}

fn pattern_of(layouts: [Layout]) -> Pattern? {
  templates = layouts.map(layout => {
    if layout.is_empty() { none } else { some(Template.new(layout.map(each => affix_of(each)))) }
  })

  Pattern.of((try layouts.first_where(layout => not layout.is_empty())).size - 1, templates)
}

fn Suggested.add(edit self, examples: [Size]) {
  for example in examples { @numbers.get_or_insert(example, Set()).add(@count) }
  @count += 1
}

// Whether one suggestion spells all the examples.
fn Suggested.covers(self, examples: [Size]) -> Bool {
  first = examples.first() else return true
  numbers = @numbers.get(first) else return false
  numbers.any(number => examples.all(example => @numbers.get(example)?.has(number) == true))
}

spec fn are_among(examples: [Size], tables: [Table]) -> Bool {
  every example in examples { example < tables.size }
}
