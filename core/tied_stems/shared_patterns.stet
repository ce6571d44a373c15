// Finds the patterns that words share by a stem which ties with the one that they have alone.
//
// Fahima and yafhamu share f+a+m, but also f+h+m and a+h+m, and only other verbs can show which is
// the stem. A form may have a stem in several places too, so a word with many forms has
// exponentially many patterns. Those aren't listed. They're drafted one slot at a time, and a draft
// is dropped as soon as an earlier suggestion has all the words that it may still spell.

import ../affix { affix_of }
import ../fit { KnownForm, all_forms, fit }
import ../letters { Letters, occurs_at }
import ../members { Member, is_suggestible, stem_is_short }
import ../pattern { Pattern, Separation, Table, Template, are_words }
import ../stem { Stem, find_from }
import ./separations { Layout, layouts_of, limit_for, tied_stems }

// A layout for each slot, which is empty until it's chosen, and the examples that those spell.
data Draft { layouts: List<Layout>, examples: List<Size> }

// For each example, all the examples of each suggestion that spells it.
type Suggested { by_example: Map<Size, List<Frozen<Set<Size>>>> = Map() }

// An example, with what `letter_bits` gives for its forms.
data Word { example: Size, bits: u64 }

// Returns more patterns to suggest, each with the stem of the first example that it spells. `own`
// has the examples of `batch` with the stems that they have alone, and `spelled` has the examples
// of each pattern that's been suggested already.
pub fn shared_patterns(
  tables: [Table],
  batch: [Size],
  own: [Member],
  spelled: [List<Size>],
) -> List<Separation> {
  proved require are_words(tables) and are_among(batch, tables)
  proved require every member in own { member.example < tables.size }
  claim every each in result { is_suggestible(each, batch, tables) }

  var suggested = Suggested {}
  for examples in spelled { suggested.add(examples) }

  words = batch.map(example => Word { example, bits: letter_bits(tables[example]) })
  var tried = Set<List<List<Layout>>>(), found = List<Separation>()
  for member in own {
    table = tables[member.example]
    limit = limit_for(table)
    for stem in tied_stems(table, member.stem, limit) {
      choices = table.map(form => layouts_of(form, stem, limit))
      if not tried.add(choices) { continue }
      for draft in finished(choices, candidates(choices, words, tables), tables, suggested, limit) {
        if suggested.covers(draft.examples) { continue }
        found.push(draft.separation(tables) else continue)
        if draft.examples.size == batch.size { return found }
        suggested.add(draft.examples)
      }
    }
  }

  found
}

// A finished draft's pattern, with its first example cut as early as it can be.
fn Draft.separation(self, tables: [Table]) -> Separation? {
  proved require are_words(tables) and are_among(@examples, tables)
  proved require every table in tables { table.size == @layouts.size }
  claim if result is some(first) { is_suggestible(first, @examples, tables) }

  pattern = try pattern_of(@layouts)
  table = tables[try @examples.first()]
  stem = (try fit(pattern, all_forms(table))).stem_near(List.filled(pattern.piece_count, 0))
  proof stem_is_short(pattern, stem, table)
  Separation { pattern, stem }
}

// Rules out most examples for far less work than a fit.
fn candidates(choices: [List<Layout>], words: [Word], tables: [Table]) -> List<Size> {
  proved require every word in words { word.example < tables.size }
  proved require every table in tables { table.size == choices.size }
  claim every example in result {
    any word in words { word.example == example }
  }

  // All the layouts of a form add the same letters.
  added = letter_bits(choices.flat_map(layouts => layouts.first_items(1).join([])))
  var found = List<Size>()
  for word in words {
    if (word.bits & added) == added and may_fit(tables[word.example], choices) {
      found.push(word.example)
    }
  }

  found
}

// Has a bit for each of the letters, which it shares with other letters.
fn letter_bits(parts: [Letters]) -> u64 {
  var bits: u64 = 0
  for part in parts {
    for letter in part { bits |= u64(1) << (Int(letter) % 64) }
  }

  bits
}

// Whether each form has the affixes of one of its slot's layouts.
fn may_fit(table: [Letters], choices: [List<Layout>]) -> Bool {
  proved require table.size == choices.size

  for slot, form in table {
    if not choices[slot].any(layout => has_affixes(form, layout)) { return false }
  }

  true
}

fn has_affixes(form: [Char], layout: [Letters]) -> Bool {
  prefix = layout.first() else return form.is_empty()
  suffix = layout[layout.size - 1]
  occurs_at(form, prefix, 0)
    and occurs_at(form, suffix, form.size - suffix.size)
    and layout.all(affix => find_from(form, affix, 0) is not none)
}

// Chooses a layout for each slot that has several. The drafts with the most words come first.
fn finished(
  choices: [List<Layout>],
  examples: [Size],
  tables: [Table],
  suggested: Suggested,
  limit: Size,
) -> List<Draft> {
  proved require are_among(examples, tables)

  if suggested.covers(examples) { return [] }
  settled = choices.map(layouts => if layouts.size == 1 { layouts[0] } else { Layout() })
  var drafts: List<Draft> = [Draft.new(settled, examples, tables)]
  for slot, layouts in choices {
    invariant every draft in drafts {
      draft.layouts.size == choices.size and are_among(draft.examples, tables)
    }

    if layouts.size == 1 { continue }
    drafts = drafts.flat_map(draft => draft.with_each(layouts, slot, tables, suggested))
    drafts.sort_by(draft => -draft.examples.size)
    drafts = without_repeats(drafts, tables, limit)
  }

  drafts
}

// Keeps the examples that the layouts spell. That's all of them if none has been chosen.
fn Draft.new(layouts: [Layout], examples: [Size], tables: [Table]) -> Draft {
  proved require are_among(examples, tables)
  claim result.layouts.size == layouts.size and are_among(result.examples, tables)

  pattern = pattern_of(layouts) else return Draft { layouts, examples }
  spelled = examples.filter(example => not stems_of(tables[example], pattern, 1).is_empty())
  Draft { layouts, examples: spelled }
}

// Returns a draft for each of the slot's layouts that may still lead to a new suggestion.
fn Draft.with_each(
  self,
  layouts: [Layout],
  slot: Size,
  tables: [Table],
  suggested: Suggested,
) -> List<Draft> {
  proved require slot < @layouts.size and are_among(@examples, tables)
  claim every draft in result {
    draft.layouts.size == @layouts.size and are_among(draft.examples, tables)
  }

  if suggested.covers(@examples) { return [] }
  var chosen = copy @layouts, found = List<Draft>()
  for layout in layouts {
    chosen[slot] = layout
    draft = Draft.new(chosen, @examples, tables)
    if not suggested.covers(draft.examples) { found.push(draft) }
  }

  found
}

// Drafts that spell the same words from the same stems can go on in the same ways.
fn without_repeats(take drafts: List<Draft>, tables: [Table], limit: Size) -> List<Draft> {
  proved require every draft in drafts { are_among(draft.examples, tables) }
  claim every kept in result { (old drafts).has(kept) }

  if drafts.size < 2 { return drafts }
  var seen = Set<List<(Size, List<Stem>)>>(), kept = List<Draft>()
  for draft in take drafts {
    if kept.size == limit { break }
    pattern = pattern_of(draft.layouts) else continue
    stems = draft.examples.map(example => (example, stems_of(tables[example], pattern, limit)))
    if seen.add(stems) { kept.push(draft) }
  }

  kept
}

// The stems from which the pattern spells the table, in the slots that it has a template for.
fn stems_of(table: [Letters], pattern: Pattern, limit: Size) -> List<Stem> {
  var known = List<KnownForm>()
  for slot, template in pattern.templates {
    if template is not none and table.get(slot) is some(letters) {
      known.push(KnownForm { slot, letters })
    }
  }

  if known.all(form => form.letters.is_empty()) { return [] }
  found = fit(pattern, known) else return []
  found.stems(limit)
}

// Returns none if no layout has a piece.
fn pattern_of(layouts: [Layout]) -> Pattern? {
  claim if result is some(pattern) { pattern.is_plain() }

  gap_count = layouts.map(layout => layout.size).max() else return none
  Pattern.of(try Size.of(gap_count - 1), layouts.map(layout => template_of(layout)))
}

fn template_of(layout: [Letters]) -> Template? {
  claim if result is some(template) { not template.has_copies }

  if layout.is_empty() { none } else { Template.new(layout.map(letters => affix_of(letters))) }
}

fn Suggested.add(edit self, examples: [Size]) {
  all = Frozen.of(Set.of(examples))
  for example in examples { @by_example.get_or_insert(example, []).push(all) }
}

// Whether one suggestion spells all the examples.
fn Suggested.covers(self, examples: [Size]) -> Bool {
  first = examples.first() else return true
  sets = @by_example.get(first) else return false
  sets.any(set => examples.all(example => set.has(example)))
}

spec fn are_among(examples: [Size], tables: [Table]) -> Bool {
  every example in examples { example < tables.size }
}
