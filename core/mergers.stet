// Finds the ways in which copies can merge groups.
//
// A pattern has exponentially many readings, and there may be a group for every word, so neither
// readings nor pairs of groups are listed. Instead all the patterns are drafted together, one added
// letter at a time, and each draft keeps the groups that it may still spell. A draft is dropped as
// soon as it has only one group, or is no longer a reading of any of their patterns.

import ./affix { Added }
import ./grouping { Group }
import ./pattern { Pattern, Table, Template }
import ./reader { Place, Reader, Step, past_piece, steps_to_try }
import ./stem { whole_of }
import ./stem_tree { StemTree }

// A pattern that spells every word of some groups, each given by its position and its number of
// words. It's a reading of the patterns of the `owners`, which are among them.
pub data Merger { pattern: Pattern, groups: List<(Size, Size)>, owners: List<Size>, cost: Cost }

// The ranks of a pattern's copies, highest first. Of two patterns that spell the same words the
// cheaper is preferred, so a letter stays fixed if it can, or else is the first copy that will do.
pub type Cost = List<Int>

data Word { example: Size, readers: List<Reader> }

// A group of which every word has a reader. `own` is its first word again, with just the readers
// for which the draft is a reading of the group's own pattern.
data Party { group: Size, words: List<Word>, own: Word }

// All that matters to the rest of a draft. `shifts` counts the letters of each form's affixes.
data Progress { shifts: List<Size?>, parties: List<Party> }

data Entry { gap: Size, slot: Size, added: Added }

// Of the drafts that have made the same progress, only the cheapest is kept.
type Drafts = Map<Progress, List<Entry>>

// The search for the patterns of one number of pieces.
type Search { groups: [Group], tables: [Table], piece_count: Size }

// Lists the mergers. One may be left out if another has its groups and owners, and costs no more.
pub fn find_mergers(groups: [Group], tables: [Table]) -> List<Merger> {
  var mergers = List<Merger>()
  positions = List.filled_by(groups.size, at => Size(at))
  for has_forms, batch in positions.group_by(
    at => groups[at].pattern.templates.map(each => each is not none)
  ) {
    shifts = has_forms.map(has_form => if has_form { some(Size(0)) } else { none })
    for piece_count in Set.of(batch.map(at => groups[at].pattern.piece_count)) {
      if piece_count == 0 { continue }
      parties = batch.map(at => Party.new(at, groups[at], piece_count))
      mergers.append(Search { groups, tables, piece_count }.run(Progress {
        shifts: copy shifts,
        parties,
      }))
    }
  }

  mergers
}

fn Party.new(position: Size, group: Group, piece_count: Size) -> Party {
  words = group.members.map(member => Word { example: member.example, readers: [Reader {}] })
  var own = copy words[0]
  if group.pattern.piece_count != piece_count { own.readers.clear() }
  Party { group: position, words, own }
}

fn Party.is_owner(self) -> Bool { not @own.readers.is_empty() }

// Moves each word's readers on, and those of `own`. Returns none if a word has none left.
fn Party.moved(self, own: Word, move: fn(Word) -> List<Reader>?) -> Party? {
  var words = List<Word>()
  for word in @words {
    readers = try move(word)
    if readers.is_empty() { return none }
    words.push(Word { example: word.example, readers })
  }

  Party { group: @group, words, own: Word { example: own.example, readers: try move(own) } }
}

fn Search.run(self, start: Progress) -> List<Merger> {
  var drafts = Drafts(), stems = StemTree.new()
  offer(edit drafts, start, [])
  for gap in 0..=@piece_count {
    if gap > 0 { drafts = @with_piece(drafts, edit stems) }
    for slot, shift in start.shifts {
      if shift is not none { drafts = @with_affix(drafts, gap, slot, stems) }
    }
  }

  drafts.filter_map((progress, entries) => Merger {
    pattern: try @pattern_from(entries, progress.shifts),
    groups: progress.parties.map(party => (party.group, party.words.size)),
    owners: progress.parties.filter(party => party.is_owner()).map(party => party.group),
    cost: cost_of(entries),
  })
}

fn offer(edit drafts: Drafts, progress: Progress, take entries: List<Entry>) {
  if progress.parties.size < 2 or not progress.parties.any(party => party.is_owner()) { return }
  edit kept = drafts.get_or_insert(progress, entries)
  if cost_of(entries) < cost_of(kept) { kept = entries }
}

fn cost_of(entries: [Entry]) -> Cost {
  ranks = entries.filter_map(entry => match entry.added {
    :letter(_) => none
    :stem => some(0)
    :double => some(1)
    :nth(ordinal) => some(2 + ordinal)
  })

  ranks.sorted().reversed()
}

fn Search.pattern_from(self, entries: [Entry], shifts: [Size?]) -> Pattern? {
  templates = List.filled_by(shifts.size, slot => shifts[slot].map(_ => {
    in_form = entries.filter(entry => entry.slot == slot)
    Template.new(List.filled_by(@piece_count + 1, gap => {
      in_form.filter(entry => entry.gap == gap).map(entry => entry.added)
    }))
  }))

  Pattern.of(@piece_count, templates)
}

fn Search.with_piece(self, drafts: Drafts, edit stems: StemTree) -> Drafts {
  var longer = Drafts()
  for progress, entries in drafts {
    parties = progress.parties.filter_map(party => party.moved(party.own, word => {
      past_piece(word.readers, try @tables.get(word.example), progress.shifts, edit stems)
    }))

    offer(edit longer, Progress { shifts: progress.shifts, parties }, entries)
  }

  longer
}

// Adds to each draft every affix that one form may have in this gap.
fn Search.with_affix(self, take drafts: Drafts, gap: Size, slot: Size, stems: StemTree) -> Drafts {
  var ended = Drafts()
  for at in 0..Size.max_items() {
    if drafts.is_empty() { break }
    var longer = Drafts()
    for progress, entries in drafts {
      some(some(shift)) = progress.shifts.get(slot) else continue
      place = Place { gap, piece_count: @piece_count, slot, at, shift }
      for (step, parties) in take @steps_from(progress.parties, place, stems).into_list() {
        var next = Progress { shifts: progress.shifts, parties }
        if step is :add(added) {
          offer(edit longer, next, entries + [Entry { gap, slot, added }])
        } else {
          if gap < @piece_count {
            next.shifts[slot] = entries.count(entry => entry.slot == slot)
          }

          offer(edit ended, next, entries)
        }
      }
    }

    drafts = longer
  }

  ended
}

// Returns each step that an owner may take, with the parties that can take it.
fn Search.steps_from(
  self,
  parties: [Party],
  place: Place,
  stems: StemTree,
) -> Map<Step, List<Party>> {
  var steps = Map<Step, List<Party>>()
  for party in parties.filter(party => party.is_owner()) {
    form = @form(party.own, place) else continue
    for step in steps_to_try(party.own.readers, form, place) {
      if @own_readers(party, step, place)
          .any(reader => reader.past(step, form, place, stems) is not none) {
        _ = steps.get_or_insert(step, [])
      }
    }
  }

  for party in parties {
    first = party.words.first() else continue
    for step in steps_to_try(first.readers, @form(first, place) else continue, place) {
      edit able = steps.get(step) else continue
      own = Word { example: first.example, readers: @own_readers(party, step, place) }
      able.push(
        party.moved(own, word => {
          form = try @form(word, place)
          word.readers.filter_map(reader => reader.past(step, form, place, stems))
        }) else continue
      )
    }
  }

  steps
}

// Those of a party's own readers for which the step would only read its pattern another way.
fn Search.own_readers(self, party: Party, step: Step, place: Place) -> List<Reader> {
  party.own.readers.filter(reader => @is_own(party, reader, step, place) == true)
}

fn Search.is_own(self, party: Party, reader: Reader, step: Step, place: Place) -> Bool? {
  group = try @groups.get(party.group)
  affix = try (try (try group.pattern.templates.get(place.slot))).affixes.get(place.gap)
  :add(added) = step else return reader.affix_size == affix.size
  letter = try (try @form(party.own, place)).get(reader.position(place))
  affix.get(reader.affix_size) == Added.letter(letter)
    and if added is :nth(ordinal) {
      whole_of(group.members[0].stem).get(ordinal) == letter
    } else {
      true
    }
}

fn Search.form(self, word: Word, place: Place) -> [Char]? {
  try (try @tables.get(word.example)).get(place.slot)
}
