// Follows a draft of a pattern with copies through whole groups, for the search for mergers.

import ../affix { Added }
import ../groups { Group }
import ../letters { Letters }
import ../pattern { Table }
import ../stem { whole_of }
import ./reader { Reader, Site, Step, past_piece, steps_to_try }
import ./stem_tree { StemTree }

// A group of which every word has a reader. `own` is its first word again, with just the readers
// for which the draft is a variant of the group's own pattern.
pub type Party { pub readonly group: Size, words: List<Word>, own: Word }

data Word { example: Size, readers: List<Reader> }

// What the positions in a party refer to.
pub type Examples {
  groups: [Group],
  tables: [Table],
  stems: StemTree,

  // The tables again, by slot. A step reads one form of every word, and those lie together here.
  columns: List<List<Letters>>,
}

pub fn Examples.new(groups: [Group], tables: [Table]) -> Examples {
  columns =
    List.filled_by(tables.first()?.size else 0, slot => tables.filter_map(table => table.get(slot)))
  Examples { groups, tables, stems: StemTree.new(), columns }
}

// The group at this position, before a draft with so many pieces has taken a step.
pub fn Party.new(position: Size, group: Group, piece_count: Size) -> Party {
  words = group.members.map(member => Word { example: member.example, readers: [Reader {}] })
  var own = copy words[0]
  if group.pattern.piece_count != piece_count { own.readers.clear() }
  Party { group: position, words, own }
}

pub fn Party.word_count(self) -> Size { @words.size }

pub fn Party.is_owner(self) -> Bool { not @own.readers.is_empty() }

// Returns the parties that have another piece of the stem here.
pub fn Examples.past_piece(edit self, parties: [Party], shifts: [Size?]) -> List<Party> {
  parties.filter_map(party => party.moved(party.own, word => {
    past_piece(word.readers, try @tables.get(word.example), shifts, edit @stems)
  }))
}

// Returns each step that an owner may take, with the parties that can take it.
pub fn Examples.past_steps(self, parties: [Party], site: Site) -> Map<Step, List<Party>> {
  // If the words all have one letter here, as in a pronoun, that spells whatever a copy of it
  // would, and is preferred. Trying both would multiply the drafts at every such letter.
  is_fixed = @have_one_letter(parties, site)
  var steps = Map<Step, List<Party>>()
  for party in parties {
    form = @form(party.own, site) else continue
    for step in steps_to_try(party.own.readers, form, site) {
      if steps.has(step) or (is_fixed and step is :add(:double) | :add(:nth(_))) { continue }
      own = @own_word(party, step, site)
      if own.readers.any(reader => reader.past(step, form, site, @stems) is not none) {
        steps[step] = []
      }
    }
  }

  for party in parties {
    first = party.words.first() else continue
    form = @form(first, site) else continue
    for step in steps_to_try(first.readers, form, site) {
      edit able = steps.get(step) else continue
      able.push(@past_step(party, step, site) else continue)
    }
  }

  steps
}

// Whether no two readers have different letters next.
fn Examples.have_one_letter(self, parties: [Party], site: Site) -> Bool {
  var shared: Char? = none
  for party in parties {
    for word in party.words {
      form = @form(word, site) else continue
      for reader in word.readers {
        letter = form.get(reader.position(site)) else continue
        if shared is some(other) and other != letter { return false }
        shared = letter
      }
    }
  }

  true
}

fn Examples.past_step(self, party: Party, step: Step, site: Site) -> Party? {
  party.moved(@own_word(party, step, site), word => {
    form = try @form(word, site)
    word.readers.filter_map(reader => reader.past(step, form, site, @stems))
  })
}

// Moves each word's readers on, and those of `own`. Returns none if a word has none left.
fn Party.moved(self, own: Word, move: fn(Word) -> List<Reader>?) -> Party? {
  var words = List<Word>()
  for word in @words {
    readers = try move(word)
    if readers.is_empty() { return none }
    words.push(Word { example: word.example, readers })
  }

  Party { group: @group, words, own: Word { example: own.example, readers: try move(own) } }
}

// The party's own word, with the readers for which the step is still a variant of its pattern.
fn Examples.own_word(self, party: Party, step: Step, site: Site) -> Word {
  readers = party.own.readers.filter(reader => @is_own(party, reader, step, site) == true)
  Word { example: party.own.example, readers }
}

fn Examples.is_own(self, party: Party, reader: Reader, step: Step, site: Site) -> Bool? {
  group = try @groups.get(party.group)
  template = try (try group.pattern.templates.get(site.slot))
  affix = try template.affixes.get(site.gap)
  :add(added) = step else return reader.affix_size == affix.size
  letter = try (try @form(party.own, site)).get(reader.position(site))
  if affix.get(reader.affix_size) != Added.letter(letter) { return false }

  // The reader has yet to meet the stem, but the group knows it.
  :nth(ordinal) = added else return true
  whole_of(group.members[0].stem).get(ordinal) == letter
}

fn Examples.form(self, word: Word, site: Site) -> [Char]? {
  try (try @columns.get(site.slot)).get(word.example)
}
