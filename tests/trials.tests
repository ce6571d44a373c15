// Learns an invented language and asks about its words, for the tests of the rules.
import analogy { Inflection, Model, Pattern, Proposal }
import ./invented { Script, invent_tables, known_from, slots }

// A model has learned the first so many tables, and the rest are new to it.
pub const example_count = 12

pub data Language { tables: List<List<Text>>, copying: Bool, model: Model }

pub fn Language.new(tables: [List<Text>], copying: Bool) -> Language {
  Language { tables, copying, model: analogy.learn(slots, tables[..example_count], copying) }
}

// The test runs once for each script, with and without copying.
pub fn each_language(seed: u32, table_count: Size = 15) -> Language {
  copying = each(false, true)
  Language.new(invent_tables(seed, each(Script.all), table_count, copying), copying)
}

// The same language with each form written in another way.
pub fn Language.rewritten(self, rewrite: fn(Text) -> Text) -> Language {
  Language.new(@tables.map(forms => forms.map(form => rewrite(form))), @copying)
}

// Alone, the pattern can't be hidden by another that gives the same table.
pub fn Language.model_of_one(self, pattern: Pattern) -> Model {
  analogy.learn(slots, pattern.indexes.map(at => @tables[at]), @copying)
}

// Supplies the table's forms in the given slots.
pub fn inflected(model: Model, table: [Text], given: [Size], capitals: Bool = false) -> Inflection {
  model.inflect(known_from(table, given), capitals)
}

pub fn evidence(proposal: Proposal) -> (Int, Bool, Int) {
  (proposal.shared_ending, proposal.is_example, proposal.example_count)
}

// Confirms the other forms of each proposal one after another, in every order.
pub fn expect_confirmed(model: Model, table: [Text], given: [Size], capitals: Bool = false) {
  for proposal in inflected(model, table, given, capitals).proposals {
    for slot in 0..slots.size {
      if given.has(slot) { continue }
      more = [Size(slot)] + given
      expect not inflected(model, proposal.forms, more, capitals).proposals.is_empty()
      expect_confirmed(model, proposal.forms, more, capitals)
    }
  }
}
