// Learns German verbs from a CSV file, and inflects two that aren't in it.
import analogy { Model }
import csv

const verbs: Str = embed "verbs.csv"

fn show(model: Model, known: [(Text, Text)]) {
  Console.print("\nGiven {known.map(((slot, form)) => "{slot} {form}").join(" and ")}:")
  inflection = model.inflect(known)
  if inflection.proposals.is_empty() { Console.print("  No pattern fits.") }
  for proposal in inflection.proposals.first_items(3) {
    Console.print("  {proposal.forms.join(", ")} (like {proposal.model_word})")
  }

  if inflection.question is some(slot) { Console.print("  Worth asking for: {slot}") }
}

fn main() {
  rows = csv.rows(verbs, ',')
  model = analogy.learn(rows[0], rows[1..])
  Console.print("Patterns:")
  for pattern in model.patterns() {
    Console.print("  {pattern.templates.join(", ")}: {pattern.words.join(", ")}")
  }

  show(model, [("infinitive", "fotografieren")])

  // The best guess here is wrong, and the answer to the question puts it right.
  show(model, [("infinitive", "blinken")])
  show(model, [("infinitive", "blinken"), ("participle", "geblinkt")])
}
