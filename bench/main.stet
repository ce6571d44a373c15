// Times learning and inflecting on invented languages, and counts how often the best guess is
// right.
import analogy
import random

const consonants = "bdfgklmnprstv"
const vowels = "aeiou"

fn syllables(edit rng: random.Rng, count: Int) -> Text {
  var text = ""
  for _ in 0..count {
    text.push_char(Char(consonants[rng.below(consonants.size)]))
    text.push_char(Char(vowels[rng.below(vowels.size)]))
  }

  text
}

// What one form puts before, inside and after a stem.
data Affixes { prefix: Text, infix: Text, suffix: Text }

fn invent_class(edit rng: random.Rng, slot_count: Size) -> List<Affixes> {
  changes_inside = rng.below(3) == 0
  List.filled_by(slot_count, slot => Affixes {
    prefix: if slot % 7 == 6 { "ge" } else { "" },
    infix: if changes_inside and slot % 2 == 1 { "ä" } else { "a" },
    suffix: syllables(edit rng, 1 + rng.below(2)),
  })
}

fn invent_table(edit rng: random.Rng, classes: [List<Affixes>], max_syllables: Int) -> List<Text> {
  head = syllables(edit rng, 1 + rng.below(max_syllables)) + "l"
  tail = "n" + syllables(edit rng, 1)
  classes[rng.below(classes.size)].map(form => form.prefix + head + form.infix + tail + form.suffix)
}

fn measure(table_count: Size, slot_count: Size, max_syllables: Int, copying: Bool = false) {
  var rng = random.new(1)
  classes = List.filled_by(100, _ => invent_class(edit rng, slot_count))
  slots = List.filled_by(slot_count, slot => "slot {slot}")
  examples = List.filled_by(table_count, _ => invent_table(edit rng, classes, max_syllables))
  unseen = List.filled_by(200, _ => invent_table(edit rng, classes, max_syllables))

  start = Clock.monotonic()
  model = analogy.learn(slots, examples, copying)
  learned = Clock.monotonic()
  var right = 0
  for table in unseen {
    proposals = model.inflect([(slots[0], table[0]), (slots[1], table[1])]).proposals
    if proposals.first()?.forms == table { right += 1 }
  }

  each_query = (Clock.monotonic() - learned) / unseen.size
  Console.print("{table_count} tables of {slot_count} forms: {model.patterns().size} patterns")
  Console.print("  {learned - start} to learn, {each_query} a query, {right}/{unseen.size} right")
}

fn main() {
  measure(1_000, 10, 4)
  measure(100_000, 10, 4)
  measure(10_000, 150, 4)
  measure(1_000, 10, 50)
  Console.print("With copying:")
  measure(100_000, 10, 4, copying: true)
}
