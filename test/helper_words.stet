// Times copying on invented languages whose forms start with pronouns and auxiliaries. Those are
// the same for every verb, so it shouldn't matter whether some verbs start with their letters.
import analogy
import random

fn sounds(edit rng: random.Rng, letters: Str, count: Size) -> Text {
  List.filled_by(count, _ => "{Char(letters[rng.below(letters.size)])}").join("")
}

// Half of the verbs repeat a letter, and each of the others has an ending of its own.
fn invent_verbs(edit rng: random.Rng, letters: Str) -> List<(Text, Text)> {
  repeats_last = rng.below(2) == 0
  List.filled_by(200, at => {
    root = sounds(edit rng, letters, 4 + rng.below(3))
    copied = if repeats_last { "{root}{root[root.size - 1..]}o" } else { "{root[..1]}o{root}" }
    (root, if at % 2 == 0 { copied } else { "{root}{at}" })
  })
}

// Returns which verbs share a pattern, and how long that took to learn.
fn learned(verbs: [(Text, Text)], helpers: [Text]) -> (List<List<Size>>, Duration) {
  slots = List.filled_by(helpers.size + 2, slot => "slot {slot}")
  examples = verbs.map(((root, past)) => {
    List.filled(1, root) + [past] + helpers.map(helper => "{helper} {past}")
  })

  start = Clock.monotonic()
  model = analogy.learn(slots, examples, copying: true)
  (model.patterns().map(each => each.indexes), Clock.monotonic() - start)
}

fn main() {
  for seed in 0..6 {
    var rng = random.new(seed)
    letters = "abcdefghij"[..5 + seed]
    verbs = invent_verbs(edit rng, letters)
    helpers = List.filled_by(40, _ => sounds(edit rng, letters, 4 + rng.below(12)))
    (groups, took) = learned(verbs, helpers)

    // No verb has a capital, so none of these letters could be a copy.
    (expected, usual) = learned(verbs, helpers.map(helper => helper.upper_ascii()))
    Console.print("language {seed}: {took}, and with helpers in capitals {usual}")
    if groups != expected { panic("the helpers changed a merger") }
    if took > usual * 5 + 1s { panic("the helpers' letters made learning slow") }
  }
}
