// Runs the package at the size that README.md speaks of, and on very long words.
import analogy

// Spells a number in letters that no ending has.
fn stem(number: Int) -> Text {
  "{number}".char_list().map(digit => "{Char("bcdfghjklm"[Int(digit) - Int('0')])}").join("")
}

// There are 100 classes, and each has endings of its own.
fn table_of(root: Str, class: Int) -> List<Text> {
  List.filled_by(10, slot => if slot == 0 { "{root}" } else { "{root}a{class * 10 + slot}" })
}

fn check(is_right: Bool, what: Str) {
  if not is_right { panic("wrong: {what}") }
}

fn main() {
  slots = List.filled_by(10, slot => "slot {slot}")
  examples = List.filled_by(100_000, at => table_of(stem(at), at % 100))
  model = analogy.learn(slots, examples)
  patterns = model.patterns()
  check(patterns.size == 100 and patterns.all(each => each.words.size == 1000), "the patterns")
  check(analogy.learn(slots, examples, copying: true).patterns() == patterns, "them with copying")

  example = model.inflect([(slots[0], stem(99_999))]).proposals
  check(example.size == 100 and example[0].forms == table_of(stem(99_999), 99), "an example")

  long = table_of("xyz".repeat(100_000), 42)
  guessed = model.inflect([(slots[0], long[0]), (slots[1], long[1])]).proposals
  check(guessed.size == 1 and guessed[0].forms == long, "a long word")
  check_capitals(model, long)

  // The accent could be taken off any of 100,000 letters, and has joined them all.
  tones = analogy.learn(["mid", "high"], [["k\u{1ecd}n", "k\u{1ecd}\u{301}n"]])
  high = "l\u{f3}n".repeat(100_000)
  mid = "l\u{f3}n".repeat(99_999) + "lon"
  alone = tones.inflect([("high", high)]).proposals
  check(alone.size == 1 and alone[0].forms == [mid, high], "a long word with joined marks")
  check(tones.inflect([("mid", mid), ("high", high)]).proposals == alone, "its confirmed guess")

  check_doubled_words()
  check_tied_stems()
  check_long_lead()
}

fn with_capital(form: Str) -> Text { "{form[..1].upper_ascii()}{form[1..]}" }

fn check_capitals(model: analogy.Model, long: [Text]) {
  for table in [table_of(stem(99_999), 99), copy long] {
    typed = table.map(form => with_capital(form))
    alone = model.inflect([(model.slots[0], typed[0])], capitals: true).proposals
    check(alone.size == 100 and alone.any(each => each.forms == typed), "a word with a capital")

    known = List.filled_by(10, slot => (model.slots[slot], typed[slot]))
    confirmed = model.inflect(known, capitals: true).proposals
    check(confirmed.size == 1 and confirmed[0].forms == typed, "all its forms")
  }
}

fn doubled(word: Str) -> List<Text> { ["{word}", "{word}-{word}"] }

fn check_doubled_words() {
  examples = List.filled_by(20_000, at => doubled(stem(at)))
  model = analogy.learn(["one", "many"], examples, copying: true)
  patterns = model.patterns()
  check(patterns.size == 1 and patterns[0].templates == [`{1}`, `{1}-{stem}`], "one pattern")

  for root in ["xyz", "x\u{f3}z"] {
    long = doubled(root.repeat(100_000))
    guessed = model.inflect([("many", long[1])]).proposals
    check(guessed.size == 1 and guessed[0].forms == long, "a long doubled word")
  }
}

// No verb's own pattern spells those with another middle consonant.
fn check_tied_stems() {
  examples = List.filled_by(100_000, at => {
    (first, middle, last) = ("bdfgh"[at % 5..][..1], "klmnpqr"[at % 7..][..1], stem(at))
    List.filled(1, "{first}a{middle}i{last}a") + ["ya{first}{middle}a{last}u"]
  })

  patterns = analogy.learn(["past", "present"], examples).patterns()
  check(patterns.size == 1, "one pattern by a tied stem")
}

// The change fits in 100,000 places, and the accent makes that the slower search for marks too.
fn check_long_lead() {
  model = analogy.learn(["one", "many"], [["isiti", "iz\u{301}iti"], ["isiko", "iz\u{301}iko"]])
  rest = "isa".repeat(100_000)
  table: List<Text> = ["is{rest}", "i\u{17a}{rest}"]
  check(model.inflect([("one", table[0])]).proposals[0].forms == table, "a long word's start")
  many = "i\u{17a}" + "a\u{17a}i".repeat(100_000)
  one = model.inflect([("many", many)]).proposals[0].forms[0]
  check(one == "is" + "a\u{17a}i".repeat(100_000), "a long word's start, with marks")
}
