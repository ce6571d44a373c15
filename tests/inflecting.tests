import analogy { Model, Proposal }
import ./tables { asked, learned, proposed }

fn verbs() -> Model {
  learned([
    "base past participle",
    "walk walked walked",
    "jump jumped jumped",
    "play played played",
    "sing sang sung",
    "drink drank drunk",
    "try tried tried",
    "go went gone",
  ])
}

test "a proposal comes with its evidence" {
  expect verbs().inflect([("base", "shrink")]).proposals[0] == Proposal {
    forms: ["shrink", "shrank", "shrunk"],
    model_word: "drink",
    model_index: 4,
    is_example: false,
    shared_ending: 4,
    example_count: 2,
  }
}

test "the longest shared ending ranks first, even against more examples" {
  expect proposed(verbs(), "base=cry") == ["cry cried cried like try", "cry cryed cryed like play"]
}

test "the number of examples settles a tie" {
  expect proposed(learned(["one many", "ox oxen", "cat cats", "dog dogs"]), "one=yak")
    == ["yak yaks like cat", "yak yaken like ox"]
  expect proposed(learned(["one many", "ox oxen", "cat cats", "fox foxen"]), "one=yak")
    == ["yak yaken like ox", "yak yaks like cat"]
}

test "the shared ending of several forms is the longest, and not their sum" {
  model = learned(["base past", "walk walked", "jump jumped"])
  (forms, ending) = each(("base=talk", 3), ("base=talk past=talked", 5))
  expect proposed(model, forms) == ["talk talked like walk"]
  expect asked(model, forms).proposals[0].shared_ending == ending
}

test "any form can be the known one" {
  expect proposed(verbs(), "participle=swum") == ["swim swam swum like sing"]
}

test "a second form rules out the patterns that contradict it" {
  expect proposed(verbs(), "base=blink past=blinked") == ["blink blinked blinked like walk"]
  expect proposed(verbs(), "base=blink past=walked").is_empty()
}

test "an example keeps its table against a larger pattern that ends in it" {
  model = learned(["base past", "bring brought", "upbring upbrought", "ring rang"])
  expect proposed(model, "base=ring") == ["ring rang like ring", "ring rought like bring"]
  expect model.inflect([("base", "ring")]).proposals.map(each => each.is_example) == [true, false]
}

test "an example's own pattern makes no guess beside it" {
  model = learned(["base past", "amimic amamic", "mimic mimac"])
  expect proposed(model, "base=mimic") == ["mimic mimac like mimic"]
}

test "examples that are spelled alike are all proposed" {
  model = learned(["base past", "lie lay", "lie lied", "die died"])
  expect proposed(model, "base=lie") == ["lie lied like lie", "lie lay like lie"]
}

test "a table that two patterns give is listed once" {
  model = learned(["one many", "passerby passersby", "cat cats", "dog dogs"])
  expect proposed(model, "one=bus") == ["bus buss like cat", "bus bsus like passerby"]
  expect proposed(model, "one=boss") == ["boss bosss like cat"]
}

test "a tie that's left goes to what was given first" {
  expect proposed(learned(["one many", "cat cats", "ox oxen", "dog sdog"]), "one=emu")
    == ["emu emus like cat", "emu emuen like ox", "emu semu like dog"]
  expect proposed(learned(["base past", "lie lay", "lie lied"]), "base=lie")
    == ["lie lay like lie", "lie lied like lie"]
}

test "an example that's listed twice counts twice" {
  model = learned(["one many", "cat cats", "ox oxen", "ox oxen"])
  expect proposed(model, "one=emu") == ["emu emuen like ox", "emu emus like cat"]
}

test "examples that differ only in their encoding each come back as they were given" {
  model = learned(["one many", "x x\u{e9}", "x xe\u{301}"])
  expect proposed(model, "one=x") == ["x x\u{e9} like x", "x xe\u{301} like x"]
  expect proposed(model, "one=x many=x\u{e9}") == ["x x\u{e9} like x"]
}

test "an accent that joins its letter is matched apart from it" {
  model = learned(["plain stressed", "x x\u{301}"])
  expect proposed(model, "plain=e") == ["e \u{e9} like x"]
  expect proposed(model, "stressed=\u{e9}") == ["e \u{e9} like x"]
}

test "a word may lack a form" {
  model = learned(["one many", "cat cats", "dog dogs", "- trousers"])
  expect proposed(model, "many=pliers") == [" pliers like trousers", "plier pliers like cat"]
  expect proposed(model, "many=pliers one=") == [" pliers like trousers"]
  expect proposed(model, "one=plier") == ["plier pliers like cat"]
}

test "accents match however they're encoded, and come back as they were given" {
  model = learned(["one many", "cafe\u{301} cafe\u{301}s", "a bas", "the\u{301} the\u{301}s"])
  expect proposed(model, "one=caf\u{e9}")[0] == "caf\u{e9} cafe\u{301}s like cafe\u{301}"
  expect proposed(model, "one=be\u{301}")[0] == "be\u{301} b\u{e9}s like cafe\u{301}"
}

test "a guess that reads the same as an example isn't listed beside it" {
  model = learned(["plain stressed", "x x\u{301}", "e e\u{301}"])
  expect proposed(model, "plain=e") == ["e e\u{301} like e"]
  expect asked(model, "plain=e").question is none
}

test "a query that can't be understood is refused" {
  expect verbs().inflect([]) fails :no_known_form
  expect asked(verbs(), "base=") fails :no_known_form
  expect asked(verbs(), "base=cry future=cry") fails :unknown_slot("future")
  expect asked(verbs(), "base=cry base=fry") fails :conflicting_forms("base")
  expect proposed(verbs(), "base=cry base=cry") == proposed(verbs(), "base=cry")
}

test "two encodings of one form are refused as two different forms" {
  model = learned(["one many", "cat cats", "dog dogs"])
  expect asked(model, "one=caf\u{e9} one=cafe\u{301}") fails :conflicting_forms("one")
}

test "a refusal says what's wrong" {
  expect "{analogy.InflectError.no_known_form}".starts_with("at least one form")
  expect "{analogy.InflectError.unknown_slot("dual")}" == `there's no slot named "dual"`
  expect "{analogy.InflectError.conflicting_forms("one")}".starts_with(
    `the slot "one" was given two`
  )
}
