// Words that the package is known to get wrong, as README.md says, and the examples that mend them.
import ./tables { guessed, learned, proposed }

test "a letter that two endings share is taken for part of the stem" {
  lines: List<Text> = ["infinitive past", "machen machte", "sagen sagte"]
  expect proposed(learned(lines[..2]), "infinitive=wandern") == ["wandern wandetr like machen"]

  // The "t" is then an infix, and two examples agree that it goes before an "e".
  expect proposed(learned(lines), "infinitive=wandern") == ["wandern wandter like machen"]
  expect proposed(learned(lines + ["ändern änderte"]), "infinitive=wandern")[0]
    == "wandern wanderte like ändern"
}

test "a change inside the stem can't fall at its start" {
  lines: List<Text> = ["root past", "sulat sumulat", "bili bumili"]
  expect proposed(learned(lines), "root=alis") == ["alis aumlis like sulat"]
  expect proposed(learned(lines + ["inom uminom"]), "root=alis")
    == ["alis aumlis like sulat", "alis umalis like inom"]
}

test "without copying, a doubled word is no model for another" {
  indonesian = learned(["one many", "buku buku-buku", "anak anak-anak"])
  expect proposed(indonesian, "one=rumah")[0] == "rumah rumah-buku like buku"
}

test "it takes two examples that copy different letters" {
  model = learned(["base past", "stop stopped", "drop dropped"], copying: true)
  expect proposed(model, "base=plan") == ["plan planped like stop"]
}

test "a letter that's learned before its piece isn't read as doubled" {
  lines: List<Text> = ["plain intense present", "kasara kassara yaksiru", "qatala qattala yaqtilu"]
  expect learned(lines, copying: true).patterns().size == 2
}

test "one exception moves an infix for the whole pattern" {
  lines: List<Text> = ["root past", "sulat sumulat", "bili bumili", "takbo tumakbo"]
  expect guessed(learned(lines), "root=langoy") == ["langoy lumangoy"]
  expect guessed(learned(lines + ["gradweyt grumadweyt"]), "root=langoy") == ["langoy laumngoy"]
}

test "a change can land in the wrong word of a term" {
  model =
    learned(["one many", "attorney_general attorneys_general", "mother-in-law mothers-in-law"])
  expect guessed(model, "one=notary_public")[0] == "notary_public notarsy_public"
}

test "with capitals, a noun loses its capital to its article" {
  model = learned(["bare definite", "Hund der_Hund", "Tag der_Tag"])
  expect proposed(model, "bare=Berg", capitals: true) == ["Berg Der_berg like Tag"]
  expect proposed(model, "bare=Berg") == ["Berg der_Berg like Tag"]
}

test "capitals have no rules for Dutch or Turkish" {
  dutch = learned(["verb participle", "ijken geijkt", "werken gewerkt"])
  expect proposed(dutch, "verb=IJveren", capitals: true) == ["IJveren geIJvert like ijken"]
  turkish = learned(["plain very", "ıslak ıpıslak", "ılık ıpılık"])
  expect proposed(turkish, "plain=Issız", capitals: true) == ["Issız Ipissız like ıslak"]
}

test "a Korean guess can hold a sound that makes no syllable" {
  expect guessed(learned(["plain polite", "가다 갑니다"]), "plain=읽다") == ["읽다 읽\u{11b8}니다"]
}
