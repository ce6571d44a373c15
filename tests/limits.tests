// Words that the package is known to get wrong, as NOTES.md says, and the examples that mend them.
import ./tables { learned, proposed }

test "a letter that two endings share is taken for part of the stem" {
  lines: List<Text> = ["infinitive past", "machen machte", "sagen sagte"]
  expect proposed(learned(lines[..2]), "infinitive=wandern") == ["wandern wandetr like machen"]

  // The "t" is then an infix, and two examples agree that it goes before an "e".
  expect proposed(learned(lines), "infinitive=wandern") == ["wandern wandter like machen"]
  expect proposed(learned(lines + ["ändern änderte"]), "infinitive=wandern")[0]
    == "wandern wanderte like ändern"
}

test "a change inside the stem can't fall at its start" {
  lines: List<Text> = ["root past", "sulat sumulat", "bili bumili"]
  expect proposed(learned(lines), "root=alis") == ["alis aumlis like sulat"]
  expect proposed(learned(lines + ["inom uminom"]), "root=alis")
    == ["alis aumlis like sulat", "alis umalis like inom"]
}

test "without copying, a doubled word is no model for another" {
  indonesian = learned(["one many", "buku buku-buku", "anak anak-anak"])
  expect proposed(indonesian, "one=rumah")[0] == "rumah rumah-buku like buku"
}

test "it takes two examples that copy different letters" {
  model = learned(["base past", "stop stopped", "drop dropped"], copying: true)
  expect proposed(model, "base=plan") == ["plan planped like stop"]
}

test "a letter that's learned before its piece isn't read as doubled" {
  lines: List<Text> = ["plain intense present", "kasara kassara yaksiru", "qatala qattala yaqtilu"]
  expect learned(lines, copying: true).patterns().size == 2
}
