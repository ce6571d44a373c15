// Words that the package gets wrong, or can't inflect. Each is an open question in NOTES.md,
// so these tests show what it does today, and not what it should do.
import ./tables { learned, proposed }

test "a letter that two endings share is taken for part of the stem" {
  lines: List<Text> = ["infinitive past", "machen machte", "sagen sagte"]
  expect proposed(learned(lines[..2]), "infinitive=wandern") == ["wandern wandetr like machen"]

  // The "t" is then an infix, and two examples agree that it goes before an "e".
  expect proposed(learned(lines), "infinitive=wandern") == ["wandern wandter like machen"]
}

test "a change inside the stem can't fall at its start" {
  expect proposed(learned(["root past", "sulat sumulat", "bili bumili"]), "root=alis")
    == ["alis aumlis like sulat"]
}

test "a doubled word is no model for another" {
  indonesian = learned(["one many", "buku buku-buku", "anak anak-anak"])
  expect proposed(indonesian, "one=rumah")[0] == "rumah rumah-buku like buku"
}
