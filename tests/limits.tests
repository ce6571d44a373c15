// Words that the package gets wrong, or can't inflect. Each is an open question in NOTES.md,
// so these tests show what it does today, and not what it should do.
import ./tables { learned, proposed }

test "a guess whose accent joins its letter is lost when it's confirmed" {
  yoruba = learned(["mid high", "l\u{1ecd} l\u{1ecd}\u{301}"])
  expect proposed(yoruba, "mid=lo") == ["lo l\u{f3} like l\u{1ecd}"]
  expect proposed(yoruba, "mid=lo high=l\u{f3}").is_empty()
}

// NFC puts the case ending, 064C, before the mark that doubles the consonant, 0651.
test "an ending isn't found behind another mark" {
  arabic = learned(["bare nominative", "قلم قلم\u{64c}"])
  expect proposed(arabic, "bare=حق\u{651}") == ["حق\u{651} حق\u{64c}\u{651} like قلم"]
  expect proposed(arabic, "nominative=حق\u{651}\u{64c}").is_empty()
}

test "a letter that two endings share is taken for part of the stem" {
  lines: List<Text> = ["infinitive past", "machen machte", "sagen sagte"]
  expect proposed(learned(lines[..2]), "infinitive=wandern") == ["wandern wandetr like machen"]

  // The "t" is then an infix, and two examples agree that it goes before an "e".
  expect proposed(learned(lines), "infinitive=wandern") == ["wandern wandter like machen"]
}

test "a change inside the stem can't fall at its start" {
  expect proposed(learned(["root past", "sulat sumulat", "bili bumili"]), "root=alis")
    == ["alis aumlis like sulat"]
}

test "a doubled word is no model for another" {
  indonesian = learned(["one many", "buku buku-buku", "anak anak-anak"])
  expect proposed(indonesian, "one=rumah")[0] == "rumah rumah-buku like buku"
}
