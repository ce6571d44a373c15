// Patterns that copy letters of the word.
import analogy { Model }
import ./tables { asked, learned, listed, proposed }

fn copying(lines: [Text]) -> Model { learned(lines, copying: true) }

test "a whole word is doubled" {
  lines: List<Text> = ["one many", "buku buku-buku", "anak anak-anak"]
  model = copying(lines)
  expect listed(model) == [`{1} {1}-{stem}: buku anak`]
  expect proposed(model, "one=rumah") == ["rumah rumah-rumah like buku"]
  rumah = asked(model, "one=rumah")
  expect rumah.proposals[0].example_count == 2 and rumah.question is none
  expect proposed(model, "many=meja-meja") == ["meja meja-meja like buku"]
  expect proposed(model, each("many=rumah-buku", "many=rumah-tanah")).is_empty()
  expect proposed(each(learned(lines), copying(lines[..2])), "one=rumah")[0]
    == "rumah rumah-buku like buku"
}

test "a last letter is doubled" {
  model = copying([
    "base past",
    "stop stopped",
    "grab grabbed",
    "walk walked",
    "jump jumped",
    "land landed",
  ])

  expect listed(model) == [`{1} {1}ed: walk jump land`, `{1} {1}{double}ed: stop grab`]
  expect proposed(model, "base=plan") == ["plan planed like walk", "plan planned like stop"]
  expect asked(model, "base=plan").question == "past"
  expect proposed(model, "base=plan past=planned") == ["plan planned like stop"]
  expect proposed(model, "base=drop") == ["drop dropped like stop", "drop droped like jump"]
  expect proposed(model, "past=called") == ["call called like walk", "cal called like stop"]
}

test "first letters are copied around an infix" {
  model = copying([
    "root past present future",
    "sulat sumulat sumusulat susulat",
    "bili bumili bumibili bibili",
    "takbo tumakbo tumatakbo tatakbo",
  ])

  expect listed(model)
    == [`{1}{2} {1}um{2} {first}um{second}{1}{2} {first}{second}{1}{2}: sulat bili takbo`]
  expect proposed(model, "root=kain") == ["kain kumain kumakain kakain like sulat"]
  expect proposed(model, "future=lalakad") == ["lakad lumakad lumalakad lalakad like sulat"]
  expect proposed(model, "future=lilakad").is_empty()

  // Copies go by position, and not by syllable.
  expect asked(model, "root=trabaho").proposals[0].forms[3] == "trtrabaho"
}

test "a letter that all the examples share stays fixed" {
  lines: List<Text> = ["root future", "sulat susulat", "tulong tutulong"]
  expect listed(copying(lines)) == [`{1} {first}u{1}: sulat tulong`]
  expect proposed(copying(lines), "root=bili") == ["bili bubili like sulat"]
  expect proposed(copying(lines + ["basa babasa"]), "root=bili") == ["bili bibili like sulat"]
  expect proposed(copying(lines + ["basa babasa"]), "root=o").is_empty()
}

test "a letter is doubled inside the stem, which is cut at another place for that" {
  model = copying(["one many", "maan manen", "boom bomen"])
  expect listed(model) == [`{1}{double}{2} {1}{2}en: maan boom`]
  expect proposed(model, "one=straat") == ["straat straten like maan"]
  expect proposed(model, "many=muren") == ["muur muren like maan"]
  expect proposed(model, "one=boek").is_empty()
}

test "a group is merged whole or not at all" {
  model = copying(["base past", "stop stopped", "grab grabbed", "trek trekked", "panic panicked"])
  expect listed(model) == [`{1} {1}{double}ed: stop grab`, `{1} {1}ked: trek panic`]
  expect proposed(model, "base=mimic") == ["mimic mimicked like panic", "mimic mimicced like stop"]
}

test "accents match in any encoding" {
  model = copying(["verb noun", "lọ lílọ", "jẹ jíjẹ"])
  expect proposed(model, "verb=mu") == ["mu m\u{ed}mu like lọ"]
  expect proposed(model, "noun=mi\u{301}mu") == ["mu mi\u{301}mu like lọ"]
}

test "the stem is preferred to a doubled letter, and that to a first one" {
  chinese = copying(["once briefly", "看 看看", "想 想想"])
  expect listed(chinese) == [`{1} {1}{stem}: 看 想`]
  expect proposed(chinese, "once=学习") == ["学习 学习学习 like 看"]
  expect listed(copying(["one many", "aax aaax", "bby bbby"])) == [`{1} {first}{1}: aax bby`]
  expect listed(copying(["one many", "aal alen", "oor oren", "maan manen"]))
    == [`{1}{double}{2} {1}{2}en: aal oor maan`]
}

test "a letter may be fixed in one place and a copy in another" {
  model = copying(["root present", "takbo nagtatakbo", "gising naggigising"])
  expect listed(model) == [`{1} nag{first}{second}{1}: takbo gising`]
}

test "a group that could join two mergers joins the one with more words" {
  lines: List<Text> = ["one many", "ab abab", "cde cdecde", "fgh fgfgh"]
  expect listed(copying(lines)) == [`{1} {1}{stem}: ab cde`, `{1} fg{1}: fgh`]
  expect listed(copying(lines + ["fgi fgfgi"]))
    == [`{1} {first}{second}{1}: ab fgh fgi`, `{1} {1}cde: cde`]
}

test "of two mergers that are as large, the one with the earlier example is made" {
  expect listed(copying(["one many", "ab abab", "fgh fgfgh", "cde cdecde"]))
    == [`{1} {first}{second}{1}: ab fgh`, `{1} {1}cde: cde`]
}

test "a merger needs one of its own groups to show the pattern" {
  lines: List<Text> = ["one many", "ab abab", "cdcd cdcdcd", "eef eeeef"]
  expect listed(copying(lines)) == [`{1} {first}{second}{1}: ab cdcd eef`]
  expect listed(copying(lines + ["ghi ggghi", "jkl jjjkl", "mno mmmno"]))
    == [`{1} {first}{first}{1}: eef ghi jkl mno`, `{1} {1}ab: ab`, `{1} {1}cd: cdcd`]
}

test "words that lack a form are merged only with others that lack it" {
  model = copying(["one many few", "ab ab-ab -", "cd cd-cd cd", "ef ef-ef -"])
  expect listed(model) == [`{1} {1}-{stem} : ab ef`, `{1} {1}-cd {1}: cd`]
}

test "patterns with countless variants are still quick to merge" {
  runs = copying(["one many", "a {"a".repeat(60)}", "bc {"bc".repeat(60)}"])
  expect proposed(runs, "one=xyz") == ["xyz {"xyz".repeat(60)} like a"]

  prefixes = copying(["one many", "aaax {"a".repeat(60)}x", "bbby {"b".repeat(60)}y"])
  expect proposed(prefixes, "one=cde") == ["cde {"c".repeat(58)}de like aaax"]

  lines = ["a", "o"].map(vowel => "{"x{vowel}".repeat(30)}x {"x{vowel}{vowel}".repeat(30)}x")
  expect copying(["one many", lines[0], lines[1]]).patterns().size == 1
}
