// Words that have several stems which are equally long, and in equally few pieces.
import ./tables { asked, guessed, learned, learned_in_any_order, listed }

test "verbs share a pattern by a stem that none of them would have alone" {
  model =
    learned_in_any_order(["past present", "fahima yafhamu", "rakiba yarkabu", "labisa yalbasu"])
  expect model.patterns().map(each => each.templates) == [[`{1}a{2}i{3}a`, `ya{1}{2}a{3}u`]]
  for forms in ["past=nadima", "present=yandamu"] {
    expect guessed(model, forms) == ["nadima yandamu"]
    expect asked(model, forms).proposals[0].example_count == 3
  }

  expect guessed(model, "past=hazina present=yahzanu") == ["hazina yahzanu"]
}

test "so do two classes of them, with the present as the first slot" {
  model = learned_in_any_order([
    "present past",
    "yaktubu kataba",
    "yafhamu fahima",
    "yadrusu darasa",
    "yarkabu rakiba",
    "yaskunu sakana",
    "yalbasu labisa",
  ])

  expect model.patterns().map(each => each.words.size) == [3, 3]
  expect guessed(model, "past=nasara") == ["yansuru nasara"]
  expect guessed(model, "past=nadima") == ["yandamu nadima"]
}

test "so do verbs in Arabic script" {
  model = learned_in_any_order(["past present", "فَهِمَ يَفْهَمُ", "رَكِبَ يَرْكَبُ", "لَبِسَ يَلْبَسُ"])
  expect guessed(model, "past=نَدِمَ") == ["نَدِمَ يَنْدَمُ"]
}

test "and so do comparatives" {
  model = learned_in_any_order(["plain more", "كَبِير أَكْبَر", "صَغِير أَصْغَر", "جَمِيل أَجْمَل"])
  expect guessed(model, "plain=قَدِيم") == ["قَدِيم أَقْدَم"]
}

test "a word that shares none of its stems keeps the one that it has alone" {
  lines: List<Text> = ["past present", "fahima yafhamu", "fahima yafhamu", "kataba yaktubu"]
  expect listed(learned(lines))
    == [`{1}{2}hi{3}a ya{1}h{2}{3}u: fahima fahima`, `{1}a{2}a{3}a ya{1}{2}u{3}u: kataba`]
}

test "a form of ordinary length may have the stem in hundreds of places" {
  prefix = "ab".repeat(10)
  model = learned(["bare split long", "aaa axaxa {prefix}aaa", "bbb bxbxb {prefix}bbb"])
  expect guessed(model, "bare=cde") == ["cde cxdxe {prefix}cde"]
}
