// Where a change goes, when a new word has several places for it. placing_rules.tests tries the
// same rules on generated languages.
import ./tables { guessed, learned, learned_in_any_order, proposed }

// Any change.

test "the change falls where the model word has it" {
  model = learned(["one many", "Hang Hänge"])
  expect proposed(model, "one=Nachklang") == ["Nachklang Nachklänge like Hang"]
  expect proposed(model, "one=Nachklang many=Nächklange") == ["Nachklang Nächklange like Hang"]
}

test "the model word places the change, and not the pattern's first example" {
  model = learned(["base past", "drinks dranks", "sit sat"])
  expect proposed(model, "base=pikit") == ["pikit pikat like sit"]
  expect proposed(model, "base=pikis") == ["pikis pakis like drinks"]
}

test "of two places that are as near, the change takes the later" {
  expect proposed(learned(["base past", "sing sang"]), "base=pikit") == ["pikit pikat like sing"]
}

// An infix.

test "an infix goes before the letter that follows it in every example" {
  verbs = learned(["infinitive yo", "pensar pienso", "negar niego"])
  expect proposed(verbs, "infinitive=fregar") == ["fregar friego like negar"]
  expect proposed(verbs, "infinitive=empezar") == ["empezar empiezo like pensar"]
}

test "the letter outweighs the model word's distance from the end" {
  verbs = learned(["infinitive yo", "pensar pienso", "comenzar comienzo"])
  expect proposed(verbs, "infinitive=empezar") == ["empezar empiezo like comenzar"]
  best = verbs.inflect([("infinitive", "empezar")]).proposals[0]
  expect best.shared_ending == 3 and best.example_count == 2
}

test "a word that ends in its model word has the infix where that has it" {
  verbs = learned(["infinitive yo", "pensar pienso", "negar niego"])
  expect proposed(verbs, "infinitive=repensar") == ["repensar repienso like pensar"]
  expect proposed(verbs, "infinitive=renegar") == ["renegar reniego like negar"]
  expect proposed(
    learned(["infinitive yo", "pensar pienso", "cerrar cierro"]),
    "infinitive=repensar",
  ) == ["repensar repienso like pensar"]
}

test "a supplied form may have the infix anywhere" {
  verbs = learned(["infinitive yo", "pensar pienso", "negar niego"])
  expect proposed(verbs, "infinitive=repensar yo=riepenso") == ["repensar riepenso like pensar"]
  expect proposed(verbs, "infinitive=empezar yo=emipezo") == ["empezar emipezo like pensar"]
}

test "an infix that's followed by different letters is still counted from the start" {
  verbs = learned(["root past", "sulat sumulat", "bili bumili", "takbo tumakbo"])
  expect proposed(verbs, "root=halakhak") == ["halakhak humalakhak like sulat"]
  expect proposed(verbs, "root=sarili") == ["sarili sumarili like bili"]
}

test "an infix is counted from the end if the examples don't agree on its start" {
  model = learned(["root past", "sulat sumulat", "trabaho trumabaho"])
  expect proposed(model, "root=planeho") == ["planeho plumaneho like trabaho"]
}

test "an example that can be cut in several places is cut like the others" {
  lines: List<Text> = ["one many", "pt pat", "kaad kaaad"]
  expect proposed(learned(lines), "one=mold") == ["mold maold like kaad"]

  // If they can't all have the infix at one place from the start, that's counted from the end.
  expect proposed(learned(lines + ["brt brat"]), "one=mold") == ["mold molad like kaad"]
}

test "a few examples may agree on a letter by chance, until another shows otherwise" {
  lines: List<Text> = ["root past", "kain kumain", "takbo tumakbo"]
  expect proposed(learned(lines), "root=sayaw") == ["sayaw sumayaw like kain"]
  expect proposed(learned(lines), "root=bili") == ["bili bumili like kain"]
  expect proposed(learned(lines), "root=bilang") == ["bilang bilumang like kain"]
  expect proposed(learned(lines + ["sulat sumulat"]), "root=bilang")
    == ["bilang bumilang like kain"]
}

test "one example settles no letter, even if it's listed twice or in two encodings" {
  expect proposed(learned(["root past", "kain kumain"]), "root=baliko")
    == ["baliko balumiko like kain"]
  expect proposed(
    learned(["root past", "ka\u{ed}n kuma\u{ed}n", "kai\u{301}n kumai\u{301}n"]),
    "root=baliko",
  ) == ["baliko balumiko like ka\u{ed}n"]
}

test "a change that every form has letters for isn't an infix" {
  verbs = learned(["base past", "sing sang", "drink drank"])
  expect proposed(verbs, "base=finis") == ["finis finas like sing"]
}

test "a doubled letter is placed as any infix is" {
  from_end = learned(["one many", "maan manen", "stroom stromen"], copying: true)
  expect proposed(from_end, "many=voordelen") == ["voordeel voordelen like maan"]
  from_start = learned(["plain intense", "kataba kattaba", "dars darrs"], copying: true)
  expect proposed(from_start, "plain=fahimtum") == ["fahimtum fahhimtum like kataba"]
}

test "so is an infix in a pattern with copies" {
  lines: List<Text> = ["root past future", "kain kumain kakain", "takbo tumakbo tatakbo"]
  expect proposed(learned(lines, copying: true), "root=bilang")
    == ["bilang bilumang babilang like kain"]
  expect proposed(learned(lines + ["sulat sumulat susulat"], copying: true), "root=bilang")
    == ["bilang bumilang bibilang like kain"]
}

test "an example that can have its infix in two places doesn't move it for other words" {
  lines: List<Text> = ["root past", "sulat sumulat", "takbo tumakbo", "sumbong sumumbong"]
  verbs = learned_in_any_order(each(lines, lines + ["bili bumili"]))
  expect guessed(verbs, "root=langoy") == ["langoy lumangoy"]
  expect guessed(verbs, "root=halakhak") == ["halakhak humalakhak"]
}

test "nor does one that has the infix's letters in its stem" {
  verbs = learned_in_any_order([
    "root past",
    "sulat sinulat",
    "bili binili",
    "basa binasa",
    "hintay hinintay",
  ])

  expect guessed(verbs, "root=tanggap") == ["tanggap tinanggap"]
}

// A change that isn't an infix.

const zulu: List<Text> = [
  "one many",
  "isitsha izitsha",
  "isikole izikole",
  "isihlalo izihlalo",
  "isifiso izifiso",
]

test "a change goes after the letters that every example has before it" {
  expect guessed(learned_in_any_order(zulu), "one=isibusiso") == ["isibusiso izibusiso"]
}

test "it does so from any form and with a capital, unless the supplied forms have it elsewhere" {
  model = learned(zulu)
  expect guessed(model, "many=izibuziso") == ["isibuziso izibuziso"]
  expect guessed(model, "one=Isibusiso", capitals: true) == ["Isibusiso Izibusiso"]
  expect guessed(model, "one=isibusiso many=isibuziso") == ["isibusiso isibuziso"]
}

test "so an article changes, and not its noun" {
  german = learned_in_any_order([
    "plain genitive",
    "das_Kind des_Kindes",
    "das_Buch des_Buches",
    "das_Bild des_Bildes",
    "das_Dorf des_Dorfes",
  ])

  expect guessed(german, "plain=das_Fahrrad") == ["das_Fahrrad des_Fahrrades"]
}

test "it's counted from the end if the examples start differently" {
  german = learned_in_any_order(["one many", "Hand Hände", "Wand Wände", "Nacht Nächte"])
  expect guessed(german, "one=Hauptstadt") == ["Hauptstadt Hauptstädte"]
}

test "and if the word doesn't start as they do, or ends in its model word" {
  english = learned_in_any_order(["base past", "sing sang", "sink sank"])
  expect guessed(english, "base=spring") == ["spring sprang"]
  expect guessed(english, "base=sightsing") == ["sightsing sightsang"]
}

test "one example settles no start, even if it's listed twice" {
  model = learned(["one many", "isifiso izifiso", "isifiso izifiso"])
  expect guessed(model, "one=isibusiso") == ["isibusiso isibuziso"]
}
