// Where a change that isn't an infix goes, when a new word has several places for it.
import ./tables { guessed, learned, learned_in_any_order }

test "a change goes after the letters that every example has before it" {
  zulu = learned_in_any_order([
    "one many",
    "isitsha izitsha",
    "isikole izikole",
    "isihlalo izihlalo",
    "isifiso izifiso",
  ])

  expect guessed(zulu, "one=isibusiso") == ["isibusiso izibusiso"]
}

test "so an article changes, and not its noun" {
  german = learned_in_any_order([
    "plain genitive",
    "das_Kind des_Kindes",
    "das_Buch des_Buches",
    "das_Bild des_Bildes",
    "das_Dorf des_Dorfes",
  ])

  expect guessed(german, "plain=das_Fahrrad") == ["das_Fahrrad des_Fahrrades"]
}

test "it's counted from the end if the examples start differently" {
  german = learned_in_any_order(["one many", "Hand Hände", "Wand Wände", "Nacht Nächte"])
  expect guessed(german, "one=Hauptstadt") == ["Hauptstadt Hauptstädte"]
}

test "and if the word doesn't start as they do, or ends in its model word" {
  english = learned_in_any_order(["base past", "sing sang", "sink sank"])
  expect guessed(english, "base=spring") == ["spring sprang"]
  expect guessed(english, "base=sightsing") == ["sightsing sightsang"]
}

test "one example settles no start, even if it's listed twice" {
  zulu = learned(["one many", "isifiso izifiso", "isifiso izifiso"])
  expect guessed(zulu, "one=isibusiso") == ["isibusiso isibuziso"]
}
