// Real words, in languages that inflect in different ways. None of the new words is an example.
import ./tables { guessed, learned }

test "Tagalog puts an infix near the start" {
  verbs = learned(["root past", "sulat sumulat", "bili bumili", "takbo tumakbo"])
  expect guessed(verbs, "root=halakhak")[0] == "halakhak humalakhak"
  expect guessed(verbs, "past=kumain")[0] == "kain kumain"
}

test "German changes the last vowel, though the examples' are all near the start" {
  nouns = learned(["one many dative", "Hand Hände Händen", "Nacht Nächte Nächten"])
  expect guessed(nouns, "one=Parkbank")[0] == "Parkbank Parkbänke Parkbänken"
}

test "German verbs change a vowel and add a prefix" {
  verbs = learned([
    "infinitive past participle",
    "machen machte gemacht",
    "sagen sagte gesagt",
    "singen sang gesungen",
    "bleiben blieb geblieben",
  ])

  expect guessed(verbs, "infinitive=lachen")[0] == "lachen lachte gelacht"
  expect guessed(verbs, "infinitive=springen")[0] == "springen sprang gesprungen"
  expect guessed(verbs, "participle=geschrieben")[0] == "schreiben schrieb geschrieben"
}

test "Spanish breaks a vowel in some forms" {
  verbs = learned([
    "infinitive yo nosotros",
    "hablar hablo hablamos",
    "pensar pienso pensamos",
    "contar cuento contamos",
  ])

  expect guessed(verbs, "infinitive=cerrar yo=cierro")[0] == "cerrar cierro cerramos"
  expect guessed(verbs, "yo=descuento")[0] == "descontar descuento descontamos"
}

test "Finnish weakens a consonant" {
  nouns = learned(["one of many", "talo talon talot", "kukka kukan kukat", "katto katon katot"])
  expect guessed(nouns, "one=mansikka")[0] == "mansikka mansikan mansikat"
  expect guessed(nouns, "one=matto")[0] == "matto maton matot"
}

test "Swahili changes the start of the word" {
  nouns = learned(["one many", "kitabu vitabu", "kiti viti", "mtu watu", "mtoto watoto"])
  expect guessed(nouns, "one=kikombe")[0] == "kikombe vikombe"
  expect guessed(nouns, "many=wageni")[0] == "mgeni wageni"
}

test "Russian drops a vowel" {
  nouns = learned(["one of many", "стол стола столы", "кусок куска куски"])
  expect guessed(nouns, "one=носок")[0] == "носок носка носки"
}

test "Arabic changes the vowels between a root's consonants" {
  latin = learned(["past present doer", "kataba yaktubu kaatib", "darasa yadrusu daaris"])
  expect guessed(latin, "past=sakana")[0] == "sakana yaskunu saakin"

  script = learned(["past present", "كَتَبَ يَكْتُبُ", "دَرَسَ يَدْرُسُ"])
  expect guessed(script, "past=سَكَنَ")[0] == "سَكَنَ يَسْكُنُ"
}

test "Hindi changes a vowel sign" {
  expect guessed(learned(["one many", "बेटा बेटे"]), "one=कमरा")[0] == "कमरा कमरे"
}

test "Korean adds to a syllable" {
  verbs = learned(["plain polite", "가다 갑니다", "먹다 먹습니다"])
  expect guessed(verbs, "plain=자다")[0] == "자다 잡니다"
  expect guessed(verbs, "plain=적다")[0] == "적다 적습니다"
}

test "a form may be several words" {
  verbs = learned(["infinitive third", "aufmachen macht_auf", "aufsagen sagt_auf"])
  expect guessed(verbs, "infinitive=aufhören")[0] == "aufhören hört_auf"
}
