// Real words, in languages that inflect in different ways. None of the new words is an example.
import analogy
import ./tables { known, learned }

fn best(lines: [Text], forms: Text) -> Text {
  learned(lines).inflect(known(forms)).proposals.first()?.forms.join(" ") else "no fit"
}

test "Tagalog puts an infix near the start" {
  verbs: List<Text> = ["root past", "sulat sumulat", "bili bumili", "takbo tumakbo"]
  expect best(verbs, "root=halakhak") == "halakhak humalakhak"
  expect best(verbs, "past=kumain") == "kain kumain"
}

test "German changes the last vowel, though the examples' are all near the start" {
  nouns: List<Text> = ["one many dative", "Hand Hände Händen", "Nacht Nächte Nächten"]
  expect best(nouns, "one=Parkbank") == "Parkbank Parkbänke Parkbänken"
}

test "German verbs change a vowel and add a prefix" {
  verbs: List<Text> = [
    "infinitive past participle",
    "machen machte gemacht",
    "sagen sagte gesagt",
    "singen sang gesungen",
    "bleiben blieb geblieben",
  ]

  expect best(verbs, "infinitive=lachen") == "lachen lachte gelacht"
  expect best(verbs, "infinitive=springen") == "springen sprang gesprungen"
  expect best(verbs, "participle=geschrieben") == "schreiben schrieb geschrieben"
}

test "Spanish breaks a vowel in some forms" {
  verbs: List<Text> = [
    "infinitive yo nosotros",
    "hablar hablo hablamos",
    "pensar pienso pensamos",
    "contar cuento contamos",
  ]

  expect best(verbs, "infinitive=cerrar yo=cierro") == "cerrar cierro cerramos"
  expect best(verbs, "yo=descuento") == "descontar descuento descontamos"
}

test "Finnish weakens a consonant" {
  nouns: List<Text> = ["one of many", "talo talon talot", "kukka kukan kukat", "katto katon katot"]
  expect best(nouns, "one=mansikka") == "mansikka mansikan mansikat"
  expect best(nouns, "one=matto") == "matto maton matot"
}

test "Swahili changes the start of the word" {
  nouns: List<Text> = ["one many", "kitabu vitabu", "kiti viti", "mtu watu", "mtoto watoto"]
  expect best(nouns, "one=kikombe") == "kikombe vikombe"
  expect best(nouns, "many=wageni") == "mgeni wageni"
}

test "Russian drops a vowel" {
  nouns: List<Text> = ["one of many", "стол стола столы", "кусок куска куски"]
  expect best(nouns, "one=носок") == "носок носка носки"
}

test "Arabic changes the vowels between a root's consonants" {
  latin: List<Text> = ["past present doer", "kataba yaktubu kaatib", "darasa yadrusu daaris"]
  expect best(latin, "past=sakana") == "sakana yaskunu saakin"

  script: List<Text> = ["past present", "كَتَبَ يَكْتُبُ", "دَرَسَ يَدْرُسُ"]
  expect best(script, "past=سَكَنَ") == "سَكَنَ يَسْكُنُ"
}

test "Hindi changes a vowel sign" {
  expect best(["one many", "बेटा बेटे"], "one=कमरा") == "कमरा कमरे"
}

test "Korean adds to a syllable" {
  verbs: List<Text> = ["plain polite", "가다 갑니다", "먹다 먹습니다"]
  expect best(verbs, "plain=자다") == "자다 잡니다"
  expect best(verbs, "plain=적다") == "적다 적습니다"
}

test "a form may be several words" {
  lines: List<List<Text>> = [["aufmachen", "macht auf"], ["aufsagen", "sagt auf"]]
  model = analogy.learn(["infinitive", "third"], lines)
  expect model.inflect([("infinitive", "aufhören")]).proposals[0].forms[1] == "hört auf"
}
