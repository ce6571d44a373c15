// Words that were typed with a capital.
import analogy { Model }
import ./tables { asked, guessed, learned, proposed }

fn swahili() -> Model {
  learned(["one many", "kitabu vitabu", "kiti viti", "gari magari"], copying: each(false, true))
}

test "a capitalized word gets the tables of its small spelling, from any slot" {
  model = swahili()
  expect proposed(model, "one=Kikombe", capitals: true)
    == ["Kikombe Vikombe like kitabu", "Kikombe Makikombe like gari"]
  expect asked(model, "one=Kikombe", capitals: true).proposals[0].example_count == 2
  expect asked(model, "one=Kikombe", capitals: true).question == "many"
  expect proposed(model, each("many=Vikombe", "one=Kikombe many=Vikombe"), capitals: true)
    == ["Kikombe Vikombe like kitabu"]
}

test "other words, and all words without the option, are read as they were typed" {
  model = swahili()
  expect proposed(model, "one=kikombe", capitals: true)
    == ["kikombe vikombe like kitabu", "kikombe makikombe like gari"]
  expect proposed(model, "one=DVD", capitals: true) == ["DVD maDVD like gari"]
  expect proposed(model, "one=iPod", capitals: true) == ["iPod maiPod like gari"]
  expect proposed(model, "one=Kikombe") == ["Kikombe maKikombe like gari"]
  expect proposed(model, "many=Vikombe").is_empty()
}

test "an accented capital is read in any encoding" {
  model = learned(["infinitive participle", "machen gemacht", "sagen gesagt"])
  typed = each("\u{dc}ben", "U\u{308}ben")
  expect proposed(model, "infinitive={typed}", capitals: true) == ["{typed} Ge\u{fc}bt like machen"]
  expect proposed(model, "participle=Geübt", capitals: true) == ["\u{dc}ben Geübt like machen"]
}

test "another script has capitals too" {
  model = learned(["imperfective perfective", "делать сделать", "петь спеть"])
  expect proposed(model, "imperfective=Жечь", capitals: true) == ["Жечь Сжечь like делать"]
}

test "first letters are copied small" {
  model = learned(
    [
      "root past present future",
      "sulat sumulat sumusulat susulat",
      "bili bumili bumibili bibili",
      "takbo tumakbo tumatakbo tatakbo",
    ],
    copying: true,
  )

  expect proposed(model, "root=Kain", capitals: true) == ["Kain Kumain Kumakain Kakain like sulat"]
  expect proposed(model, "future=Lalakad", capitals: true)
    == ["Lakad Lumakad Lumalakad Lalakad like sulat"]
}

test "a doubled word has one capital" {
  model = learned(["one many", "buku buku-buku", "anak anak-anak"], copying: true)
  expect proposed(model, "one=Rumah", capitals: true) == ["Rumah Rumah-rumah like buku"]
  expect proposed(model, "many=Meja-meja", capitals: true) == ["Meja Meja-meja like buku"]
}

test "an empty form stays empty" {
  model = learned(["one many", "cat cats", "dog dogs", "- scissors"])
  expect proposed(model, "many=Pants", capitals: true)
    == ["Pant Pants like cat", " Pants like scissors"]
  expect asked(model, "many=Pants", capitals: true).question == "one"
  expect proposed(model, "one= many=Pants", capitals: true) == [" Pants like scissors"]
}

test "a form that starts with something that has no capital is left as it's spelled" {
  model = learned(["noun adverb", "avond 's_avonds", "ochtend 's_ochtends"])
  expect guessed(model, each("noun=Middag", "noun=Middag adverb='s_middags"), capitals: true)
    == ["Middag 's_middags"]
}

test "one capitalized form is enough, and the others come back as they were typed" {
  model = learned(["base past participle", "sing sang sung"])
  expect proposed(model, "base=ring past=Rang", capitals: true) == ["ring Rang Rung like sing"]
}

test "an example is found under its capital" {
  model = learned(["base past", "go went", "forgo forgoed", "undergo undergoed"])
  expect proposed(model, "base=Go", capitals: true) == ["Go Went like go", "Go Goed like forgo"]
  expect asked(model, "base=Go", capitals: true).proposals[0].is_example
}

test "tables that are the same with their capitals are listed once, with no question" {
  model = learned(["verb noun", "sagen gesagte", "machen Gemachte"])
  expect proposed(model, "verb=üben").size == 2
  expect proposed(model, "verb=Üben", capitals: true) == ["Üben Geübte like sagen"]
  expect asked(model, "verb=Üben", capitals: true).question is none
}

test "a guess doesn't repeat an example in another encoding once both have capitals" {
  model = learned(["verb noun", "üben geu\u{308}bte", "machen Gemachte"])
  expect proposed(model, "verb=Üben", capitals: true) == ["Üben Geu\u{308}bte like üben"]
}

test "the forms are refused as they were typed" {
  model = swahili()
  expect asked(model, "one=Kiti one=kiti", capitals: true) fails :conflicting_forms("one")
  expect asked(model, "few=Kiti", capitals: true) fails :unknown_slot("few")
  expect asked(model, "one=", capitals: true) fails :no_known_form
}

test "an example with a capital of its own comes back as it was given, ahead of any guess" {
  german = learned(["one many", "Apfel Äpfel", "Tag Tage", "Hund Hunde"])
  expect proposed(german, "one=Apfel", capitals: true)
    == ["Apfel Äpfel like Apfel", "Apfel Apfele like Tag"]
  expect proposed(german, each("many=Äpfel", "one=Apfel many=Äpfel"), capitals: true)
    == ["Apfel Äpfel like Apfel"]
  expect proposed(german, "many=Tage", capitals: true) == ["Tag Tage like Tag"]

  // No capital is put on it.
  french = learned(["land adjective", "France français", "lune lunaire"])
  expect proposed(french, "land=France", capitals: true)
    == ["France français like France", "France Francaire like lune"]
}

test "a word that's an example both with its capital and without gets both tables" {
  model = learned(["one many", "turkey turkeys", "cat cats", "Turkey -", "Cat Cats"])
  expect proposed(model, "one=Turkey", capitals: true)
    == ["Turkey  like Turkey", "Turkey Turkeys like turkey"]
  expect asked(model, "one=Turkey", capitals: true).question == "many"
  expect proposed(model, "one=Cat", capitals: true) == ["Cat Cats like Cat", "Cat  like Turkey"]
}

test "a guess doesn't repeat an example that was typed, in another encoding" {
  model = learned(["one many", "Hand Ha\u{308}nde"])
  expect proposed(model, "one=Hand", capitals: true) == ["Hand Ha\u{308}nde like Hand"]
}

test "a pattern with a capital of its own still fits the word as it was typed" {
  model = learned(["one many", "Mswahili Waswahili", "gari magari", "jina majina"])
  expect proposed(model, "one=Mkenya", capitals: true)
    == ["Mkenya Mamkenya like jina", "Mkenya Wakenya like Mswahili"]
  expect proposed(model, each("many=Wakenya", "one=Mkenya many=Wakenya"), capitals: true)
    == ["Mkenya Wakenya like Mswahili"]
  expect proposed(model, "one=Kikombe many=maKikombe", capitals: true)
    == ["Kikombe maKikombe like gari"]
}

test "a guess can be confirmed where the capital is the pattern's" {
  model = learned(["verb noun past", "sagen Gesagte sagt", "holen Geholte holt"])
  expect proposed(
    model,
    each("verb=Üben", "verb=Üben noun=Geübte", "noun=Geübte past=Übt"),
    capitals: true,
  ) == ["Üben Geübte Übt like sagen"]
  expect proposed(model, "verb=üben noun=Geübte", capitals: true) == ["üben Geübte Übt like sagen"]

  [example] =
    asked(model, "verb=Holen noun=Geholte", capitals: true).proposals else panic("not one")

  expect example.forms == ["Holen", "Geholte", "Holt"] and example.is_example
}

test "a guess can be confirmed though it has a second capital" {
  model = learned(["one many", "cat cat-X", "dog dog-X"])
  expect proposed(model, each("one=Foo", "one=Foo many=Foo-X"), capitals: true)
    == ["Foo Foo-X like cat"]

  irish = learned(["bare possessed", "athair hAthair"])
  expect proposed(irish, each("bare=Aintín", "bare=Aintín possessed=HAintín"), capitals: true)
    == ["Aintín HAintín like athair"]
}

test "a guess can be confirmed though its capital has another small letter" {
  model = learned(["long short", "kedi edi", "kol ol"])
  expect proposed(model, each("long=Kız", "long=Kız short=Iz"), capitals: true)
    == ["Kız Iz like kedi"]
}

test "a guess can be confirmed where only a form with two capitals shows the stem's letters" {
  model = learned(["bare long inner", "ab 'aab oaxb", "cd 'ccd ocxd"], copying: true)

  // The stem is "E" and two accents, which only the inner form keeps apart.
  given = "bare=\u{c9}\u{301} inner=OEx\u{301}\u{301}"
  expect proposed(model, each(given, "{given} long='E\u{c9}\u{301}"), capitals: true)
    == ["\u{c9}\u{301} 'E\u{c9}\u{301} OEx\u{301}\u{301} like ab"]
}

fn turkish() -> Model {
  learned(["one many", "ev evler", "iş işler"], copying: each(false, true))
}

test "a form that starts with the same small letter gets the capital that was typed" {
  model = turkish()
  typed = each("\u{130}nek", "I\u{307}nek")
  expect proposed(model, "one={typed}", capitals: true) == ["{typed} \u{130}nekler like ev"]
  expect proposed(model, "many=İnekler", capitals: true) == ["İnek İnekler like ev"]
  expect proposed(model, "one=Inek", capitals: true) == ["Inek Inekler like ev"]
}

test "so does an example's" {
  expect proposed(turkish(), "one=İş", capitals: true) == ["İş İşler like iş"]
  expect asked(turkish(), "one=İş", capitals: true).proposals[0].is_example
}

test "of two capitals for one small letter, the earlier slot's counts" {
  model = learned(["one many from", "ev evler evden"])
  expect proposed(model, each("one=İnek many=Inekler", "many=Inekler one=İnek"), capitals: true)
    == ["İnek Inekler İnekden like ev"]
  expect proposed(model, each("one=Inek many=İnekler", "many=İnekler one=Inek"), capitals: true)
    == ["Inek İnekler Inekden like ev"]
}

test "a form that starts with another letter gets its usual capital" {
  model = learned(["long short other", "aba ba ıaba"])
  expect proposed(model, "long=Ainek short=İnek", capitals: true) == ["Ainek İnek Iainek like aba"]
}
