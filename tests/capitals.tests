// Words that were typed with a capital.
import analogy { Model }
import ./tables { known, learned, proposed }

fn tables(model: Model, forms: Str) -> List<Text> { proposed(model, forms, capitals: true) }

fn question(model: Model, forms: Str) -> Text? {
  model.inflect(known(forms), capitals: true).question
}

fn swahili() -> Model {
  learned(["one many", "kitabu vitabu", "kiti viti", "gari magari"], copying: each(false, true))
}

test "a capitalized word gets the tables of its small spelling, from any slot" {
  model = swahili()
  expect tables(model, "one=Kikombe")
    == ["Kikombe Vikombe like kitabu", "Kikombe Makikombe like gari"]
  expect model.inflect(known("one=Kikombe"), capitals: true).proposals[0].example_count == 2
  expect question(model, "one=Kikombe") == "many"
  expect tables(model, each("many=Vikombe", "one=Kikombe many=Vikombe"))
    == ["Kikombe Vikombe like kitabu"]
}

test "other words, and all words without the option, are read as they were typed" {
  model = swahili()
  expect tables(model, "one=kikombe")
    == ["kikombe vikombe like kitabu", "kikombe makikombe like gari"]
  expect tables(model, "one=DVD") == ["DVD maDVD like gari"]
  expect tables(model, "one=iPod") == ["iPod maiPod like gari"]
  expect proposed(model, "one=Kikombe") == ["Kikombe maKikombe like gari"]
  expect proposed(model, "many=Vikombe").is_empty()
}

test "an accented capital is read in any encoding" {
  model = learned(["infinitive participle", "machen gemacht", "sagen gesagt"])
  typed = each("\u{dc}ben", "U\u{308}ben")
  expect tables(model, "infinitive={typed}") == ["{typed} Ge\u{fc}bt like machen"]
  expect tables(model, "participle=Geübt") == ["\u{dc}ben Geübt like machen"]
}

test "another script has capitals too" {
  model = learned(["imperfective perfective", "делать сделать", "петь спеть"])
  expect tables(model, "imperfective=Жечь") == ["Жечь Сжечь like делать"]
}

test "first letters are copied small" {
  model = learned(
    [
      "root past present future",
      "sulat sumulat sumusulat susulat",
      "bili bumili bumibili bibili",
      "takbo tumakbo tumatakbo tatakbo",
    ],
    copying: true,
  )

  expect tables(model, "root=Kain") == ["Kain Kumain Kumakain Kakain like sulat"]
  expect tables(model, "future=Lalakad") == ["Lakad Lumakad Lumalakad Lalakad like sulat"]
}

test "a doubled word has one capital" {
  model = learned(["one many", "buku buku-buku", "anak anak-anak"], copying: true)
  expect tables(model, "one=Rumah") == ["Rumah Rumah-rumah like buku"]
  expect tables(model, "many=Meja-meja") == ["Meja Meja-meja like buku"]
}

test "an empty form stays empty" {
  model = learned(["one many", "cat cats", "dog dogs", "- scissors"])
  expect tables(model, "many=Pants") == ["Pant Pants like cat", " Pants like scissors"]
  expect question(model, "many=Pants") == "one"
  expect tables(model, "one= many=Pants") == [" Pants like scissors"]
}

test "a form that starts with something that has no capital is left as it's spelled" {
  model = analogy.learn(["noun", "adverb"], [["avond", "'s avonds"], ["ochtend", "'s ochtends"]])
  [proposal] = model.inflect(known("noun=Middag"), capitals: true).proposals else panic("not one")
  expect proposal.forms == ["Middag", "'s middags"]
  expect model.inflect([("noun", "Middag"), ("adverb", "'s middags")], capitals: true).proposals
      .map(each => each.forms)
    == [proposal.forms]
}

test "one capitalized form is enough, and the others come back as they were typed" {
  model = learned(["base past participle", "sing sang sung"])
  expect tables(model, "base=ring past=Rang") == ["ring Rang Rung like sing"]
}

test "an example is found under its capital" {
  model = learned(["base past", "go went", "forgo forgoed", "undergo undergoed"])
  expect tables(model, "base=Go") == ["Go Went like go", "Go Goed like forgo"]
  expect model.inflect(known("base=Go"), capitals: true).proposals[0].is_example
}

test "tables that are the same with their capitals are listed once, with no question" {
  model = learned(["verb noun", "sagen gesagte", "machen Gemachte"])
  expect proposed(model, "verb=üben").size == 2
  expect tables(model, "verb=Üben") == ["Üben Geübte like sagen"]
  expect question(model, "verb=Üben") is none
}

test "a guess doesn't repeat an example in another encoding once both have capitals" {
  model = learned(["verb noun", "üben geu\u{308}bte", "machen Gemachte"])
  expect tables(model, "verb=Üben") == ["Üben Geu\u{308}bte like üben"]
}

test "the forms are refused as they were typed" {
  model = swahili()
  expect model.inflect(known("one=Kiti one=kiti"), capitals: true) fails :conflicting_forms("one")
  expect model.inflect(known("few=Kiti"), capitals: true) fails :unknown_slot("few")
  expect model.inflect(known("one="), capitals: true) fails :no_known_form
}

test "an example with a capital of its own comes back as it was given, ahead of any guess" {
  german = learned(["one many", "Apfel Äpfel", "Tag Tage", "Hund Hunde"])
  expect tables(german, "one=Apfel") == ["Apfel Äpfel like Apfel", "Apfel Apfele like Tag"]
  expect tables(german, each("many=Äpfel", "one=Apfel many=Äpfel")) == ["Apfel Äpfel like Apfel"]
  expect tables(german, "many=Tage") == ["Tag Tage like Tag"]

  // No capital is put on it.
  french = learned(["land adjective", "France français", "lune lunaire"])
  expect tables(french, "land=France")
    == ["France français like France", "France Francaire like lune"]
}

test "a word that's an example both with its capital and without gets both tables" {
  model = learned(["one many", "turkey turkeys", "cat cats", "Turkey -", "Cat Cats"])
  expect tables(model, "one=Turkey") == ["Turkey  like Turkey", "Turkey Turkeys like turkey"]
  expect question(model, "one=Turkey") == "many"
  expect tables(model, "one=Cat") == ["Cat Cats like Cat", "Cat  like Turkey"]
}

test "a guess doesn't repeat an example that was typed, in another encoding" {
  model = learned(["one many", "Hand Ha\u{308}nde"])
  expect tables(model, "one=Hand") == ["Hand Ha\u{308}nde like Hand"]
}

test "a pattern with a capital of its own still fits the word as it was typed" {
  model = learned(["one many", "Mswahili Waswahili", "gari magari", "jina majina"])
  expect tables(model, "one=Mkenya")
    == ["Mkenya Mamkenya like jina", "Mkenya Wakenya like Mswahili"]
  expect tables(model, each("many=Wakenya", "one=Mkenya many=Wakenya"))
    == ["Mkenya Wakenya like Mswahili"]
  expect tables(model, "one=Kikombe many=maKikombe") == ["Kikombe maKikombe like gari"]
}

test "a guess can be confirmed where the capital is the pattern's" {
  model = learned(["verb noun past", "sagen Gesagte sagt", "holen Geholte holt"])
  expect tables(model, each("verb=Üben", "verb=Üben noun=Geübte", "noun=Geübte past=Übt"))
    == ["Üben Geübte Übt like sagen"]
  expect tables(model, "verb=üben noun=Geübte") == ["üben Geübte Übt like sagen"]

  [example] =
    model.inflect(known("verb=Holen noun=Geholte"), capitals: true).proposals else panic("not one")

  expect example.forms == ["Holen", "Geholte", "Holt"] and example.is_example
}

test "a guess can be confirmed though it has a second capital" {
  model = learned(["one many", "cat cat-X", "dog dog-X"])
  expect tables(model, each("one=Foo", "one=Foo many=Foo-X")) == ["Foo Foo-X like cat"]

  irish = learned(["bare possessed", "athair hAthair"])
  expect tables(irish, each("bare=Aintín", "bare=Aintín possessed=HAintín"))
    == ["Aintín HAintín like athair"]
}

test "a guess can be confirmed though its capital has another small letter" {
  model = learned(["long short", "kedi edi", "kol ol"])
  expect tables(model, each("long=Kız", "long=Kız short=Iz")) == ["Kız Iz like kedi"]
}

test "a guess can be confirmed where only a form with two capitals shows the stem's letters" {
  model = learned(["bare long inner", "ab 'aab oaxb", "cd 'ccd ocxd"], copying: true)

  // The stem is "E" and two accents, which only the inner form keeps apart.
  given = "bare=\u{c9}\u{301} inner=OEx\u{301}\u{301}"
  expect tables(model, each(given, "{given} long='E\u{c9}\u{301}"))
    == ["\u{c9}\u{301} 'E\u{c9}\u{301} OEx\u{301}\u{301} like ab"]
}

fn turkish() -> Model {
  learned(["one many", "ev evler", "iş işler"], copying: each(false, true))
}

test "a form that starts with the same small letter gets the capital that was typed" {
  model = turkish()
  typed = each("\u{130}nek", "I\u{307}nek")
  expect tables(model, "one={typed}") == ["{typed} \u{130}nekler like ev"]
  expect tables(model, "many=İnekler") == ["İnek İnekler like ev"]
  expect tables(model, "one=Inek") == ["Inek Inekler like ev"]
}

test "so does an example's" {
  expect tables(turkish(), "one=İş") == ["İş İşler like iş"]
  expect turkish().inflect(known("one=İş"), capitals: true).proposals[0].is_example
}

test "of two capitals for one small letter, the earlier slot's counts" {
  model = learned(["one many from", "ev evler evden"])
  expect tables(model, each("one=İnek many=Inekler", "many=Inekler one=İnek"))
    == ["İnek Inekler İnekden like ev"]
  expect tables(model, each("one=Inek many=İnekler", "many=İnekler one=Inek"))
    == ["Inek İnekler Inekden like ev"]
}

test "a form that starts with another letter gets its usual capital" {
  model = learned(["long short other", "aba ba ıaba"])
  expect tables(model, "long=Ainek short=İnek") == ["Ainek İnek Iainek like aba"]
}
