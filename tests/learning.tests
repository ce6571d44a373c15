import analogy
import ./tables { asked, guessed, learned, listed }

fn patterns_of(lines: [Text]) -> List<Text> { listed(learned(lines)) }

test "words that change in the same way share a pattern" {
  found = patterns_of([
    "base past participle",
    "go went gone",
    "sing sang sung",
    "walk walked walked",
    "swim swam swum",
    "jump jumped jumped",
    "begin began begun",
  ])

  expect found == [
    `{1}i{2} {1}a{2} {1}u{2}: sing swim begin`,
    `{1} {1}ed {1}ed: walk jump`,
    "go went gone: go",
  ]
}

test "a word that can be separated in several ways joins the words that it behaves like" {
  header = "infinitive past participle"
  expect patterns_of([header, "gießen goss gegossen"]) == [`{1}ießen {1}oss {1}egossen: gießen`]
  expect patterns_of([header, "gießen goss gegossen", "fließen floss geflossen"])
    == [`{1}ießen {1}oss ge{1}ossen: gießen fließen`]
}

test "a pattern isn't credited with words that joined another" {
  // "ba" suggests a pattern that also spells "aaa", but "aaa" joins a larger one.
  found = patterns_of(["one many", "aaa aabaa", "ba bbaa", "bcc bbacc", "ac aabc", "acb aabcb"])
  expect found == [`{1}{2} a{1}b{2}: aaa ac acb`, `{1}{2} b{1}a{2}: ba bcc`]
}

test "a word that two patterns of one size spell joins the earlier" {
  expect patterns_of(["one many", "ba bbaa", "cc cbca", "bcc bbacc"])
    == [`{1}{2} {1}b{2}a: ba cc`, `{1}{2} b{1}a{2}: bcc`]
}

test "words stay apart if none of them shows what they have in common" {
  expect patterns_of(["one many", "xab abx", "yab aby"]).size == 2
  expect patterns_of(["one many", "xab abx", "yab aby", "plumab abplum"])
    == [`{1}ab ab{1}: xab yab plumab`]
}

test "verbs with one prefix stay apart until one is longer than that prefix" {
  lines: List<Text> = ["infinitive third", "zurückholen holt_zurück", "zurücksagen sagt_zurück"]
  expect patterns_of(lines).size == 2
  expect guessed(learned(lines), "infinitive=zurückgehen").is_empty()

  model = learned(lines + ["zurückschreiben schreibt_zurück"])
  expect listed(model) == [`zurück{1}en {1}t_zurück: zurückholen zurücksagen zurückschreiben`]
  expect guessed(model, "infinitive=zurückgehen") == ["zurückgehen geht_zurück"]
  expect asked(model, "infinitive=zurückgehen").proposals[0].example_count == 3
}

// The first word's pattern moves a "b", and spells the second word too. But the second's own
// pattern moves an "a", and spells all three.
test "a word shows what others have in common even if an earlier pattern spells it" {
  expect patterns_of(["one many", "xab xba", "yaab yaba", "aax axa"])
    == [`{1}a{2} {1}{2}a: xab yaab aax`]
  expect patterns_of(["one many", "yaab yaba", "xab xba", "aax axa"])
    == [`{1}a{2} {1}{2}a: yaab xab aax`]
}

test "a word that lacks a form is named by its next one" {
  expect patterns_of(["one many", "- scissors", "- pants"]) == [` {1}: scissors pants`]
}

test "a brace in a word is a letter, though a template doesn't escape it" {
  model = learned(["one many", `cat cat{2}`, `dog dog{2}`])
  expect listed(model) == [`{1} {1}{2}: cat dog`]
  expect guessed(model, "one=fox") == [`fox fox{2}`]
  expect guessed(model, "many=foxfox").is_empty()
}

test "there's nothing to learn from no examples" { expect patterns_of(["one many"]).is_empty() }

test "tables that can't be understood are refused" {
  expect analogy.learn([], []) fails :no_slots
  expect learned(["one many one"]) fails :repeated_slot("one")
  expect learned(["one many", "cat cats", "dog"]) fails :wrong_form_count(1)
  expect learned(["one many", "cat cats cats"]) fails :wrong_form_count(0)
  expect learned(["one many", "cat cats", "- -"]) fails :no_forms(1)
}

test "a refusal says what's wrong" {
  expect "{analogy.LearnError.no_slots}" == "there are no slots"
  expect "{analogy.LearnError.repeated_slot("one")}" == `the slot "one" is listed twice`
  expect "{analogy.LearnError.no_forms(3)}" == "the example at index 3 has only empty forms"
  expect "{analogy.LearnError.wrong_form_count(3)}".ends_with(
    "3 doesn't have one form for each slot"
  )
}
