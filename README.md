# analogy
A Stet package that learns how words inflect from example tables, in any language, and proposes all
the forms of a new word from one or two known ones. It has no rules of its own, and reaches no files
or network.

Add it to your project with `stet add PATH/TO/THIS/FOLDER words/analogy`.

```stet
import words/analogy

fn main() {
  model = analogy.learn(["base", "past", "participle"], [
    ["walk", "walked", "walked"],
    ["jump", "jumped", "jumped"],
    ["sing", "sang", "sung"],
    ["drink", "drank", "drunk"],
  ])

  inflection = model.inflect([("base", "blink")])
  for proposal in inflection.proposals {
    Console.print("{proposal.forms.join(" ")}, like {proposal.model_word}")
  }

  if inflection.question is some(slot) { Console.print("What's its {slot}?") }

  // With the answer, one table is left.
  answered = model.inflect([("base", "blink"), ("past", "blinked")])
  if answered.proposals.first() is some(best) { Console.print(best.forms.join(" ")) }
}
```
```text
blink blank blunk, like drink
blink blinked blinked, like walk
What's its past?
blink blinked blinked
```

demo/main.stet is a longer program, which reads its examples from a CSV file.

## Calls
| Call | What it does |
|-|-|
| `learn(slots, examples)` | Returns a `Model`. `slots` names the forms, and each example lists one word's forms in that order. Use one model for each part of speech. |
| `learn(slots, examples, copying: true)` | The same, but a pattern may repeat letters of the word. See Copying, below. |
| `model.inflect(known)` | Takes one or more `(slot, form)` pairs. Returns `proposals`, best first, and `question`, the slot most worth asking about. There are no proposals if no pattern fits, and no question unless some of them read differently. |
| `model.inflect(known, capitals: true)` | The same, but a word that was typed with a capital is inflected like its small spelling. See Capitals, below. |
| `model.patterns()` | Lists what was learned: each pattern's `templates`, such as `{1}i{2}` and `{1}a{2}`, its example `words` and their `indexes`. |

An empty form means that the word has no such form, as "scissors" has no singular. That holds in an
example, in a proposal and in `known`, so leave a form that you don't know out of `known`.

`learn` fails if there are no slots, a slot is repeated, or an example has the wrong number of forms
or only empty ones. `inflect` fails if a slot is unknown or has two different forms, or if no form
has any letters.

| A proposal's field | What it holds |
|-|-|
| `forms` | The table, in the order of the slots. |
| `model_word`, `model_index` | The example that it's modeled on, by its first form and its position. |
| `is_example` | Whether that example has all the known forms, so that the table isn't a guess. |
| `shared_ending` | How many final letters a known form shares with the model word's. |
| `example_count` | How many examples follow the pattern. |

Proposals are ranked by `shared_ending`, then `is_example`, and then `example_count`.

## Copying
Use `copying` for a language that inflects by repeating part of the word, such as Indonesian,
Tagalog or Yoruba, or that doubles a letter in spelling, as English and Dutch do. Without it, each
repeated letter is learned as a fixed one, so buku, buku-buku gives rumah "rumah-buku".

```stet
model = analogy.learn(["one", "many"], [
  ["buku", "buku-buku"],
  ["anak", "anak-anak"],
], copying: true)

Console.print(model.patterns()[0].templates.join(" "))
Console.print(model.inflect([("one", "rumah")]).proposals[0].forms[1])
```
```text
{1} {1}-{stem}
rumah-rumah
```

| Copy | What it repeats | Where | As in |
|-|-|-|-|
| `{stem}` | The whole stem, with its pieces joined | Anywhere after the last piece | buku, buku-buku |
| `{double}` | The last letter of a piece | Right after that piece | stop, stopped and maan, manen |
| `{first}`, `{second}`, `{third}` | That letter of the stem | Anywhere before the first piece | sulat, susulat |

Words are first grouped as without copying. Whole groups are then merged where one's pattern, with
some of its added letters read as copies, spells the others too, and the merger with the most words
goes first. A pattern with copies works from any of its forms, and is ranked like any other.

- It takes two examples that copy different letters. One example never shows a copy, and nor do stop
  and drop.
- A few examples may share a letter by chance, which then stays fixed. Sulat, susulat and tulong,
  tutulong give "bubili" for bili, until there's an example such as basa, babasa.
- Copies go by position and not by syllable, so trabaho gets "trtrabaho".
- A pattern's added letters don't move when groups are merged. In kasara, kassara, yaksiru, the
  extra "s" is learned before its piece, where it can't be `{double}`, so that verb stays apart from
  qatala, qattala, yaqtilu.

With copying, 20,000 different words that each double themselves are learned in under 2 s, and the
benchmark's 100,000 tables in under 3 s. Whole conjugations, with their pronouns and auxiliaries,
take 2 to 4 s: that's for 6,113 English verbs of 85 forms (test/conjugations.stet), or for some
3,000 English ones of 169 forms or German ones of 79.

A large list is still slow if most of its words have copies, since each starts as a group of its
own. Tagalog-like verbs of 10 forms, six of which have copies, take under 2 s for 10,000, but 35 s
for 100,000. Words that copy their stems in 100 different patterns take 6 s for 20,000, and 50 s and
1.5 GB for 100,000. The time also grows with the number of groups times the number of mergers, and
can grow exponentially with the number of a word's letters that could be copies: 10 s for 2,000
unrelated pairs of some 14 letters, all "a" or "b". A form with an accent takes the slower search
for marks, below, for each pattern with copies.

## Capitals
Use `capitals` for words that people type, since they and their keyboards start a term with a
capital. Without it, "K" and "k" are different letters, so "Kikombe" only gets "maKikombe". It works
with and without copying, and learning is the same.

```stet
model = analogy.learn(["one", "many"], [
  ["kitabu", "vitabu"],
  ["kiti", "viti"],
  ["gari", "magari"],
])

for proposal in model.inflect([("one", "Kikombe")], capitals: true).proposals {
  Console.print("{proposal.forms.join(" ")}, like {proposal.model_word}")
}
```
```text
Kikombe Vikombe, like kitabu
Kikombe Makikombe, like gari
```

A form is capitalized if it starts with a capital and has no other, unlike "DVD" and "iPod". It gets
the tables, ranking and question of the same word with a small first letter. Each form that's filled
in then gets a capital, after anything that the pattern adds or copies, as in "Rumah-rumah". One
that's empty, or starts with something that has no capital, is left as it is: "'s middags". One that
starts with the same small letter as yours gets the capital that you typed, so Turkish "İnek" gets
"İnekler". If you typed two capitals for one letter, the earlier slot's counts.

Examples may have capitals of their own. One that has your forms just as you typed them comes first,
exactly as it was given, whatever the others' `example_count`. And a pattern that needs the capital
still fits, so Mswahili, Waswahili gives "Mkenya" Wakenya, beside the tables of "mkenya".

- It works in every script that has capitals, and for an accented capital in any encoding. But
  capitals and small letters are Unicode's, one letter for one, with no rules for a particular
  language. Dutch ij gets "Ij", and "IJveren" has two capitals, so it doesn't count as capitalized.
  Turkish "Issız" is read as "issız", and not "ıssız". "ß" stays small unless you typed its capital.
- The capital goes to the start of each form, so Hund, der Hund gives "Berg" "Der berg". Leave the
  option off for such examples, and it gets "der Berg".
- A capitalized query takes about three times as long: 7 ms on the benchmark's 100,000 tables, and
  under 5 s for a word of 300,000 letters that 100 patterns fit.

## How it works
The longest sequence of letters that all of a word's forms share, perhaps in several pieces, is
its stem: "s" and "ng" in sing, sang, sung. What's left is its pattern, and words that one pattern
spells are merged. If a word has several stems that are as long, and in as few pieces, it can share
a pattern by any of them, as Arabic fahima, yafhamu does with rakiba, yarkabu. A new word is tried
against each pattern. It's only an analogy, so show people the model word, and ask the question when
the answer matters.

If a word is guessed wrong, add an example of its own kind. From machen, machte alone, wandern gets
"wandetr", since the "e" of both endings counts as stem, and ändern, änderte mends that. A piece of
a stem is never empty, so Tagalog alis only gets umalis from an example such as inom, uminom. The
right table is then among the proposals, and is ranked like any other.

If a change fits in several places, it goes as far from the end as the model word's. But if it isn't
an infix, and two examples or more all have the same letters before it, it follows those letters in
a word that starts with them. So Zulu isitsha, izitsha and isifiso, izifiso give "isibusiso"
izibusiso. A word that ends in its model word still changes like that word.

If all of a pattern's examples can have an infix at the same place from the start, they count as
having it there. So sumbong, sumumbong agrees with sulat, sumulat, and "langoy" gets lumangoy.

If all of a pattern's examples put an infix before the same letter, so does a new word that has it:
pensar, pienso and negar, niego give empezar, empiezo. A few examples may agree on a letter by
chance, and mislead. Tagalog kain, kumain and takbo, tumakbo give "bilumang" for bilang, until an
example such as sulat, sumulat shows that the "a" doesn't matter.

These limits can give a wrong table with no question:
- One exception, such as gradweyt, grumadweyt, moves an infix for the whole pattern. It's then
  counted from the end, and "langoy" gets "laumngoy".
- In a term of several words, a change can land in the wrong one, or inside one. From attorney
  general, attorneys general and mother-in-law, mothers-in-law, "notary public" gets "notarsy
  public".
- A Korean guess can hold a sound that makes no syllable: 가다, 갑니다 gives 읽다 "읽ᆸ니다".

A mark that a pattern adds is found in your forms even where Unicode has joined it to its letter or
moved it past another mark, so lọ, lọ́ is a model for "ló". That takes a slower search, of some 10
µs for each pattern that fits, or under 1 s for a word of 300,000 letters. It grows with the square
of the number of marks on one letter: 0.1 s for 3,000.

Learning 100,000 tables of 10 forms in 100 patterns takes under 2 s, and a query on them about 4 ms
(bench/main.stet). It takes some ten times as long if each pattern has a rival that adds the same
letters in other places, since then every word's stem has to be searched for. Words that have their
stems in very many places are slower still: 1.5 s for 200 unrelated pairs of 30 letters, all "a" or
"b". A model isn't saved, so keep the examples and learn them again.

Learning an example takes time that grows with the square of its length or faster: 2 s for two
unrelated forms of 3,000 letters. It also grows with the square of the number of patterns that add
and remove the same letters: 10 s for 16,000 words that are each paired with their reverse. So if an
app's users can add examples, limit their length and their number.

## What's proved
These hold for any text, with or without copying, as long as memory lasts. A pattern "spells" a
table if it makes all its forms from one stem, with no piece empty and every copy exact.
- No call panics, and every call ends, though no limit on its time is proved. `learn` and `inflect`
  fail exactly for the reasons above, and an error names a slot or example that has that fault.
- Every proposed table has each form that you supplied, byte for byte.
- If you supply forms of an example, its exact table is proposed, ahead of every guess.
- No table is listed twice, byte for byte.
- There's a question exactly when two proposals differ by more than how an accent is encoded. It's
  about a form on which they differ, and never one that you supplied.
- Each example is listed under exactly one pattern, which spells it. No pattern spells all the words
  of another.
- Copying only merges. Words that share a pattern without it share one with it, and if nothing is
  merged, the model is the same.
- `capitals` changes no proposal unless a form is capitalized.

These three are proved unless you use `capitals` and supply a capitalized form:
- Each proposed table is one that its model word's pattern spells. Where that took the slower search
  for marks, it holds because the answer is checked on every call.
- Every pattern that can spell your forms, letter for letter in NFC, has one of its tables proposed,
  with evidence at least as good as its own. Finding a mark that NFC has joined or moved is only
  tested.
- Proposals are in order of `shared_ending`, `is_example` and `example_count`, and those fields are
  true. No other example of the pattern shares a longer ending than the model word does.

For a capitalized form, less is proved. The examples that have your forms as you typed them come
first. The other proposals are in order of those three fields, and each table of the small spelling
is proposed, with capitals. It's only tested that their model words and fields are true, that they
keep the small spelling's order and question, and that any further table follows a pattern.

The proofs stop in three places, and tests take over there:
- They trust the conversion of text to letters and back.
- They trust the code that tells which forms are capitalized, takes a capital off and puts one on.
  Its small spelling may not be the one that you meant, so Turkish "Issız" is read as "issız", and
  can miss a table that "ıssız" gets.
- They don't say that the learned patterns are good ones. A pattern for each word, which fits no
  other, would meet them all, and so would copying that merged nothing.

The lemmas are in proofs/ and core/proofs/.

## What's only tested
- Text and letters: accents in any encoding match, a guess never repeats another table in a
  different encoding, and Korean syllables are split and joined again. That's on generated languages
  in six scripts, with and without copies, in which any form may be missing, against a slow version
  that tries every stem. Those tests also try the rules above through the public calls, and the
  `templates` that `patterns` shows.
- A pattern's mark is found where it was joined or moved, and a form to which a pattern adds no
  mark, fixed or copied, only fits it letter for letter. A pattern still fits when you confirm any
  of its table's forms. Those are on the same languages.
- Which groups copying merges, and by which pattern: the merger with the most words goes first, none
  is left that could be made, only a merged group has copies, a letter that all its words share
  stays fixed, and the preferred copy is chosen. That's on generated languages, against a list of
  every reading of every pattern.
- Where a change goes if it fits in several places, against a list of all of them, on generated
  languages with infixes, tone marks and copies, and with examples that start alike or can be cut in
  several places.
- Words that were made by one rule share a pattern, in any order, if one of them shows the rule
  clearly, or if each one's stem is a longest in the fewest pieces. And no pattern of such a stem is
  passed over for one that merges fewer. Those are on generated languages.
- The stem is the longest, for short words. The search is bounded, so for long forms that overlap in
  very many ways it may settle for a shorter one, or miss one that's as long.
- The question is the one that's expected to rule out the most, against exact arithmetic on
  generated languages.
- With `capitals`, on generated languages: where the examples are in small letters, a capitalized
  word gets exactly the tables, model words, evidence and question of its small spelling. Where they
  have capitals or a dotless "ı" too, each table is its pattern's but for its capitals, a pattern
  that fits without the option fits with it, and it still fits when you confirm a form. Taking a
  capital off and putting it on are tried on every letter that has one, in two encodings, and so is
  keeping the one that was typed.
- On chosen cases: the ties that the ranking leaves, the order of `patterns`, and the guesses for
  real words in ten languages.
- test/large.stet checks the answers for 100,000 tables, with and without copying, for 100,000 verbs
  with tied stems, for 20,000 doubled words, and for words of 300,000 letters, with and without a
  capital.
- test/conjugations.stet and test/helper_words.stet time copying where the forms have pronouns and
  auxiliaries.
