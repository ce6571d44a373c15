# analogy
This Stet package works out all the forms of a new word from one or two of them. It's for apps in
which people add their own terms, in any language. You give it tables of example words, and it
learns their patterns. It has no rules of its own, and reaches no files or network.

Its answers are only analogies, so show people the model word, and ask the question that it suggests
when the answer matters. [Limits](#limits) says where it guesses wrong, and [Speed](#speed) says how
long it takes. The last two sections say [what's proved](#whats-proved) and
[what's only tested](#whats-only-tested).

## Inflecting a word
Add the package to your project with `stet add PATH/TO/THIS/FOLDER words/analogy`. Then name the
forms that a word has, which are called slots, learn from some examples, and ask about a new word.
This program prints the lines below it.

```stet
import words/analogy

fn main() {
  model = analogy.learn(["base", "past", "participle"], [
    ["walk", "walked", "walked"],
    ["jump", "jumped", "jumped"],
    ["sing", "sang", "sung"],
    ["drink", "drank", "drunk"],
  ])

  inflection = model.inflect([("base", "blink")])
  for proposal in inflection.proposals {
    Console.print("{proposal.forms.join(" ")}, like {proposal.model_word}")
  }

  if inflection.question is some(slot) { Console.print("What's its {slot}?") }

  // With the answer, one table is left.
  answered = model.inflect([("base", "blink"), ("past", "blinked")])
  if answered.proposals.first() is some(best) { Console.print(best.forms.join(" ")) }
}
```
```text
blink blank blunk, like drink
blink blinked blinked, like walk
What's its past?
blink blinked blinked
```

demo/main.stet is a longer program, which reads its examples from a CSV file.

## Calls
| Call | What it does |
|-|-|
| `learn(slots, examples)` | Returns a `Model`. `slots` names the forms, and each example lists one word's forms in that order. Use one model for each part of speech. |
| `learn(slots, examples, copying: true)` | The same, but a pattern may repeat letters of the word. See [Copying](#copying). |
| `model.inflect(known)` | Takes one or more `(slot, form)` pairs. Returns `proposals`, best first, and `question`, the slot most worth asking about. There are no proposals if no pattern fits, and no question unless some of them read differently. |
| `model.inflect(known, capitals: true)` | The same, but a word that was typed with a capital is inflected like its small spelling. See [Capitals](#capitals). |
| `model.patterns()` | Lists what was learned: each pattern's `templates`, such as `{1}i{2}` and `{1}a{2}`, its example `words` and their `indexes`. |

An empty form means that the word has no such form, as "scissors" has no singular. That holds in an
example, in a proposal and in `known`, so leave a form that you don't know out of `known`.

`learn` fails if there are no slots, a slot is repeated, or an example has the wrong number of forms
or only empty ones. `inflect` fails if a slot is unknown or has two different forms, or if no form
has any letters.

| A proposal's field | What it holds |
|-|-|
| `forms` | The table, in the order of the slots. |
| `model_word`, `model_index` | The example that it's modeled on, by its first form and its position. |
| `is_example` | Whether that example has all the known forms, so that the table isn't a guess. |
| `shared_ending` | How many final letters a known form shares with the model word's. |
| `example_count` | How many examples follow the pattern. |

Proposals are ranked by `shared_ending`, then `is_example`, and then `example_count`.

## Copying
Use `copying` for a language that inflects by repeating part of the word, such as Indonesian,
Tagalog or Yoruba, or that doubles a letter in spelling, as English and Dutch do. Without it, each
repeated letter is learned as a fixed one, so buku, buku-buku gives rumah "rumah-buku", and stop,
stopped is no model for plan.

```stet
import words/analogy

fn main() {
  model = analogy.learn(["one", "many"], [
    ["buku", "buku-buku"],
    ["anak", "anak-anak"],
  ], copying: true)

  for pattern in model.patterns() { Console.print(pattern.templates.join(" ")) }
  for proposal in model.inflect([("one", "rumah")]).proposals { Console.print(proposal.forms[1]) }
}
```
```text
{1} {1}-{stem}
rumah-rumah
```

| Copy | What it repeats | Where | As in |
|-|-|-|-|
| `{stem}` | The whole stem, with its pieces joined | Anywhere after the last piece | buku, buku-buku |
| `{double}` | The last letter of a piece | Right after that piece | stop, stopped and maan, manen |
| `{first}`, `{second}`, `{third}` | That letter of the stem | Anywhere before the first piece | sulat, susulat |

Words are first grouped as without copying. Whole groups are then merged where one's pattern, with
some of its added letters read as copies, spells the others too, and the merger with the most words
goes first. A pattern with copies works from any of its forms, and is ranked like any other.

## Capitals
Use `capitals` for words that people type, since they and their keyboards start a term with a
capital. Without it, "K" and "k" are different letters, so "Kikombe" only gets "maKikombe". It works
with and without copying, and learning is the same.

```stet
import words/analogy

fn main() {
  model = analogy.learn(["one", "many"], [
    ["kitabu", "vitabu"],
    ["kiti", "viti"],
    ["gari", "magari"],
  ])

  for proposal in model.inflect([("one", "Kikombe")], capitals: true).proposals {
    Console.print("{proposal.forms.join(" ")}, like {proposal.model_word}")
  }
}
```
```text
Kikombe Vikombe, like kitabu
Kikombe Makikombe, like gari
```

A form is capitalized if it starts with a capital and has no other, unlike "DVD" and "iPod". It gets
the tables, ranking and question of the same word with a small first letter. Each form that's filled
in then gets a capital, after anything that the pattern adds or copies, as in "Rumah-rumah". One
that's empty, or starts with something that has no capital, is left as it is: "'s middags". One that
starts with the same small letter as yours gets the capital that you typed, so Turkish "İnek" gets
"İnekler". If you typed two capitals for one letter, the earlier slot's counts.

Examples may have capitals of their own. One that has your forms just as you typed them comes first,
exactly as it was given, whatever the others' `example_count`. And a pattern that needs the capital
still fits, so Mswahili, Waswahili gives "Mkenya" Wakenya, beside the tables of "mkenya".

The option works in every script that has capitals, and for an accented capital in any encoding.

## How it works
The longest sequence of letters that all of a word's forms share, perhaps in several pieces, is
its stem: "s" and "ng" in sing, sang, sung. What's left is its pattern, and words that one pattern
spells are merged. If a word has several stems that are as long, and in as few pieces, it can share
a pattern by any of them, as Arabic fahima, yafhamu does with rakiba, yarkabu.

A new word is tried against each pattern, and each one that fits proposes a table. The pattern's
example that shares the longest ending with your word is the model word.

If a change fits in several places, it goes as far from the end as the model word's. But what all of
a pattern's examples have in common comes first, and NOTES.md has the exact rules for that.
- A change follows the letters that they all have before it, so Zulu isitsha, izitsha and isifiso,
  izifiso give "isibusiso" izibusiso.
- An infix, which is letters that are put inside the stem, goes before the letter that follows it in
  all of them. So pensar, pienso and negar, niego give "empezar" empiezo.
- An infix is counted from the start if they agree on that place, so sulat, sumulat and bili, bumili
  give "langoy" lumangoy.

A mark that a pattern adds is found in your forms even where Unicode has joined it to its letter or
moved it past another mark, so lọ, lọ́ is a model for "ló". That takes a slower search.

## Limits
A wrong table can come with no question. If a word is guessed wrong, first add an example of its own
kind. The right table is then usually among the proposals, and is ranked like any other.

### In every model
- The stem is the longest, even if it takes a letter that two endings share. From machen, machte
  alone, wandern gets "wandetr", and with sagen, sagte too it gets "wandter". Adding ändern, änderte
  mends that.
- A piece of a stem is never empty, so the pattern of sing and sang doesn't fit "ink". Tagalog alis
  gets "aumlis", and only gets umalis from an example such as inom, uminom.
- A few examples may agree by chance on the letter after an infix. Tagalog kain, kumain and takbo,
  tumakbo give "bilumang" for bilang, until an example such as sulat, sumulat shows that the "a"
  doesn't matter.
- One exception, such as gradweyt, grumadweyt, moves an infix for the whole pattern. It's then
  counted from the end, and "langoy" gets "laumngoy".
- In a term of several words, a change can land in the wrong one, or inside one. From attorney
  general, attorneys general and mother-in-law, mothers-in-law, "notary public" gets "notarsy
  public".
- A Korean guess can hold a sound that makes no syllable: 가다, 갑니다 gives 읽다 "읽ᆸ니다".
- The search for a stem is bounded. For long forms that overlap in very many ways, it may settle for
  a shorter stem, or miss one that's as long.
- A model isn't saved, so keep the examples and learn them again.
- Some examples take long to learn, as [Speed](#speed) shows. So if an app's users can add examples,
  limit their length and their number.

### With copying
- It takes two examples that copy different letters. One example never shows a copy, and nor do stop
  and drop.
- A letter that all the examples share stays fixed, even if they share it by chance. Sulat, susulat
  and tulong, tutulong give "bubili" for bili, until there's an example such as basa, babasa.
- Copies go by position and not by syllable, so trabaho gets "trtrabaho".
- A pattern's added letters don't move when groups are merged. In kasara, kassara, yaksiru, the
  extra "s" is learned before its piece, where it can't be `{double}`, so that verb stays apart from
  qatala, qattala, yaqtilu.

### With capitals
- Capitals and small letters are Unicode's, one letter for one, with no rules for a particular
  language. Dutch ij gets "Ij", and "IJveren" has two capitals, so it doesn't count as capitalized.
  "ß" stays small unless you typed its capital.
- For the same reason, the small spelling may not be the one that you meant. Turkish "Issız" is read
  as "issız", and can miss a table that "ıssız" gets.
- The capital goes to the start of each form, so Hund, der Hund gives "Berg" "Der berg". Leave the
  option off for such examples, and it gets "der Berg".

## Speed
These times are rough, and depend on the machine. The benchmark, in bench/main.stet, has 100,000
tables of 10 forms in 100 patterns.

| Ordinary work | Time |
|-|-|
| Learning the benchmark | Under 2 s, or under 3 s with copying |
| A query on the benchmark | About 4 ms |
| A capitalized query on the benchmark | 7 ms |
| Learning 20,000 different words that each double themselves, with copying | Under 2 s |
| Learning whole conjugations, with their pronouns and auxiliaries, with copying: 6,113 English verbs of 85 forms, or some 3,000 English ones of 169 forms or German ones of 79 | 2 to 4 s |

These things make learning slow.

| Cause | Example |
|-|-|
| Each pattern has a rival that adds the same letters in other places, so that every word's stem has to be searched for. | The benchmark would take some ten times as long. |
| Words have their stems in very many places. | 200 unrelated pairs of 30 letters, all "a" or "b", take 1.5 s. |
| Forms are long. The time grows with the square of their length, or faster. | Two unrelated forms of 3,000 letters take 2 s. |
| Many patterns add and remove the same letters. The time grows with the square of their number. | 16,000 words that are each paired with their reverse take 10 s. |
| With copying, most words of a large list have copies, so that each starts as a group of its own. | Tagalog-like verbs of 10 forms, six of which have copies, take under 2 s for 10,000, but 35 s for 100,000. |
| With copying, there are many groups and many mergers. The time grows with their product. | Words that copy their stems in 100 different patterns take 6 s for 20,000, and 50 s and 1.5 GB for 100,000. |
| With copying, many of a word's letters could be copies. The time can grow exponentially with their number. | 2,000 unrelated pairs of some 14 letters, all "a" or "b", take 10 s. |

These make a query slow.

| Cause | Example |
|-|-|
| A form is capitalized, which takes about three times as long. | A word of 300,000 letters that 100 patterns fit takes under 5 s. |
| A form has an accent, and a pattern adds a mark or has copies, which takes the slower search for marks. | That's some 10 µs for each pattern that fits, or under 1 s for a word of 300,000 letters. |
| One letter has very many marks. That search grows with the square of their number. | 3,000 marks take 0.1 s. |

## What's proved
These hold for any text, with or without copying, as long as memory lasts. A pattern "spells" a
table if it makes all its forms from one stem, with no piece empty and every copy exact.
- No call panics, and every call ends, though no limit on its time is proved. `learn` and `inflect`
  fail exactly for the reasons above, and an error names a slot or example that has that fault.
- Every proposed table has each form that you supplied, byte for byte.
- If you supply forms of an example, its exact table is proposed, ahead of every guess.
- No table is listed twice, byte for byte.
- There's a question exactly when two proposals differ by more than how an accent is encoded. It's
  about a form on which they differ, and never one that you supplied.
- Each example is listed under exactly one pattern, which spells it. No pattern spells all the words
  of another.
- Copying only merges. Words that share a pattern without it share one with it, and if nothing is
  merged, the model is the same.
- `capitals` changes no proposal unless a form is capitalized.

These three are proved unless you use `capitals` and supply a capitalized form:
- Each proposed table is one that its model word's pattern spells. Where that took the slower search
  for marks, it holds because the answer is checked on every call.
- Every pattern that can spell your forms, letter for letter in NFC, has one of its tables proposed,
  with evidence at least as good as its own. Finding a mark that NFC has joined or moved is only
  tested.
- Proposals are in order of `shared_ending`, `is_example` and `example_count`, and those fields are
  true. No other example of the pattern shares a longer ending than the model word does.

For a capitalized form, less is proved. The examples that have your forms as you typed them come
first. The other proposals are in order of those three fields, and each table of the small spelling
is proposed, with capitals. It's only tested that their model words and fields are true, that they
keep the small spelling's order and question, and that any further table follows a pattern.

The proofs stop in three places, and tests take over there:
- They trust the conversion of text to letters and back.
- They trust the code that tells which forms are capitalized, takes a capital off and puts one on.
- They don't say that the learned patterns are good ones. A pattern for each word, which fits no
  other, would meet them all, and so would copying that merged nothing.

## What's only tested
These are tested on small generated languages, most of them against a slow version that tries every
possibility. The same tests also try the proved rules through the public calls.
- **Accents and scripts.** Accents match in any encoding, a guess never repeats another table in a
  different one, and Korean syllables are split and joined again. A pattern's mark is found where it
  was joined or moved, and a form to which a pattern adds no mark, fixed or copied, only fits it
  letter for letter.
- **Confirming a guess.** A pattern still fits when you supply any of its table's forms too.
- **The patterns are good ones.** A short word's stem is the longest. Words that were made by one
  rule share a pattern, in any order, if one of them shows the rule clearly, or if each one's stem
  is a longest in the fewest pieces. No pattern of such a stem is passed over for one that merges
  fewer words. The `templates` that `patterns` shows spell their words.
- **Copying merges the right groups.** The merger with the most words goes first, and none is left
  that could be made. Only a merged group has copies, a letter that all its words share stays fixed,
  and the preferred copy is chosen.
- **A change goes in the right place,** if it fits in several.
- **The question is the best one,** which is expected to rule out the most proposals.
- **Capitals.** Where the examples are in small letters, a capitalized word gets exactly the tables,
  model words, evidence and question of its small spelling. Where they have capitals too, each table
  is its pattern's but for its capitals, and a pattern that fits without the option fits with it.
  Taking a capital off and putting it on are tried on every letter that has one.

Some things are only tested on chosen cases: the ties that the ranking leaves, the order of
`patterns`, and the guesses for real words in ten languages. The answers are also checked at full
size, for 100,000 tables and for words of 300,000 letters. Of the times above, only that of copying
on whole conjugations is tested, and loosely.
