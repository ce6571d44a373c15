# analogy
A Stet package that learns how words inflect from example tables, in any language, and proposes all
the forms of a new word from one or two known ones. It has no rules of its own, and reaches no files
or network.

Add it to your project with `stet add PATH/TO/THIS/FOLDER words/analogy`.

```stet
import words/analogy

fn main() {
  model = analogy.learn(["base", "past", "participle"], [
    ["walk", "walked", "walked"],
    ["jump", "jumped", "jumped"],
    ["sing", "sang", "sung"],
    ["drink", "drank", "drunk"],
  ])

  inflection = model.inflect([("base", "blink")])
  for proposal in inflection.proposals {
    Console.print("{proposal.forms.join(" ")}, like {proposal.model_word}")
  }

  if inflection.question is some(slot) { Console.print("What's its {slot}?") }

  // With the answer, one table is left.
  answered = model.inflect([("base", "blink"), ("past", "blinked")])
  if answered.proposals.first() is some(best) { Console.print(best.forms.join(" ")) }
}
```
```text
blink blank blunk, like drink
blink blinked blinked, like walk
What's its past?
blink blinked blinked
```

demo/main.stet is a longer program, which reads its examples from a CSV file.

## Calls
| Call | What it does |
|-|-|
| `learn(slots, examples)` | Returns a `Model`. `slots` names the forms, and each example lists one word's forms in that order. Use one model for each part of speech. |
| `model.inflect(known)` | Takes one or more `(slot, form)` pairs. Returns `proposals`, best first, and `question`, the slot most worth asking about. There are no proposals if no pattern fits, and no question unless there are several. |
| `model.patterns()` | Lists what was learned: each pattern's `templates`, such as `{1}i{2}` and `{1}a{2}`, its example `words` and their `indexes`. |

An empty form means that the word has no such form, as "scissors" has no singular. That holds in an
example, in a proposal and in `known`, so leave a form that you don't know out of `known`.

`learn` fails if there are no slots, a slot is repeated, or an example has the wrong number of forms
or only empty ones. `inflect` fails if a slot is unknown or has two different forms, or if no form
has any letters.

| A proposal's field | What it holds |
|-|-|
| `forms` | The table, in the order of the slots. |
| `model_word`, `model_index` | The example that it's modeled on, by its first form and its position. |
| `is_example` | Whether that example has all the known forms, so that the table isn't a guess. |
| `shared_ending` | How many final letters a known form shares with the model word's. |
| `example_count` | How many examples follow the pattern. |

Proposals are ranked by `shared_ending`, then `is_example`, and then `example_count`.

## How it works
The longest sequence of letters that all of a word's forms share, perhaps in several pieces, is
its stem: "s" and "ng" in sing, sang, sung. What's left is its pattern, and words that one pattern
spells are merged. A new word is tried against each pattern. It's only an analogy, so show people
the model word, and ask the question when the answer matters. A pattern can't copy part of a stem,
so doubling (stop, stopped) is learned one letter at a time.

Learning 100,000 tables of 10 forms takes under 2 s, and a query on them about 4 ms
(bench/main.stet). A model isn't saved, so keep the examples and learn them again.

## What's proved
These hold for every call that returns.
- Given one or more of the forms that an example has, that example's exact table is among the
  proposals.
- Every proposed table has each form that you supplied, byte for byte.
- Proposals are in order of their `shared_ending`, `is_example` and `example_count`, and no table is
  listed twice.
- The search for a pattern's model word finds the example with the longest shared ending. That the
  proposal then reports it is only tested.
- There's a question exactly when there are several proposals. It's about a form that you didn't
  supply, and on which they disagree.
- `learn` and `inflect` fail only for the reasons above.

## What's checked on every call
- Each example's pattern and stem spell its table again.
- The pattern behind a guess spells the known forms, before your own text is put in their slots.

## What's only tested
- On generated languages, against a search of every stem: each pattern that fits is proposed, a
  proposal's `shared_ending`, `is_example` and `example_count` are right, and an example comes ahead
  of every guess.
- The stem is the longest, for short words. The search is bounded, so for long forms that overlap in
  very many ways it may settle for a shorter one.
- On chosen cases: which words are merged, which of the disputed forms is asked about, and the
  guesses for real words in ten languages.
