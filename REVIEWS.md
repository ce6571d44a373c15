# Reviews

## 2027-01-09, of ecd5198
One bug, which is about time. I found no panic, and no wrong answer beyond the limits listed below.

### What I tried
All of it went through the public calls, from a caller that isn't committed.
- Real words in a dozen languages, with and without `capitals` and `copying`, and with examples that
  have capitals of their own.
- Some 17 million queries on generated languages in ten alphabets, among them Vietnamese, Korean,
  Greek, Hebrew and Turkish. I looked for a table that's repeated, lost by a capital or changed by
  an encoding, and for a confirmed form that leaves nothing.
- A million queries on words that were spelled from a learned pattern, which all fitted, and the
  stems of 3,000 pairs of German phrases, which were all the longest.
- 20,000 tied proposals, 79 supplied forms at once, doubled words of 100,000 letters, and whole
  English and German conjugations.

### Bug: with copying, a list of English conjugations takes minutes to learn
**Input.** `learn(slots, examples, copying: true)` on 6,113 verbs of 85 forms each.
- The forms are the bare verb, and then these 14 after each of I, you, he, we, you and they, with
  the auxiliary that agrees: "he takes", "he took", "he is taking", "he was taking", "he has taken",
  "he had taken", "he will take", "he will have taken", "he has been taking", "he had been taking",
  "he will be taking", "he will have been taking", "he would take", "he would have taken".
- The first 113 verbs are irregular: arise awake bear beat become begin bend bet bind bite bleed
  blow break breed bring build burn buy catch choose cling come cost creep cut deal dig do draw
  dream drink drive eat fall feed feel fight find flee fly forbid forget freeze get give go grow
  hang have hear hide hit hold hurt keep kneel know lay lead leave lend let lie light lose make mean
  meet pay put read ride ring rise run say see seek sell send set shake shine shoot show shut sing
  sink sit sleep slide speak spend spin stand steal stick strike swear swim take teach tear tell
  think throw wake wear weave weep win wind write.
- The other 6,000 stand in for a dictionary's regular verbs. Each is "" or "re", then one of b bl br
  ch cl cr d dr f fl g gr h j k l m n p pl r s sh sl st t tr w wh y, then one of a e i o u, and then
  either one of b d g m n p, which doubles before -ed and -ing, or one of ck lk mp nd nt rk rn sk st
  lt ft rl nk ll, which doesn't.

**The right answer** is a model in a few seconds. README.md recommends copying for English, and
gives 8 s for 100,000 verbs of 10 forms, which is twice as many forms as these. Its warning about
exponential time shows only strings of "a" and "b". A model isn't saved, so an app waits at every
start.

**What it did.** It took 110 s, to merge 75 patterns into 65. Without copying it takes 0.16 s, and
with copying on just the four principal parts, 0.02 s. Smaller lists are slow too:

| Examples | Without copying | With copying |
|-|-|-|
| The 113 irregular verbs alone | 0.005 s | 3 s |
| Some 3,100 such verbs, with their negative forms too (169 forms) | 0.17 s | 171 s |
| 108 German verbs, with pronouns and compound tenses (79 forms), where nothing is merged | 0.005 s | 11 s |

### Known limits that could hurt a user, for the owner to decide
README.md or NOTES.md names each of these. None comes with a question or any other sign of doubt.
1. **`capitals` misspells every Turkish word that starts with "İ".** From ev, evler and iş, işler,
   "İnek" gets "Inekler", where it gets the right "İnekler" without the option. "İş" gets "Işler",
   with `is_example` set. That's another letter than the one that was typed.
2. **A Turkish "I" can lose a table**, which rule 13 and the ticket both rule out. From ıslak,
   ıpıslak and ılık, ıpılık, "ıssız" gets "ıpıssız", but "Issız" gets only "Ipissız". The ticket
   also asks for no rules for a particular language, so one of the two has to give way.
3. **Dutch "IJ", typed correctly, isn't capitalized**, since it has two capitals. From ijken, geijkt
   and werken, gewerkt, "IJveren" gets "geIJvert", with capitals inside it. And "Geijkt"
   gets "Ijken".
4. **A few examples can give one wrong table and no right one.** From machen, machte and sagen,
   sagte, "handeln" gets only "handtel". From sulat, sumulat and bili, bumili, "alis" gets only
   "aumlis". With copying, sulat, susulat and tulong, tutulong give "bili" only "bubili", and
   supplying the right "bibili" too leaves no proposal.

## 2027-01-09, of 8bb1e2c
Two bugs, both in what's learned from correct, regular examples. No code has changed since the
review above, so its bug and its limits still stand. I found no panic.

### What I tried
That review mostly checked answers against the patterns that were learned. So I started from a
language's own rule, and checked that it's learned, through a caller that isn't committed.
- Some 25 classes of Arabic, Hebrew and Maltese words, a few of them in Arabic script with vowel
  signs, and real Tagalog and Zulu lists, with each word tried against the rest.
- The same examples in another order, with their slots swapped, and with one more example.
- Terms of several words, and nouns with their articles.
- Answering each question until none was left, for 1,122 proposed tables, some of odd text such as
  emoji, NUL, braces and a leading mark. The table that I meant was never lost.
- Times with and without copying, on up to 10,000 invented tables like those of Finnish (120 forms),
  Swahili, Greek, Arabic, Tagalog, Indonesian phrases and English idioms. The slowest was 6 s, for
  5,000 Arabic verbs of 45 forms with copying. The rest took under 1 s.

### Bug 1: a regular class of Arabic verbs is never merged, and a new verb gets no table
**Input.** Slots past, present. The examples are fahima, yafhamu; rakiba, yarkabu; and labisa,
yalbasu. Inflect past "nadima".

**The right answer** is one pattern, `{1}a{2}i{3}a` and `ya{1}{2}a{3}u`, and the table nadima,
yandamu. SPEC.md promises to merge words that behave alike, "including vowels inside the stem", and
so does rule 6 in NOTES.md. The limit about the longest stem doesn't excuse it, since no stem is
longer than f, h, m, or as long in fewer pieces. Nor does the one on kasara, which is about copies.

**What it did.** It learned three patterns of one word each, such as `{1}{2}hi{3}a` and
`ya{1}h{2}{3}u`, and made no proposal. That's so with copying too, and in any order of the examples.
- Supplying both right forms, hazina and yahzanu, finds nothing either.
- README's remedy, an example of the word's own kind, only helps verbs with the same middle
  consonant. Eight real verbs make eight patterns, and none gets its table from the other seven.
- It's the same in Arabic script: فَهِمَ, يَفْهَمُ; رَكِبَ, يَرْكَبُ; and لَبِسَ, يَلْبَسُ give نَدِمَ nothing.
- Comparatives have it too: كَبِير, أَكْبَر; صَغِير, أَصْغَر; and جَمِيل, أَجْمَل give قَدِيم nothing.
- The order of the slots can bring it on. Kataba, yaktubu; darasa, yadrusu; and sakana, yaskunu make
  one pattern, and give nasara its yansuru. With the present as the first slot, the same words make
  three patterns, and "nasara" gets nothing.

### Bug 2: one more regular example makes Tagalog infixes land in the wrong place
**Input.** Slots root, past. The examples are sulat, sumulat; bili, bumili; takbo, tumakbo; and
sumbong, sumumbong. Inflect root "langoy", and root "halakhak".

**The right answer** is lumangoy and humalakhak. All four examples have "um" after their first
letter, and NOTES.md counts an infix from the start when they all agree on that place. Those are the
answers without sumbong, and also when it's listed first. NOTES.md does say, of the letter after an
infix, that an example "counts as it was learned". But no owner would want a correct example of the
very same rule to spoil other words, depending on where it is in the list.

**What it did.** It gave only "laumngoy" and only "halaumkhak", with no question, with or without
copying.
- More examples don't mend it. Of 71 real verbs, each tried against the rest, all get their table.
  With sumbong added at the end, 15 of the 72 have no right table among their proposals.
- Other ordinary verbs do the same to "in". From sulat, sinulat; bili, binili; and basa, binasa,
  "tanggap" gets tinanggap. Add hintay, hinintay, and it gets only "taninggap".

### Known limits that could hurt a user, for the owner to decide
Each follows a rule in NOTES.md, and gives one wrong table with no question. README.md warns of
none, and its advice to add an example doesn't mend the first two.
1. **A change that isn't an infix is counted from the end**, even if every example has it at the
   same place from the start. From Zulu isitsha, izitsha; isikole, izikole; isihlalo, izihlalo; and
   isifiso, izifiso, "isibusiso" gets "isibuziso" and not izibusiso. From das Kind, des Kindes and
   three more like it, "das Fahrrad" gets "das Fehrrades".
2. **One exception moves an infix for every word.** With the loan gradweyt, grumadweyt added to
   those 71 verbs, 16 of the 72 get no right table, and "langoy" gets "laumngoy".
3. **In a term of several words, a plural can land in the wrong word, or inside one.** From casa de
   campo, casas de campo and two more like it, "máquina de escribir" gets "máquina des escribir".
   From attorney general, attorneys general and mother-in-law, mothers-in-law, "notary public" gets
   "notarsy public".
4. **`capitals` takes the capital off a German noun that follows its article.** From Hund, der Hund
   and Tag, der Tag, "Berg" gets "Der berg". Without the option it gets the right "der Berg".
