# Reviews

## 2027-01-09, of ecd5198
One bug, which is about time. I found no panic, and no wrong answer beyond the limits listed below.

### What I tried
All of it went through the public calls, from a caller that isn't committed.
- Real words in a dozen languages, with and without `capitals` and `copying`, and with examples that
  have capitals of their own.
- Some 17 million queries on generated languages in ten alphabets, among them Vietnamese, Korean,
  Greek, Hebrew and Turkish. I looked for a table that's repeated, lost by a capital or changed by
  an encoding, and for a confirmed form that leaves nothing.
- A million queries on words that were spelled from a learned pattern, which all fitted, and the
  stems of 3,000 pairs of German phrases, which were all the longest.
- 20,000 tied proposals, 79 supplied forms at once, doubled words of 100,000 letters, and whole
  English and German conjugations.

### Bug: with copying, a list of English conjugations takes minutes to learn
**Input.** `learn(slots, examples, copying: true)` on 6,113 verbs of 85 forms each.
- The forms are the bare verb, and then these 14 after each of I, you, he, we, you and they, with
  the auxiliary that agrees: "he takes", "he took", "he is taking", "he was taking", "he has taken",
  "he had taken", "he will take", "he will have taken", "he has been taking", "he had been taking",
  "he will be taking", "he will have been taking", "he would take", "he would have taken".
- The first 113 verbs are irregular: arise awake bear beat become begin bend bet bind bite bleed
  blow break breed bring build burn buy catch choose cling come cost creep cut deal dig do draw
  dream drink drive eat fall feed feel fight find flee fly forbid forget freeze get give go grow
  hang have hear hide hit hold hurt keep kneel know lay lead leave lend let lie light lose make mean
  meet pay put read ride ring rise run say see seek sell send set shake shine shoot show shut sing
  sink sit sleep slide speak spend spin stand steal stick strike swear swim take teach tear tell
  think throw wake wear weave weep win wind write.
- The other 6,000 stand in for a dictionary's regular verbs. Each is "" or "re", then one of b bl br
  ch cl cr d dr f fl g gr h j k l m n p pl r s sh sl st t tr w wh y, then one of a e i o u, and then
  either one of b d g m n p, which doubles before -ed and -ing, or one of ck lk mp nd nt rk rn sk st
  lt ft rl nk ll, which doesn't.

**The right answer** is a model in a few seconds. README.md recommends copying for English, and
gives 8 s for 100,000 verbs of 10 forms, which is twice as many forms as these. Its warning about
exponential time shows only strings of "a" and "b". A model isn't saved, so an app waits at every
start.

**What it did.** It took 110 s, to merge 75 patterns into 65. Without copying it takes 0.16 s, and
with copying on just the four principal parts, 0.02 s. Smaller lists are slow too:

| Examples | Without copying | With copying |
|-|-|-|
| The 113 irregular verbs alone | 0.005 s | 3 s |
| Some 3,100 such verbs, with their negative forms too (169 forms) | 0.17 s | 171 s |
| 108 German verbs, with pronouns and compound tenses (79 forms), where nothing is merged | 0.005 s | 11 s |

### Known limits that could hurt a user, for the owner to decide
README.md or NOTES.md names each of these. None comes with a question or any other sign of doubt.
1. **`capitals` misspells every Turkish word that starts with "İ".** From ev, evler and iş, işler,
   "İnek" gets "Inekler", where it gets the right "İnekler" without the option. "İş" gets "Işler",
   with `is_example` set. That's another letter than the one that was typed.
2. **A Turkish "I" can lose a table**, which rule 13 and the ticket both rule out. From ıslak,
   ıpıslak and ılık, ıpılık, "ıssız" gets "ıpıssız", but "Issız" gets only "Ipissız". The ticket
   also asks for no rules for a particular language, so one of the two has to give way.
3. **Dutch "IJ", typed correctly, isn't capitalized**, since it has two capitals. From ijken, geijkt
   and werken, gewerkt, "IJveren" gets "geIJvert", with capitals inside it. And "Geijkt"
   gets "Ijken".
4. **A few examples can give one wrong table and no right one.** From machen, machte and sagen,
   sagte, "handeln" gets only "handtel". From sulat, sumulat and bili, bumili, "alis" gets only
   "aumlis". With copying, sulat, susulat and tulong, tutulong give "bili" only "bubili", and
   supplying the right "bibili" too leaves no proposal.
