# Notes

## Open questions about the spec
None.

## Rules that must always hold
They hold with copying and with capitals too.
1. Every example table comes back exactly as I gave it. If I ask about one of its forms, it comes
   ahead of any guess.
2. A proposed table never contradicts a form that I supplied.
3. The pattern with the longest shared ending ranks first, and the number of examples settles ties.
4. No pattern that fits my forms is left out, and no table is listed twice.
5. I'm only asked about a form that reads differently in the proposed tables, and I'm asked whenever
   one does.
6. Words that change in the same way share a pattern, even when the change is inside the stem. If
   one pattern spells all my examples, each by a longest stem in the fewest pieces, they make one
   pattern, in any order of the examples and slots. Only the bound on searching long forms excuses
   that.
7. If I add a form from a proposed table to the forms that I supplied, that table's pattern still
   fits. Confirming a guess never leaves me with nothing.
8. Whether a pattern's examples agree on an infix's place from the start doesn't depend on their
   order.
9. Copying only merges. Words that share a pattern without it share one with it, and if nothing is
   merged, every answer is the same.
10. In every proposed table, each copy has exactly the letters that it copies, before any capital is
    put on.
11. The option of capitals changes no answer unless a supplied form is capitalized. With it, typing
    my word with a capital never loses me a table that I'd get in small letters, which are
    Unicode's.
12. Learning and queries on the benchmark get no slower. With copying, 20,000 different words that
    each double themselves make one pattern, and they and the benchmark's 100,000 tables each learn
    in seconds.

## Other rules
These are the ones that neither SPEC.md nor README.md gives.

### Letters and marks
- A letter is a Unicode code point in NFC, so a vowel sign is a letter of its own. A Korean syllable
  counts as its two or three sounds.
- Accents match however they're encoded. Guessed forms are in NFC, and a guess that reads the same
  as a proposed example is left out. Examples that differ only in their encoding are each proposed
  as they were given, with no question to tell them apart. Two encodings of one form, supplied for
  the same slot, are refused as two different forms.
- Apart from a mark that the pattern adds or copies, a form is matched by whole letters, so Hand,
  Hände is no model for "Bär". Nor is Bengali ে found in ো, where another sign has joined it. Of
  several supplied forms, one has to fit in that way. The others only have to read the same as what
  the pattern spells from that stem.
- Examples are grouped, and shared endings counted, by whole letters. So lo, ló and lọ, lọ́ are two
  patterns, and "ló" shares no ending with lọ́.

### Learning
- There's no limit on a form's length, or on the number of examples. An example that's listed twice
  counts twice.
- A word whose forms share no letter, such as go and went, is a model for no other word.
- Each example suggests a pattern for each of its longest stems in the fewest pieces, wherever its
  forms have that stem. The pattern that spells the most words takes them, by whatever stem, then
  the one that spells the most of the rest, and so on. So zurückholen, "holt zurück" and
  zurücksagen, "sagt zurück" stay apart until a verb that's longer than its prefix shows the rule.
- A word that two equally large patterns spell joins the one that was suggested first. The patterns
  that the examples have alone come before all their others, so a word that shares no pattern isn't
  learned by another of its stems.
- A brace in a word isn't escaped in `templates`, so they're for showing and not for parsing.

### Where a change goes
A pattern makes one guess. If it fits in several places, these three rules narrow them down in turn,
and a rule that no place meets is passed over. Within each rule, the last change chooses first. An
infix is letters inside the stem where another form has none. A word ends in its model if a supplied
form ends in the whole of the model word's form for that slot, and that isn't empty.
1. A change that isn't an infix follows its lead, unless the word ends in its model. It has a lead
   if the pattern has two different examples or more, and all have the very same stem letters before
   it. The word has to have just those letters before the change.
2. An infix goes before the stem letter that follows it in every example, if there are two different
   examples or more.
3. A change goes as near as it can to where the model word has it, and of two as near it takes the
   later. That's counted from the end. But an infix is counted from the start if the examples agree
   on that place and not on its distance from the end, unless the word ends in its model.

If all the examples can have an infix at the same place from the start, they count as having it
there, or at the earliest of several such places. That's decided for each infix by itself. Otherwise
an example that can be cut in several places counts as it was learned.

### Ranking and asking
- If several examples have the known forms, as lie, lay and lie, lied do, each of them is proposed.
- The number of examples is that of all that follow the pattern, and not just those that share the
  ending.
- Given several forms, the shared ending is the longest that any one of them shares with the same
  form of an example. The lengths aren't added up.
- A table that several patterns give has the evidence of the best of them.
- A tie that's left after the ranking goes to whichever example or pattern was given first.
- The question is the slot that's expected to rule out the most, taking each proposal to be half as
  likely as the one above it. A tie goes to the earlier slot. Past some 25 proposals the chances are
  rounded, so a difference that small may count as a tie.

### Copying
- A pattern may have copies in any of its forms. Its stem may be cut at other places for a merger.
- Of two mergers with as many words, the one with the earliest example that the other lacks is made
  first. No two groups are left that could still be merged, and only a merged group has copies.
- Where several copies would do, {stem} is preferred, then {double}, and then the earliest letter.
- A pattern with copies doesn't fit if the stem is too short to have a letter that any of its forms
  copies.
- Its model word, count and the place of a change are worked out over the whole merged group, and a
  doubled letter is placed like any other added letter.
- A merged example that can be cut in several places keeps the cuts that are nearest to its old
  ones, or the earliest if it now has another number of pieces.

### Capitals
- A capital is a letter for which Unicode has a small one. Its accents stay on it, so ǰ gets "J̌",
  though that's two code points. A digraph such as ǆ gets "ǅ", and Georgian gets its capitals too.
- A capitalized word gets the model words and evidence of its small spelling too, so "Kitabu" counts
  as the example kitabu.
- One capitalized form is enough for the filled forms to get capitals. The other supplied forms come
  back as they were typed, even those in small letters.
- A capital that I typed is put on in NFC. An accented letter is another letter, so "İ" isn't put on
  "í".
- Tables that are the same once they have their capitals are listed once.
- A pattern that doesn't fit the small spelling is ranked like any other if it fits the forms as
  they were typed (rule 4), or spells each of them but for the capital at its start (rule 7). So
  "Foo" can be confirmed by "Foo-X", and "Kız" by "Iz".
