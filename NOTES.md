# Notes

## Open questions about the spec
None.

## Rules that must always hold
1. Every example table comes back exactly as I gave it. If I ask about one of its forms, it comes
   ahead of any guess.
2. A proposed table never contradicts a form that I supplied.
3. The pattern with the longest shared ending ranks first, and the number of examples settles ties.
4. No pattern that fits my forms is left out, and no table is listed twice.
5. I'm only asked about a form that reads differently in the proposed tables, and I'm asked whenever
   one does.
6. Words that change in the same way share a pattern, even when the change is inside the stem.
7. If I add a form from a proposed table to the forms that I supplied, that table's pattern still
   fits. Confirming a guess never leaves me with nothing.
8. Learning and queries on the benchmark get no slower.
9. Copying only merges. Words that share a pattern without it share one with it, and if nothing is
   merged, every answer is the same.
10. In every proposed table, each copy has exactly the letters that it copies, before any capital is
    put on.
11. All of these rules hold with copying too. With it, 20,000 different words that each double
    themselves make one pattern, and they and the benchmark's 100,000 tables each learn in seconds.
12. Without the option of capitals, or when no supplied form is capitalized, every answer is the
    same as if there were no such option.
13. With it, typing my word with a capital never loses me a table that I'd get in small letters,
    which are Unicode's. All of these rules hold with it too.
14. If one pattern spells all my examples, each by a longest stem in the fewest pieces, they make
    one pattern, in any order of the examples and slots. Only the bound on searching long forms
    excuses that.
15. Whether a pattern's examples agree on an infix's place from the start doesn't depend on their
    order.

## Other rules
- A letter is a Unicode code point in NFC, so a vowel sign is a letter of its own. A Korean syllable
  counts as its two or three sounds. Capitals and small letters are different letters.
- Accents match however they're encoded. Supplied forms and examples come back as they were given,
  and guessed forms are in NFC. A guess that reads the same as a proposed example is left out. Two
  encodings of one form, supplied for the same slot, are refused as two different forms.
- A mark that a pattern adds is found in a supplied form even where Unicode has joined it to its
  letter, or put it in another order with other marks. Otherwise one form is matched by whole
  letters, so Hand, Hände is no model for "Bär". Nor is Bengali ে found in ো, where another sign has
  joined it.
- Of several supplied forms, one has to fit in that way. The others only have to read the same as
  what the pattern spells from that stem.
- Examples are grouped, and shared endings counted, by whole letters. So lo, ló and lọ, lọ́ are two
  patterns, and "ló" shares no ending with lọ́.
- The stem is the longest, even if it takes a letter that two endings share. So machen, machte gives
  wandern "wandetr", and with sagen, sagte too it's "wandter", until there's an example such as
  ändern. The rule for infixes has no exception for that.
- Each piece of a stem has at least one letter, so the pattern of sing and sang doesn't fit "ink",
  and Tagalog alis gets "aumlis" until there's an example such as inom, uminom. A word whose forms
  share no letter, such as go and went, is a model for no other word.
- Without copying, Indonesian buku, buku-buku gives rumah, "rumah-buku", and stop, stopped is no
  model for plan.
- There's no limit on a form's length, or on the number of examples.
- A pattern makes one guess. If it fits in several places, the change goes as near as it can to
  where the model word has it, counting from the end, and of two as near it takes the later. Of
  several changes, the last chooses first.
- An infix is letters inside the stem, where another form has none. If a pattern has two different
  examples or more, and all have the same stem letter right after an infix, then only the places
  before that letter are considered, if one of them fits. If two infixes can't both have their
  letters, the later one does.
- If all of a pattern's examples can have an infix at the same place from the start, they count as
  having it there, or at the earliest of several such places. That's decided for each infix by
  itself. Otherwise an example that can be cut in several places counts as it was learned.
- An infix is counted from the start if all the pattern's examples agree on that place, and don't
  agree on its distance from the end. But it's counted from the end if a supplied form ends in the
  whole of the model word's form for that slot, and that isn't empty.
- A change that isn't an infix has a lead if the pattern has two different examples or more, and all
  have the very same stem letters before it. A word that fits with just those letters before the
  change has it there, unless a supplied form ends in the whole of the model word's, as above. Leads
  come before the rules for infixes, and if two can't both be met, the later one is.
- If several examples have the known forms, as lie, lay and lie, lied do, each of them is proposed.
- Examples that differ only in how an accent is encoded are each proposed as they were given, with
  no question to tell them apart.
- A word that is itself an example gets its own table first, even against a larger pattern that
  shares the same ending, as "ring" does against "bring".
- The number of examples is that of all that follow the pattern, and not just those that share the
  ending.
- Given several forms, the shared ending is the longest that any one of them shares with the same
  form of an example. The lengths aren't added up.
- Each example suggests a pattern for each of its longest stems in the fewest pieces, wherever its
  forms have that stem. The pattern that spells the most words takes them, by whatever stem, then
  the one that spells the most of the rest, and so on. So zurückholen, "holt zurück" and
  zurücksagen, "sagt zurück" stay apart until a verb that's longer than its prefix shows the rule.
- A word that two equally large patterns spell joins the one that was suggested first. The patterns
  that the examples have alone come before all their others, so a word that shares no pattern isn't
  learned by another of its stems.
- A brace in a word isn't escaped in `templates`, so they're for showing and not for parsing.
- An example that's listed twice counts twice.
- A table that several patterns give is listed once, with the evidence of the best of them.
- A tie that's left after the ranking goes to whichever example or pattern was given first.
- The question is the slot that's expected to rule out the most, taking each proposal to be half as
  likely as the one above it. A tie goes to the earlier slot. Past some 25 proposals the chances are
  rounded, so a difference that small may count as a tie.

## Other rules, with copying
- A pattern may add copies among its fixed letters, in any form. {stem} is the stem's pieces joined,
  anywhere after the last. {double} is a piece's last letter, right after that piece. {first},
  {second} and {third} are those letters of the stem, anywhere before its first piece.
- Words are first grouped as without copying. Groups are then merged, whole, when one group's
  pattern, with some of its added letters read as copies, spells every word of the others too. Its
  stem may be cut at other places for that, but its added letters don't move. No two groups are left
  that could still be merged, and only a merged group has copies.
- The merger with the most words is made first, then the one with the most among the groups that are
  left, and so on. Of two with as many, the one with the earliest example that the other lacks wins.
- An added letter that's the same in all the merged words stays fixed. Where several copies would
  do, {stem} is preferred, then {double}, and then the earliest letter.
- A pattern with copies fits only where each copy is really there, and not if the stem is too short
  to have a letter that any of its forms copies.
- Its rank, model word, count and question follow the rules above, over the whole merged group. So
  does the place of a change, where a doubled letter is an added letter like any other.
- A merged example that can be cut in several places keeps the cuts that are nearest to its old
  ones, or the earliest if it now has another number of pieces.
- A mark that's copied counts as one that the pattern adds, so it's found where Unicode has joined
  it to the letter before it.

## Other rules, with capitals
- A supplied form is capitalized if it starts with a capital and has no other. It's inflected like
  the same word with a small first letter, and gets that word's tables, with their model words,
  evidence, ranking and question. So "Kitabu" counts as the example kitabu.
- If any supplied form is capitalized, each form that's filled in starts with a capital, which is
  put on last. An empty form stays empty, and one whose first letter has no capital is left as it's
  spelled. Supplied forms come back as they were typed, even those in small letters.
- A filled form that starts with the same small letter as a capitalized form that I supplied gets
  the capital that I typed, in NFC. If I typed two different ones, the earlier slot's counts. An
  accented letter is another letter, so "İ" isn't put on "í".
- A capital is a letter for which Unicode has a small one. Its accents stay on it, so ǰ gets "J̌",
  though that's two code points. A digraph such as ǆ gets "ǅ", and Georgian gets its capitals too.
- Tables that are the same once they have their capitals are listed once.
- An example that has the forms just as they were typed comes first, with no capital put on it
  (rule 1). The tables of the small spelling follow it, so "Turkey" is ahead of the example
  "turkey", even if that one's pattern has more examples.
- A pattern that doesn't fit the small spelling is still proposed if it fits the forms as they were
  typed (rule 4), and is ranked like any other. So Mswahili, Waswahili is a model for "Mkenya".
- So is one that spells each form but for the capital at its start (rule 7). So "Foo" can be
  confirmed by "Foo-X", and "Kız" by "Iz".
