# Notes

## Open questions about the spec
- **Should "wandetr" keep its very spelling?** It does with machen, machte alone. With sagen, sagte
  too, the "t" is an infix that both put before an "e", so the rule for infixes gives "wandter".
  Both are wrong, and an example such as ändern mends both, so the rule has no exception for it. One
  would be to ignore a letter that's all the rest of the stem in every example.

## Rules that must always hold
1. Every example table comes back exactly as I gave it. If I ask about one of its forms, it comes
   ahead of any guess.
2. A proposed table never contradicts a form that I supplied.
3. The pattern with the longest shared ending ranks first, and the number of examples settles ties.
4. No pattern that fits my forms is left out, and no table is listed twice.
5. I'm only asked about a form that reads differently in the proposed tables, and I'm asked whenever
   one does.
6. Words that change in the same way share a pattern, even when the change is inside the stem.
7. If I add a form from a proposed table to the forms that I supplied, that table's pattern still
   fits. Confirming a guess never leaves me with nothing.
8. Learning and queries on the benchmark get no slower.

## Other rules
- A letter is a Unicode code point in NFC, so a vowel sign is a letter of its own. A Korean syllable
  counts as its two or three sounds. Capitals and small letters are different letters.
- Accents match however they're encoded. Supplied forms and examples come back as they were given,
  and guessed forms are in NFC. A guess that reads the same as a proposed example is left out. Two
  encodings of one form, supplied for the same slot, are refused as two different forms.
- A mark that a pattern adds is found in a supplied form even where Unicode has joined it to its
  letter, or put it in another order with other marks. Otherwise one form is matched by whole
  letters, so Hand, Hände is no model for "Bär". Nor is Bengali ে found in ো, where another sign has
  joined it.
- Of several supplied forms, one has to fit in that way. The others only have to read the same as
  what the pattern spells from that stem.
- Examples are grouped, and shared endings counted, by whole letters. So lo, ló and lọ, lọ́ are two
  patterns, and "ló" shares no ending with lọ́.
- The stem is the longest, even if it takes a letter that two endings share. So machen, machte gives
  wandern "wandetr", until there's an example such as ändern.
- Each piece of a stem has at least one letter, so the pattern of sing and sang doesn't fit "ink",
  and Tagalog alis gets "aumlis" until there's an example such as inom, uminom. A word whose forms
  share no letter, such as go and went, is a model for no other word.
- A pattern can't copy its stem, so Indonesian buku, buku-buku gives rumah, "rumah-buku", and stop,
  stopped is no model for plan. That's a known limit for now.
- There's no limit on a form's length, or on the number of examples.
- A pattern makes one guess. If it fits in several places, the change goes as near as it can to
  where the model word has it, counting from the end, and of two as near it takes the later. Of
  several changes, the last chooses first.
- An infix is letters inside the stem, where another form has none. If a pattern has two different
  examples or more, and all have the same stem letter right after an infix, then only the places
  before that letter are considered, if one of them fits. If two infixes can't both have their
  letters, the later one does. An example that can be cut in several places counts as it was
  learned.
- An infix is counted from the start if all the pattern's examples agree on that place, and don't
  agree on its distance from the end. But it's counted from the end if a supplied form ends in the
  whole of the model word's form for that slot, and that isn't empty.
- If several examples have the known forms, as lie, lay and lie, lied do, each of them is proposed.
- Examples that differ only in how an accent is encoded are each proposed as they were given, with
  no question to tell them apart.
- A word that is itself an example gets its own table first, even against a larger pattern that
  shares the same ending, as "ring" does against "bring".
- The number of examples is that of all that follow the pattern, and not just those that share the
  ending.
- Given several forms, the shared ending is the longest that any one of them shares with the same
  form of an example. The lengths aren't added up.
- Each example suggests one pattern, by its longest stem. The pattern that spells the most words
  takes them, then the one that spells the most of the rest, and so on. So zurückholen, "holt
  zurück" and zurücksagen, "sagt zurück" stay apart until a verb that's longer than its prefix shows
  the rule.
- A word that two equally large patterns spell joins the one that was suggested first.
- A brace in a word isn't escaped in `templates`, so they're for showing and not for parsing.
- An example that's listed twice counts twice.
- A table that several patterns give is listed once, with the evidence of the best of them.
- A tie that's left after the ranking goes to whichever example or pattern was given first.
- The question is the slot that's expected to rule out the most, taking each proposal to be half as
  likely as the one above it. A tie goes to the earlier slot. Past some 25 proposals the chances are
  rounded, so a difference that small may count as a tie.
