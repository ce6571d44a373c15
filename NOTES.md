# Notes

## Open questions about the spec
- **An example against a larger pattern.** "ring" shares all four of its letters with the example
  "ring", and also with "bring". Settling that tie by the number of examples could put "rought"
  first, and the example wouldn't be reproduced. So a word that is itself an example gets its own
  table first, and the number of examples settles every other tie.
- **"The number of examples"** is read as all the examples that follow the pattern, and not just
  those that share the ending.
- **"The longest shared ending", given several forms,** is read as the longest that any one of them
  shares with the same form of an example. The lengths aren't added up.
- **"Words that behave alike"** can't always all be merged, since a word may be like two others that
  aren't like each other. The pattern that spells the most words takes them, then the one that spells
  the most of the rest, and so on. Each example suggests one pattern, by its longest stem, and no
  others are tried. So xab, abx and yab, aby stay apart until a word such as plumab, abplum shows the rule.
- **Examples that differ only in how an accent is encoded** set rule 1 against rule 4. Rule 1 wins:
  each is proposed as it was given. They read the same, so there's no question to tell them apart.

## Rules that must always hold
1. Every example table comes back exactly as I gave it. If I ask about one of its forms, it comes
   ahead of any guess.
2. A proposed table never contradicts a form that I supplied.
3. The pattern with the longest shared ending ranks first, and the number of examples settles ties.
4. No pattern that fits my forms is left out, and no table is listed twice.
5. I'm only asked about a form that reads differently in the proposed tables, and I'm asked whenever
   one does.
6. Words that change in the same way share a pattern, even when the change is inside the stem.

## Other rules
- A letter is a Unicode code point in NFC, so a vowel sign is a letter of its own. A Korean syllable
  counts as its two or three sounds. Capitals and small letters are different letters.
- Accents match however they're encoded. Supplied forms and examples come back as they were given,
  and guessed forms are in NFC. A guess that reads the same as a proposed example is left out. Two
  encodings of one form, supplied for the same slot, are refused as two different forms.
- An accent that has joined its letter isn't matched apart from it. A pattern that adds an acute makes
  "é" from "e", but doesn't fit a supplied "é".
- Each piece of a stem has at least one letter, so the pattern of sing and sang doesn't fit "ink".
  A word whose forms share no letter, such as go and went, is a model for no other word.
- A pattern makes one guess. If it fits in several places, the change goes as near as it can to where
  the model word has it, counting from the end, and of two as near it takes the later. An infix is
  counted from the start if all the pattern's examples agree on that place, and don't agree on its
  distance from the end.
- If several examples have the known forms, as lie, lay and lie, lied do, each of them is proposed.
- A word that two equally large patterns spell joins the one that was suggested first.
- An example that's listed twice counts twice.
- A table that several patterns give is listed once, with the evidence of the best of them.
- A tie that's left after the ranking goes to whichever example or pattern was given first.
- The question is the slot that's expected to rule out the most, taking each proposal to be half as
  likely as the one above it. A tie goes to the earlier slot. Past some 25 proposals the chances are
  rounded, so a difference that small may count as a tie.
