# Notes

## Open questions about the spec
- **An example against a larger pattern.** "ring" shares all four of its letters with the example
  "ring", and also with "bring". Settling that tie by the number of examples could put "rought"
  first, and the example wouldn't be reproduced. So a word that is itself an example gets its own
  table first, and the number of examples settles every other tie.
- **"The number of examples"** is read as all the examples that follow the pattern, and not just
  those that share the ending.
- **"The longest shared ending", given several forms,** is read as the longest that any one of them
  shares with the same form of an example. The lengths aren't added up.

## Rules that must always hold
1. Every example table comes back exactly as I gave it. If I ask about one of its forms, it comes
   ahead of any guess.
2. A proposed table never contradicts a form that I supplied.
3. The pattern with the longest shared ending ranks first, and the number of examples settles ties.
4. No pattern that fits my forms is left out, and no table is listed twice.
5. I'm only asked about a form on which the proposed tables disagree, and I'm asked whenever they do.
6. Words that change in the same way share a pattern, even when the change is inside the stem.
