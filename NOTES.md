# Notes

## Open questions
SPEC.md leaves these open. Each says what the program does until the owner decides.

- **How deep is "a few levels"?** Three levels of brackets, so a nest has at most four pots.
- **How far in is "inside"?** A tapered pot rides up on straw until its padding fits, so almost any
  pot could perch in another's mouth. At least half its height has to be below its holder's rim.
  That can cost a lot: 100 of the example's VASO-20 make 25 nests with 12 mm of padding, and travel
  singly with 13 mm. The old writer has no such rule. Should it be waived for identical pots?
- **May pots stand side by side in a large one?** No. A pot holds one pot, which may hold another.
- **What if one pot alone is over the lifting weight?** It can be neither listed nor left out, so
  the whole order is refused.
- **Which way is padding measured?** Straight across beside a pot, and straight down under it. Square
  to a sloping wall the straw is thinner than that: about 3% at 15 degrees, and at worst 30%, at 45.
  Measuring it that way would make most nests higher.
- **Does straw count toward the lifting weight?** No, since nothing gives its weight.
- **What about jars?** A pot that's narrower at its mouth than inside its base gets the whole
  catalogue refused, even if it isn't ordered. The alternative is to let it travel by itself.
- **Is there a limit on a nest's height?** No. Four pots can stand 2.5 times as high as one.

## Rules that must always hold
1. Every pot that I ordered is on the list exactly once, and no other pot is.
2. A pot goes inside another only when the padding fits at its base and at the outer pot's rim.
3. No two pots in a nest touch: there's room for the straw all the way up, and under every part.
4. No nest has more levels of brackets than the pallet format allows.
5. No nest weighs more than I said we can lift.
6. A nest's height on the list is the height of its highest rim, with each pot as low as it can go.
7. I never get a list that the old reader refuses, or reads as something else.
8. No line of either file is ever dropped, or read as part of another, without my being told.

## Other rules
- A catalogue is refused if it lists a model twice, or has a pot whose measures can't be real, even
  one that isn't ordered.
- Order lines for the same model add up. A quantity may be 0, and an order with just its header gives
  an empty list. A model's code has to match the catalogue's exactly, case included.
- Cells may be separated by commas, semicolons, tabs or bars. Columns may come in any order, and their
  names in any case. Other columns and empty rows are ignored. A file is refused if a column that's
  used appears twice, or if a row has more or fewer cells than its header.
- A file is also refused if it's in UTF-16, if its lines end in CR alone, or if any column has a
  stray quote, as in `12" pot`.
- In a file with tabs, a quoted cell that holds a tab doesn't count as empty, since it may be two
  ditto marks.
- The order of the lines in either file doesn't change the list.
- So that nothing overflows, a measure is at most 100 m, a weight at most 1,000 tonnes, and a line's
  quantity at most 1,000,000,000. An order whose lines add up to more than 2^56 of one model is
  refused.
- The list doesn't say which pallet a nest goes on.
