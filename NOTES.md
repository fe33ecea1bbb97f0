# Notes

## Open questions
SPEC.md leaves these open. Each says what the program does until the owner decides.

- **How deep is "a few levels"?** Three levels of brackets, so a nest has at most four pots.
- **How far in is "inside"?** A tapered pot rides up on straw until its padding fits, so almost any
  pot could perch in another's mouth. At least half its height has to be below its holder's rim.
- **May pots stand side by side in a large one?** No. A pot holds one pot, which may hold another.
- **What if one pot alone is over the lifting weight?** It can be neither listed nor left out, so
  the whole order is refused.
- **Which way is padding measured?** Straight across beside a pot, and straight down under it. On a
  sloping wall the straw is thinner than that: about 3% at 15 degrees, and 30% at 45.
- **Does straw count toward the lifting weight?** No, since nothing gives its weight.

## Rules that must always hold
1. Every pot that I ordered is on the list exactly once, and no other pot is.
2. A pot goes inside another only when the padding fits at its base and at the outer pot's rim.
3. No two pots in a nest touch: there's room for the straw all the way up, and underneath.
4. No nest has more levels of brackets than the pallet format allows.
5. No nest weighs more than I said we can lift.
6. A nest's height on the list is the height of its highest rim, with each pot as low as it can go.
7. I never get a list that the old reader refuses, or reads as something else.

## Other rules
- A pot that's narrower at its mouth than inside its base, such as a jar, is refused in the catalogue,
  even if it isn't ordered. So is a model that's listed twice, or a pot whose measures can't be real.
- Order lines for the same model add up. A quantity may be 0, and an order with just its header gives
  an empty list. A model's code has to match the catalogue's exactly, case included.
- Cells may be separated by commas, semicolons, tabs or bars. Columns may come in any order, and their
  names in any case. Other columns and empty rows are ignored. A file is refused if a column that's
  used appears twice, or if a row has more or fewer cells than its header.
- The order of the lines in either file doesn't change the list.
- So that nothing overflows, a measure is at most 100 m, a weight at most 1,000 tonnes, and a line's
  quantity at most 1,000,000,000. An order whose lines add up to more than 2^56 of one model is
  refused.
- A nest's height has no limit, and the list doesn't say which pallet a nest goes on.
