# Notes

## Open questions
None.

## Rules that must always hold
1. Every pot that I ordered is on the list exactly once, and no other pot is.
2. A pot goes inside another only when the padding fits at its base and at the outer pot's rim.
3. No two pots in a nest touch: there's room for the straw all the way up, and under every part.
4. No nest has more levels of brackets than the pallet format allows.
5. No nest weighs more than I said we can lift.
6. A nest's height on the list is the height of its highest rim, with each pot as low as it can go.
7. I never get a list that the old reader refuses, or reads as something else.
8. No line of either file is ever dropped, or read as part of another, without my being told.
9. A jar is always alone in its nest.
10. Every nested pot is at least half inside its holder, or a quarter inside a holder of its own
    model.

## Other rules
- A pot holds one pot, which may hold another, up to four in all. None stand side by side.
- Straw has no weight, and a nest's height has no limit.
- A jar is a pot whose mouth is narrower than the inside of its base. It's listed as a nest of one,
  in its place by its rim's width.
- Only the same model code counts as a pot's own model, even if another has the same measures.
  Exactly a quarter inside, or exactly half, will do.
- A catalogue is refused if it lists a model twice, or has a pot whose measures can't be real, such
  as one with no mouth, even if it isn't ordered.
- Order lines for the same model add up. A quantity may be 0, and an order with just its header gives
  an empty list. A model's code has to match the catalogue's exactly, case included.
- Cells may be separated by commas, semicolons, tabs or bars. Columns may come in any order, and their
  names in any case. Other columns and empty rows are ignored. A file is refused if a column that's
  used appears twice, or if a row has more or fewer cells than its header.
- A file is also refused if it's in UTF-16, if its lines end in CR alone, or if any column has a
  stray quote, as in `12" pot`.
- In a file with tabs, a quoted cell that holds a tab doesn't count as empty, since it may be two
  ditto marks.
- The order of the lines in either file doesn't change the list.
- So that nothing overflows, a measure is at most 100 m, a weight at most 1,000 tonnes, and a line's
  quantity at most 1,000,000,000. An order whose lines add up to more than 2^56 of one model is
  refused.
- The list doesn't say which pallet a nest goes on.
